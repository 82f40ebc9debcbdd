// A counter's key is "Too quick" until its call has been on the screen for two seconds.
import random
import tasks
import time
import extra/term_ui as ui
import server/scenarios { becomes_true, main_host, move_clock, set_disk_fault }
import /src/day { Day }
import /src/main
import /src/storage
import ./helpers/days { opening }
import ./helpers/flow_control { Flow, FlowControl, main_with_flow_control }
import ./helpers/machine { finishes, press, screen, switch_off, switch_on }
import ./helpers/room { Room }
import ./helpers/terminal_text { escape, tile_numbers }

// Each finish of the saved day, as its counter's key and the family's number.
fn finished_calls() -> List<(Int, Int)> {
  var file = storage.DayFile.new("days", time.date(Clock.now()))
  loaded = main_host().run_function(() => file.load() catch _ { none })
  saved = loaded else panic("the day was saved")
  var day = Day.new(saved.setup), calls = List<(Int, Int)>()
  for event in saved.events {
    if event.action is :finish(id) and day.board.counters[id].call is some(call) {
      calls.push((id + 1, call.ticket + 1))
    }

    day.apply(event.action, event.time) catch _ { panic("the day was loaded") }
  }

  calls
}

test "several counters can finish at the same moment" {
  var room = Room.new()
  for typed in ["www", "1", "21", each("123", "321", "2w13")] {
    _ = room.wait(1m)
    _ = room.press(typed)
  }

  expect room.app.day.board.tickets[..3].map(ticket => ticket.status)
    == [:registered, :called(2), :called(1)]
}

test "a counter can finish after the clock is set back" {
  var room = Room.new()
  _ = room.press("w")
  room.now -= 1h
  expect room.press("1").contains("Counter 1 has finished.")
}

test "a small correction of the clock doesn't let a doubled key through" {
  var room = Room.busy()
  _ = room.press("1")
  room.now -= 1s
  expect room.press("1").contains("Too quick.")
}

test "a doubled key doesn't send a family past the step that its counter was moved to" {
  var room = Room.usual()
  _ = room.press("wt1c")
  _ = room.wait(1m)
  expect room.press("11").contains("Too quick.") and room.steps() == [:clerk]
  expect room.numbers()[0] == 1 and ui.highlighted_text(room.render()).contains("Clerk")
}

test "whatever is typed, a family moves on only after two seconds on its tile" (seed: Int) {
  var rng = random.new(seed), room = Room.new()
  room.session.resize((80, 14))
  var shown = tile_numbers(room.render().text()), shown_since = List.filled(3, opening)
  phrases =
    "w A 1 1 2 2 3 3 11 H1\r h2\r m3\r r1\r R2\r x3\r r3\r c1 C2 uy UY j1\r {escape}" + " b1\r B2\r"
  for _ in 0..60 {
    _ = room.wait(1s * rng.below(3))
    for key in (rng.choice(phrases.split(' ').list()) else panic("there are phrases")).chars {
      was = room.app.day.board.tickets
      to_undo = room.app.day.event_to_undo()?.action
      _ = room.press("{key}")
      for id, ticket in was {
        after = room.app.day.board.tickets[id]
        is_newly_done = after.status is :registered and ticket.status is not :registered
        counter = Int(ticket.step)
        is_restored = key is 'y' | 'Y' and to_undo == :send_back(id)
        if (is_newly_done or Int(after.step) > counter) and not is_restored {
          expect "{key}" == "{counter + 1}" and shown[counter] == id + 1
          expect room.now - shown_since[counter] >= 2s
        }
      }

      for counter, number in tile_numbers(room.render().text()) {
        expect number == room.app.day.board.counters[counter].call.map(call => call.ticket + 1)
        if number != shown[counter] { shown_since[counter] = room.now }
        shown[counter] = number
      }
    }
  }
}

test "a slow save doesn't let a doubled key through" with scenarios {
  scenarios.run(main.main, autostart: false, () => {
    board = switch_on("--save days --documents 1")
    press(board, "www", "Documents queue: 2")
    move_clock(1m)
    set_disk_fault(:slow(1.2s))
    press(board, "11", "Too quick.")
    expect screen(board).contains("Documents queue: 1")
    expect switch_off(board) == 0
  })
}

test "a disk that keeps failing slowly doesn't lock the counters' keys" with scenarios {
  scenarios.run(main.main, autostart: false, () => {
    board = switch_on("--save days --documents 1")
    press(board, "wwww", "Documents queue: 3")
    set_disk_fault(:slow(2.5s))
    main_host().edit_disk(disk => { disk.failing_syncs = 1000 })
    for waiting in [2, 1, 0] {
      _ = tasks.sleep(20s)
      board.type_text("1")
      expect becomes_true(20s, () => screen(board).contains("Documents queue: {waiting}"))
    }

    expect screen(board).contains("NOT SAVED")
  })
}

test "while the screen is held up, a doubled key is refused" with scenarios, Flow = FlowControl {} {
  gap = each(200ms, 1s, 3s)
  scenarios.run(main_with_flow_control, autostart: false, () => {
    board = switch_on("--save days")
    press(board, "www", "Documents queue: 1")
    _ = tasks.sleep(3s)
    Flow.pause_after(0)
    for pause in [gap, 3s] {
      board.type_text("1")
      _ = tasks.sleep(pause)
    }

    expect screen(board).contains("Documents queue: 1")
    Flow.resume()
    _ = tasks.sleep(3s)
    expect screen(board).contains("Too quick.") and finishes() == 1
    press(board, "1", "Counter 1 has finished.")
    expect finishes() == 2 and switch_off(board) == 0
  })
}

// Keys wait behind a frame that's held up, so it takes a timer to start a save meanwhile.
test "a call that gets through during a slow save has its two seconds after that save"
    with scenarios, Flow = FlowControl {} {
  scenarios.run(main_with_flow_control, autostart: false, () => {
    board = switch_on("--save days")
    press(board, "wwwwm2\r", "Number 2 missed its call")
    _ = tasks.sleep(117s)
    Flow.pause_after(0)
    board.type_text("1")
    _ = tasks.sleep(1s)
    set_disk_fault(:slow(3s))
    _ = tasks.sleep(5s)
    expect screen(board).contains("Number 2 missed its call")

    // Number 4's call gets through while number 2's recall is being saved.
    Flow.resume()
    _ = tasks.sleep(2s)
    expect screen(board).contains("Counter 1 has finished.")
    press(board, "", "Missed numbers are back in line.")
    set_disk_fault(:ok)

    _ = tasks.sleep(1.5s)
    press(board, "1", "Too quick.")
    expect finishes() == 1
    _ = tasks.sleep(1s)
    press(board, "1", "Counter 1 has finished.")
    expect finishes() == 2 and switch_off(board) == 0
  })
}

// A retry changes nothing in the day, so it's only the call's two seconds that refuse this key.
test "a key that waits behind a slow retry can't finish a call that got through meanwhile"
    with scenarios, Flow = FlowControl {} {
  scenarios.run(main_with_flow_control, autostart: false, () => {
    board = switch_on("--save days")
    press(board, "www", "Documents queue: 1")
    _ = tasks.sleep(3s)
    Flow.pause_after(0)
    set_disk_fault(:full)
    board.type_text("1")
    _ = tasks.sleep(200ms)
    set_disk_fault(:slow(4s))
    _ = tasks.sleep(4s)
    board.type_text("1")
    expect screen(board).contains("Number 3 is issued")

    Flow.resume()
    press(board, "", "NOT SAVED")
    expect becomes_true(10s, () => screen(board).contains("Too quick."))
    expect finishes() == 1 and switch_off(board) == 0
  })
}

test "however the screen is held up, a key only finishes the call that was on it"
    with scenarios, Flow = FlowControl {} {
  seed = each(0..40)
  scenarios.run(main_with_flow_control, autostart: false, () => {
    var rng = random.new(seed), seen = List<(Int, Int)>()
    board = switch_on("--save days --documents 1 --clerks 1 --officers 1")
    board.resize(80, 14)  // The tiles then have plain digits.
    press(board, "w".repeat(rng.between(1, 6)), "is issued")
    for _ in 0..60 {
      match rng.below(12) {
        0..=2 => Flow.pause_after(rng.below(2))
        3 => Flow.resume()
        4 => set_disk_fault(if rng.chance(0.5) { :ok } else { :slow(300ms) }, optional: true)
        5 => board.type_text("w".repeat(rng.between(1, 5)))
        6 => board.type_text("m{rng.between(1, 4)}\r{escape}")
        7 => move_clock(if rng.chance(0.3) { 2m } else { 0m })
        else => {
          key = rng.between(1, 3)
          faces = tile_numbers(screen(board))
          if faces[key - 1] is some(number) { seen.push((key, number)) }
          board.type_text("{key}")
        }
      }

      _ = tasks.sleep(100ms * rng.between(1, 30))
    }

    Flow.resume()
    set_disk_fault(:ok)
    _ = tasks.sleep(1m)
    expect switch_off(board) == 0
    for call in finished_calls() { expect seen.has(call) }
  })
}
