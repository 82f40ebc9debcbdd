// A counter's key is "Too quick" for as long as it's held down.
import random
import tasks
import server/scenarios { HostProcess, move_clock, set_disk_fault }
import /src/main
import ./helpers/flow_control { Flow, FlowControl, main_with_flow_control }
import ./helpers/machine { finishes, press, screen, switch_off, switch_on }
import ./helpers/room { Room }
import ./helpers/terminal_text { escape }

// Repeats the key for three seconds, as a keyboard does while it's held down.
fn Room.hold_down(edit self, key: Str) {
  for _ in 0..30 {
    _ = @press(key)
    _ = @wait(100ms)
  }
}

// Repeats the key, as a keyboard does while it's held down.
fn hold_down(board: HostProcess, key: Str, length: Duration) {
  for _ in 0..length / 200ms {
    board.type_text(key)
    _ = tasks.sleep(200ms)
  }
}

test "a key that's pressed twice or held down doesn't send the next family on" {
  var room = Room.new()
  _ = room.press("ww")
  _ = room.wait(1m)
  expect room.press("11").contains("Too quick.")
  for _ in 0..100 {
    _ = room.wait(50ms)
    _ = room.press("1")
  }

  expect room.app.day.board.tickets.map(ticket => ticket.step) == [:clerk, :documents]
  _ = room.wait(1s)
  expect room.press("1").contains("Counter 1 has finished.")
}

test "a key that's held down is still refused after someone else's keys" {
  // Another keypad frees its own counter, or holds a place.
  var room = Room.busy()
  room.hold_down("1")
  for key in each("3", "h12\r").chars {
    _ = room.press("{key}")
    room.hold_down("1")
  }

  expect room.app.day.board.counters[0].call?.ticket == 3
}

test "whatever else is typed, a key that's held down frees its counter just once" (seed: Int) {
  var rng = random.new(seed), room = Room.busy()
  held = rng.below(3)
  first_event = room.app.day.events.size
  others = "123456wmhrxbctdsjqn\r\r{escape}{escape}".replace("{held + 1}", "").char_list()
  for _ in 0..40 {
    _ = room.press("{held + 1}")
    if rng.chance(0.3) { _ = room.press("{others[rng.below(others.size)]}") }
    _ = room.wait(1ms * rng.between(30, 699))
  }

  expect room.app.day.events[first_event..].count(event => event.action == :finish(held)) == 1
}

test "a counter's digit that's held down through its move doesn't free it" {
  var room = Room.busy()
  for key in ["t", "c"] {
    _ = room.press(key)
    room.hold_down("1")
  }

  expect room.steps() == Room.busy().steps()
  expect room.type_slowly("1").contains("Counter 1 has finished.")
}

test "a slow retry of a save doesn't let a held key through" with scenarios {
  scenarios.run(main.main, autostart: false, () => {
    board = switch_on("--save days --documents 1")
    press(board, "wwww", "Documents queue: 3")
    move_clock(1m)
    set_disk_fault(:full)
    hold_down(board, "1", 3s)
    set_disk_fault(:slow(1s))
    hold_down(board, "1", 6s)
    press(board, "q", "Switch the board off?")
    expect screen(board).contains("Documents queue: 2")
    expect switch_off(board) == 0
  })
}

test "however the disk delays it, a held key frees its counter just once" with scenarios {
  seed = each(0..12)
  scenarios.run(main.main, autostart: false, () => {
    var rng = random.new(seed)
    board = switch_on("--save days --documents 1")
    press(board, "wwww", "Documents queue: 3")
    move_clock(1m)
    press(board, "1", "Documents queue: 2")
    for _ in 0..6 {
      delay = 1ms * rng.between(1, if rng.chance(0.5) { 300 } else { 1500 })
      set_disk_fault(if rng.chance(0.3) { :full } else { :slow(delay) }, optional: true)
      board.type_text("w".repeat(rng.below(4)))
      hold_down(board, "1", 2s)
    }

    set_disk_fault(:ok)
    _ = tasks.sleep(5s)
    expect switch_off(board) == 0
    expect finishes() == 1
  })
}

test "however the screen is held up, a held key frees its counter just once"
    with scenarios, Flow = FlowControl {} {
  seed = each(0..12)
  scenarios.run(main_with_flow_control, autostart: false, () => {
    var rng = random.new(seed)
    board = switch_on("--save days --documents 1")
    press(board, "wwww", "Documents queue: 3")
    _ = tasks.sleep(3s)
    hold_down(board, "1", 1s)
    for _ in 0..8 {
      if rng.chance(0.5) { Flow.pause_after(rng.below(2)) } else { Flow.resume() }
      set_disk_fault(if rng.chance(0.3) { :slow(500ms) } else { :ok }, optional: true)
      board.type_text("w".repeat(rng.below(2)))
      hold_down(board, "1", 1s * rng.between(1, 4))
    }

    Flow.resume()
    _ = tasks.sleep(10s)
    expect switch_off(board) == 0 and finishes() == 1
  })
}
