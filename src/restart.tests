// These tests run the real main on a simulated machine, whose clock and power they control.
import io
import random
import tasks
import server/scenarios {
  HostProcess, becomes_true, main_host, move_clock, power_loss, read_file, run_command,
  set_disk_fault, start_command, write_file,
}
import ./main
import ./tests/helpers/machine {
  drawn_tiles, press, saved_so_far, screen, set_clock, switch_off, switch_on, todays_file,
}
import ./tests/helpers/terminal_text { escape, tile_numbers }

test "a board that's left on overnight starts again at number 1" with scenarios {
  scenarios.run(main.main, autostart: false, () => {
    board = switch_on("")
    press(board, "www", "Documents queue: 1")
    move_clock(24h)
    press(board, "", "Documents queue: 0")
    press(board, "w", "Number 1 is issued")
    expect switch_off(board) == 0
  })
}

test "a power cut loses nothing that the screen has shown" with scenarios {
  scenarios.run(main.main, autostart: false, () => {
    before = switch_on("--save days")
    press(before, "wwwh1\rx2\r", "Number 2 has gone home")
    press(before, "uy", "That's undone")
    power_loss()
    after = switch_on("--save days")
    press(after, "r1\r", "Number 1 is back")
    press(after, "m2\r", "Number 2 missed")
    press(after, "w", "Number 4 is issued")
    expect switch_off(after) == 0
  })
}

test "new options wait for the next day" with scenarios {
  scenarios.run(main.main, autostart: false, () => {
    first = switch_on("--save days")
    press(first, "w", "Number 1 is issued")
    expect switch_off(first) == 0
    second = switch_on("--save days --clerks 3")
    press(second, "", "Today keeps the counters")
    press(second, "", "1-5 counter finished")
    move_clock(24h)
    press(second, "", "1-6 counter finished")
    expect switch_off(second) == 0
  })
}

test "a second board can't share the folder" with scenarios {
  scenarios.run(main.main, autostart: false, () => {
    first = switch_on("--save days")
    second = start_command("--save days")
    expect second.wait_for_exit(5s) == 1 and second.stderr().contains("another board")
    expect switch_off(first) == 0
  })
}

test "on a full disk the board carries on, warns, and saves when it can" with scenarios {
  scenarios.run(main.main, autostart: false, () => {
    board = switch_on("--save days")
    set_disk_fault(:full)
    press(board, "w", "NOT SAVED")
    press(board, "w", "Number 2 is issued")
    set_disk_fault(:ok)
    expect becomes_true(5s, () => not screen(board).contains("NOT SAVED"))
    power_loss()
    press(switch_on("--save days"), "w", "Number 3 is issued")
  })
}

test "quitting with changes that can't be saved is a failure" with scenarios {
  scenarios.run(main.main, autostart: false, () => {
    board = switch_on("--save days")
    set_disk_fault(:full)
    press(board, "w", "NOT SAVED")
    expect switch_off(board) == 1
  })
}

test "changes that can't be saved as the day ends are a failure too" with scenarios {
  scenarios.run(main.main, autostart: false, () => {
    board = switch_on("--save days")
    set_disk_fault(:full)
    press(board, "w", "NOT SAVED")
    move_clock(24h)
    expect board.wait_for_exit(5s) == 1 and board.stderr().contains("last changes weren't saved")
  })
}

test "a damaged file is refused and left alone" with scenarios {
  impossible_event = `{"time":"2027-01-07T09:00:00Z","action":{"finish":0}}`
  damaged = each(
    "shopping list",
    `{"setup":{"counters":[],"max_overtakes":2},"events":[]}`,
    `{"setup":{"counters":["clerk"],"max_overtakes":2},"events":[EVENT]}`,
  ).replace("EVENT", impossible_event)

  scenarios.run(main.main, autostart: false, () => {
    file = todays_file()
    write_file(file, damaged)
    result = run_command("--save days")
    expect result.exit_code == 1 and result.stderr.contains("can't read")
    expect result.stderr.contains("impossible") == damaged.contains("finish")
    expect read_file(file) == damaged
  })
}

test "after a power cut, the counters and the queues are drawn as they were" with scenarios {
  changes = each("", "c1uy", "h1\rm2\rx3\r", "h1\ruy", "c2h2\rr2\rwuy", "x1\rx2\rauyuy")
  scenarios.run(main.main, autostart: false, () => {
    before = switch_on("--save days")
    press(before, "wwwa{changes}q", "Switch the board off?")
    move_clock(10s)
    press(before, "n", "q quit")
    drawn = screen(before).cut_text("Door:").0
    power_loss()
    after = switch_on("--save days")
    expect screen(after).cut_text("Door:").0 == drawn
    expect switch_off(after) == 0
  })
}

// The built program wrote this, after the keys wwaw 1 m2 h3 x4 uy r3 c5.
const sample_day: [u8] = embed "samples/day.json"

test "a day that an earlier build saved is resumed, and can be undone" with scenarios {
  scenarios.run(main.main, autostart: false, () => {
    write_file(todays_file(), sample_day)
    board = switch_on("--save days")
    press(board, "", "last number issued: 4")
    press(board, "u", "Counter 5 will call nobody else.")
    press(board, "yu", "Number 3 is back in its place.")
    press(board, "yu", "Number 3's place is held.")
    press(board, "yu", "Number 2 missed its call")
    press(board, "yu", "Counter 1 has finished.")
    press(board, "yu", "There's nothing to undo.")
    expect screen(board).contains("3 appt")
    expect switch_off(board) == 0
  })
}

test "a b is saved, and can be undone after a restart" with scenarios {
  arguments = "--save days --documents 1 --clerks 1 --officers 1"
  scenarios.run(main.main, autostart: false, () => {
    before = switch_on(arguments)
    press(before, "www", "Documents queue: 2")
    for waiting in [1, 0] {
      _ = tasks.sleep(3s)
      press(before, "1", "Documents queue: {waiting}")
    }

    mistaken = drawn_tiles(before)
    press(before, "b1\r", "Number 1 is sent back to Documents.")
    corrected = drawn_tiles(before)
    expect corrected != mistaken and switch_off(before) == 0
    after = switch_on(arguments)
    expect drawn_tiles(after) == corrected and screen(after).contains("Documents queue: 1")
    press(after, "uy", "Clerk queue: 1")
    expect drawn_tiles(after) == mistaken and screen(after).contains("Documents queue: 0")
    expect switch_off(after) == 0
  })
}

test "a restart keeps each check-in, whatever has become of the list" with scenarios {
  arguments = "--save days --documents 1 --clerks 1 --officers 1"
  edited: Str? = each("2027-03-01,15:00,7\n2027-03-01,13:00,8", "2027-03-01,13:00,8", none)
  scenarios.run(main.main, autostart: false, () => {
    set_clock(12h)
    write_file("list.csv", "2027-03-01,12:30,7\n2027-03-02,12:00,8")
    before = switch_on("{arguments} --bookings list.csv")
    press(before, "wwa8\r", "That reference isn't booked today.")
    press(before, "7\r", "3 early")
    power_loss()
    set_clock(12h + 20m)
    if edited is some(list) { write_file("list.csv", list) }
    after = switch_on(if edited is none { arguments } else { "{arguments} --bookings list.csv" })
    expect screen(after).contains("3 appt") and not after.terminal_output().contains("early")
    if edited is not none {
      press(after, "a7\r", "already checked in, as number 3.")
      press(after, escape, "q quit")
    }

    expect screen(after).contains("1 to come, the earliest at 13:00") == (edited is not none)
    press(after, "1m3\r", "Number 3 missed its call")
    expect switch_off(after) == 0
  })
}

test "a promotion at the start is saved, with no key pressed" with scenarios {
  arguments = "--save days --bookings list.csv"
  scenarios.run(main.main, autostart: false, () => {
    set_clock(12h)
    write_file("list.csv", "2027-03-01,12:30,7")
    press(switch_on(arguments), "wwa7\r", "3 early")
    for time_of_day in [14h, 12h] {
      power_loss()
      set_clock(time_of_day)
      expect screen(switch_on(arguments)).contains("3 appt")
    }
  })
}

test "a move is saved, and lasts until the date changes" with scenarios {
  scenarios.run(main.main, autostart: false, () => {
    before = switch_on("--save days")
    opening_tiles = drawn_tiles(before)
    press(before, "t4d", "Counter 4 is moved to Documents.")
    moved_tiles = drawn_tiles(before)
    expect moved_tiles != opening_tiles and switch_off(before) == 0
    after = switch_on("--save days")
    expect drawn_tiles(after) == moved_tiles and not screen(after).contains("Today keeps")
    press(after, "www", "Number 3 is issued")
    press(after, "t4s", "Counter 4 moves to Signing once number 3 finishes Documents.")
    move_clock(24h)
    expect becomes_true(5s, () => drawn_tiles(after) == opening_tiles)
    expect switch_off(after) == 0
  })
}

test "a busy counter's move survives a power cut, and can then be undone" with scenarios {
  scenarios.run(main.main, autostart: false, () => {
    before = switch_on("--save days")
    press(before, "w", "Number 1 is issued")
    unmoved_tiles = drawn_tiles(before)
    press(before, "t1s", "→ Signing")
    moved_tiles = drawn_tiles(before)
    power_loss()
    after = switch_on(each("--save days", "--save days --clerks 3"))
    expect drawn_tiles(after) == moved_tiles
    press(after, "uy", "That's undone")
    expect drawn_tiles(after) == unmoved_tiles
    expect switch_off(after) == 0
  })
}

// Moves the save folder aside, and puts one in its place that has this for today.
fn replace_folder(contents: Text?) {
  main_host()
    .run_function(
      () => {
        io.remove_tree("aside")
        io.rename("days", "aside")
        io.make_folders("days")
      } catch e {
        panic("the folder couldn't be replaced: {e}")
      }
    )

  if contents is some(text) { write_file(todays_file(), text) }
}

test "of two boards on a replaced folder, the later to save says that it can't" with scenarios {
  is_first_sooner = each(true, false)
  scenarios.run(main.main, autostart: false, () => {
    first = switch_on("--save days")
    press(first, "www", "Number 3 is issued")
    replace_folder(read_file(todays_file()))
    second = switch_on("--save days")
    (sooner, later) = if is_first_sooner { (first, second) } else { (second, first) }
    press(sooner, "w", "Number 4 is issued")
    saved = read_file(todays_file())
    expect saved?.count("walk_in") == 4
    press(later, "a", "Number 4 is issued")
    expect screen(later).contains("NOT SAVED: another board")
    _ = tasks.sleep(10s)
    expect not sooner.terminal_output().contains("NOT SAVED") and switch_off(sooner) == 0
    _ = tasks.sleep(10s)
    press(later, "w", "Number 5 is issued")
    expect screen(later).contains("NOT SAVED") and switch_off(later) == 1
    expect read_file(todays_file()) == saved
  })
}

test "a lone board goes on saving in a copy of its folder, or an empty one" with scenarios {
  is_copy = each(true, false)
  scenarios.run(main.main, autostart: false, () => {
    before = switch_on("--save days")
    press(before, "www", "Number 3 is issued")
    replace_folder(if is_copy { read_file(todays_file()) } else { none })
    _ = tasks.sleep(3s)
    press(before, "w", "Number 4 is issued")
    expect switch_off(before) == 0 and not before.terminal_output().contains("NOT SAVED")
    after = switch_on("--save days")
    press(after, "w", "Number 5 is issued")
    expect switch_off(after) == 0
  })
}

test "whatever becomes of their folder, boards lose no family, and only one goes unwarned"
    with scenarios {
  seed = each(0..30)
  scenarios.run(main.main, autostart: false, () => {
    var rng = random.new(seed), boards: List<HostProcess> = [switch_on("--save days")]
    var backups = List<Text?>()
    for _ in 0..12 {
      backups.push(read_file(todays_file()))
      if boards.size < 3 and rng.chance(0.3) {
        // It's an exact copy, an older one or an empty folder.
        replace_folder(
          backups[if rng.chance(0.5) { backups.size - 1 } else { rng.below(backups.size) }]
        )
        boards.push(switch_on("--save days"))
      }

      // Some of the boards are typed into, at the same moment.
      before = saved_so_far()
      for board in boards {
        if rng.chance(0.5) {
          board.type_text(if rng.chance(0.5) { "w" } else { "a" })
        }
      }

      _ = tasks.sleep(4s)
      expect saved_so_far().starts_with(before)
      issued = saved_so_far().count("issue")
      if issued == 0 { continue }
      unwarned = boards.map(screen).filter(text => not text.contains("NOT SAVED"))
      expect unwarned.all(text => text.contains("last number issued: {issued} "))
      expect 1 <= unwarned.size and (unwarned.size == 1 or saved_so_far() == before)
    }
  })
}

test "a lone board catches up if a number is issued before the copy is in place" with scenarios {
  scenarios.run(main.main, autostart: false, () => {
    board = switch_on("--save days")
    press(board, "www", "Number 3 is issued")
    contents = read_file(todays_file()) else panic("the day was saved")
    main_host().run_function(() => io.rename("days", "aside") catch e { panic("{e}") })
    press(board, "ww", "NOT SAVED")
    _ = tasks.sleep(5s)
    write_file(todays_file(), contents)
    expect becomes_true(5s, () => not screen(board).contains("NOT SAVED"))
    expect saved_so_far().count("issue") == 5 and switch_off(board) == 0
  })
}

test "a save that failed partway isn't mistaken for another board's" with scenarios {
  good_syncs = each(0..3)
  scenarios.run(main.main, autostart: false, () => {
    board = switch_on("--save days")
    press(board, "w", "Number 1 is issued")
    set_disk_fault(:error_after(good_syncs))
    press(board, "ww", "NOT SAVED")
    press(board, "w", "Number 4 is issued")
    set_disk_fault(:ok)
    expect becomes_true(5s, () => not screen(board).contains("NOT SAVED"))
    power_loss()
    press(switch_on("--save days"), "w", "Number 5 is issued")
  })
}

test "a signal in the middle of a save loses nothing" with scenarios {
  scenarios.run(main.main, autostart: false, () => {
    board = switch_on("--save days")
    press(board, "w", "Number 1 is issued")
    set_disk_fault(:slow(500ms))
    board.type_text("w")
    _ = tasks.sleep(each(250ms, 750ms))
    board.signal(:term)
    expect board.wait_for_exit(5s) is not none and board.stderr().is_empty()
    expect saved_so_far().count("issue") == 2
  })
}

test "a board whose file was put back to an older one saves once that's moved away" with scenarios {
  scenarios.run(main.main, autostart: false, () => {
    board = switch_on("--save days")
    press(board, "w", "Number 1 is issued")
    older = read_file(todays_file())
    press(board, "w", "Number 2 is issued")
    replace_folder(older)
    press(board, "", "NOT SAVED: another board or program has changed the day's file")
    replace_folder(none)
    expect switch_off(board) == 0 and saved_so_far().count("issue") == 2
  })
}

test "a new closing time applies at once, and the counters go on calling after it" with scenarios {
  scenarios.run(main.main, autostart: false, () => {
    set_clock(12h)
    before = switch_on("--save days")
    press(before, "ww", "Number 2 is issued")
    expect switch_off(before) == 0
    after = switch_on("--save days --closes 11:00")
    expect screen(after).contains("closes at 11:00") and screen(after).contains("Door: CLOSED")
    expect not screen(after).contains("Today keeps")
    after.resize(80, 14)
    _ = tasks.sleep(3s)
    press(after, "1", "Counter 1 has finished.")
    faces = tile_numbers(screen(after))
    expect faces == [none, 2, 1, none, none] and switch_off(after) == 0
  })
}

test "a save folder that's been removed isn't made again" with scenarios {
  scenarios.run(main.main, autostart: false, () => {
    board = switch_on("--save days")
    press(board, "www", "Number 3 is issued")
    main_host().run_function(() => io.remove_tree("days") catch e { panic("{e}") })
    press(board, "w", "Number 4 is issued")
    _ = tasks.sleep(5s)
    expect screen(board).contains("NOT SAVED") and switch_off(board) == 1
    expect not main_host().run_function(() => io.exists("days") catch e { panic("{e}") })
  })
}
