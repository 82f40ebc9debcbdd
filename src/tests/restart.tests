// Starting the board on a day that has been saved.
import tasks
import server/scenarios { move_clock, power_loss, read_file, run_command, write_file }
import /src/main
import ./helpers/machine {
  drawn_tiles, press, screen, set_clock, switch_off, switch_on, todays_file,
}
import ./helpers/terminal_text { escape, tile_numbers }

// The built program wrote this, after the keys wwaw 1 m2 h3 x4 uy r3 c5.
const sample_day: [u8] = embed "samples/day.json"

test "a power cut loses nothing that the screen has shown" with scenarios {
  scenarios.run(main.main, autostart: false, () => {
    before = switch_on("--save days")
    press(before, "wwwh1\rx2\r", "Number 2 has gone home")
    press(before, "uy", "That's undone")
    power_loss()
    after = switch_on("--save days")
    press(after, "r1\r", "Number 1 is back")
    press(after, "m2\r", "Number 2 missed")
    press(after, "w", "Number 4 is issued")
    expect switch_off(after) == 0
  })
}

test "after a power cut, the counters and the queues are drawn as they were" with scenarios {
  changes = each("", "c1uy", "h1\rm2\rx3\r", "h1\ruy", "c2h2\rr2\rwuy", "x1\rx2\rauyuy")
  scenarios.run(main.main, autostart: false, () => {
    before = switch_on("--save days")
    press(before, "wwwa{changes}q", "Switch the board off?")
    move_clock(10s)
    press(before, "n", "q quit")
    drawn = screen(before).cut_text("Door:").0
    power_loss()
    after = switch_on("--save days")
    expect screen(after).cut_text("Door:").0 == drawn
    expect switch_off(after) == 0
  })
}

test "a b is saved, and can be undone after a restart" with scenarios {
  arguments = "--save days --documents 1 --clerks 1 --officers 1"
  scenarios.run(main.main, autostart: false, () => {
    before = switch_on(arguments)
    press(before, "www", "Documents queue: 2")
    for waiting in [1, 0] {
      _ = tasks.sleep(3s)
      press(before, "1", "Documents queue: {waiting}")
    }

    mistaken = drawn_tiles(before)
    press(before, "b1\r", "Number 1 is sent back to Documents.")
    corrected = drawn_tiles(before)
    expect corrected != mistaken and switch_off(before) == 0
    after = switch_on(arguments)
    expect drawn_tiles(after) == corrected and screen(after).contains("Documents queue: 1")
    press(after, "uy", "Clerk queue: 1")
    expect drawn_tiles(after) == mistaken and screen(after).contains("Documents queue: 0")
    expect switch_off(after) == 0
  })
}

test "a busy counter's move survives a power cut, and can then be undone" with scenarios {
  scenarios.run(main.main, autostart: false, () => {
    before = switch_on("--save days")
    press(before, "w", "Number 1 is issued")
    unmoved_tiles = drawn_tiles(before)
    press(before, "t1s", "→ Signing")
    moved_tiles = drawn_tiles(before)
    power_loss()
    after = switch_on(each("--save days", "--save days --clerks 3"))
    expect drawn_tiles(after) == moved_tiles
    press(after, "uy", "That's undone")
    expect drawn_tiles(after) == unmoved_tiles
    expect switch_off(after) == 0
  })
}

test "a restart keeps each check-in, whatever has become of the list" with scenarios {
  arguments = "--save days --documents 1 --clerks 1 --officers 1"
  edited: Str? = each("2027-03-01,15:00,7\n2027-03-01,13:00,8", "2027-03-01,13:00,8", none)
  scenarios.run(main.main, autostart: false, () => {
    set_clock(12h)
    write_file("list.csv", "2027-03-01,12:30,7\n2027-03-02,12:00,8")
    before = switch_on("{arguments} --bookings list.csv")
    press(before, "wwa8\r", "That reference isn't booked today.")
    press(before, "7\r", "3 early")
    power_loss()
    set_clock(12h + 20m)
    if edited is some(list) { write_file("list.csv", list) }
    after = switch_on(if edited is none { arguments } else { "{arguments} --bookings list.csv" })
    expect screen(after).contains("3 appt") and not after.terminal_output().contains("early")
    if edited is not none {
      press(after, "a7\r", "already checked in, as number 3.")
      press(after, escape, "q quit")
    }

    expect screen(after).contains("1 to come, the earliest at 13:00") == (edited is not none)
    press(after, "1m3\r", "Number 3 missed its call")
    expect switch_off(after) == 0
  })
}

test "a promotion at the start is saved, with no key pressed" with scenarios {
  arguments = "--save days --bookings list.csv"
  scenarios.run(main.main, autostart: false, () => {
    set_clock(12h)
    write_file("list.csv", "2027-03-01,12:30,7")
    press(switch_on(arguments), "wwa7\r", "3 early")
    for time_of_day in [14h, 12h] {
      power_loss()
      set_clock(time_of_day)
      expect screen(switch_on(arguments)).contains("3 appt")
    }
  })
}

test "a new closing time applies at once, and the counters go on calling after it" with scenarios {
  scenarios.run(main.main, autostart: false, () => {
    set_clock(12h)
    before = switch_on("--save days")
    press(before, "ww", "Number 2 is issued")
    expect switch_off(before) == 0
    after = switch_on("--save days --closes 11:00")
    expect screen(after).contains("closes at 11:00") and screen(after).contains("Door: CLOSED")
    expect not screen(after).contains("Today keeps")
    after.resize(80, 14)
    _ = tasks.sleep(3s)
    press(after, "1", "Counter 1 has finished.")
    faces = tile_numbers(screen(after))
    expect faces == [none, 2, 1, none, none] and switch_off(after) == 0
  })
}

test "a day that an earlier build saved is resumed, and can be undone" with scenarios {
  scenarios.run(main.main, autostart: false, () => {
    write_file(todays_file(), sample_day)
    board = switch_on("--save days")
    press(board, "", "last number issued: 4")
    press(board, "u", "Counter 5 will call nobody else.")
    press(board, "yu", "Number 3 is back in its place.")
    press(board, "yu", "Number 3's place is held.")
    press(board, "yu", "Number 2 missed its call")
    press(board, "yu", "Counter 1 has finished.")
    press(board, "yu", "There's nothing to undo.")
    expect screen(board).contains("3 appt")
    expect switch_off(board) == 0
  })
}

test "a damaged file is refused and left alone" with scenarios {
  impossible_event = `{"time":"2027-01-07T09:00:00Z","action":{"finish":0}}`
  damaged = each(
    "shopping list",
    `{"setup":{"counters":[],"max_overtakes":2},"events":[]}`,
    `{"setup":{"counters":["clerk"],"max_overtakes":2},"events":[EVENT]}`,
  ).replace("EVENT", impossible_event)

  scenarios.run(main.main, autostart: false, () => {
    file = todays_file()
    write_file(file, damaged)
    result = run_command("--save days")
    expect result.exit_code == 1 and result.stderr.contains("can't read")
    expect result.stderr.contains("impossible") == damaged.contains("finish")
    expect read_file(file) == damaged
  })
}
