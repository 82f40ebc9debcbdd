// The list of bookings, and checking families in against it.
import random
import server/scenarios { move_clock, run_command, write_file }
import /src/booking { Booking }
import /src/main
import ./helpers/days { opening }
import ./helpers/machine { press, set_clock, switch_off, switch_on }
import ./helpers/room { Room, screen_after }
import ./helpers/terminal_text { escape }

// The numbers that the queues mark as early or as appointments.
fn Room.marks(edit self) -> List<Text> {
  screen = @press("")
  screen.split_text("│").filter_map(cell => {
    if cell.words().list() is [number, mark, ..] and mark is "early" | "appt" {
      some("{number} {mark}")
    } else {
      none
    }
  })
}

test "without a list, a issues a number at once, and there's no line about bookings" {
  screen = screen_after("a")
  expect screen.contains("Number 1 is issued (appointment).") and not screen.contains("Bookings")
}

test "a list that's bad or can't be read stops the start" with scenarios {
  (file, reason) = each(
    ("repeated.csv", "line 3 of the bookings: that reference is already booked on that date"),
    ("lists/bad.csv", "line 1 of the bookings: expected a time"),
    ("missing.csv", "can't read the bookings"),
    ("lists", "can't read the bookings"),
  )

  scenarios.run(main.main, autostart: false, () => {
    write_file("repeated.csv", "2027-03-01,09:30,7\n\n2027-03-01,10:00,007\n")
    write_file("lists/bad.csv", "2027-03-01,24:00,7\n")
    result = run_command("--bookings {file}")
    expect result.exit_code == 1 and result.stderr.contains(reason)
  })
}

test "the list is read once, and each day uses its own lines" with scenarios {
  scenarios.run(main.main, autostart: false, () => {
    set_clock(12h)
    write_file("list.csv", "2027-03-02,14:00,7\n2027-03-01,13:00,7\n2027-03-02,09:00,8\n")
    board = switch_on("--bookings list.csv")
    press(board, "", "1 to come, the earliest at 13:00 · 0 no-shows")
    write_file("list.csv", "spoiled")
    move_clock(24h)
    press(board, "", "1 to come, the earliest at 14:00 · 1 no-show")
    move_clock(24h)
    press(board, "", "0 to come · 0 no-shows")
    expect switch_off(board) == 0
  })
}

test "a booking is to come until it would be late, and then a no-show" {
  var room = Room.booked([(1, 16m), (2, 15m), (3, -10m), (4, -11m)])
  expect room.press("").contains("Bookings: 3 to come, the earliest at 08:50 · 1 no-show Door:")
  expect room.wait(59s).contains("3 to come")
  expect room.wait(1s).contains("2 to come, the earliest at 09:15 · 2 no-shows")
  expect room.wait(26m).contains("Bookings: 0 to come · 4 no-shows")
}

test "whatever is typed, bookings that aren't checked in change nothing in the day" (seed: Int) {
  var rng = random.new(seed)
  bookings = List.filled_by(8, reference => (Int(reference), 1m * rng.between(-15, 45)))
  var few = Room.booked(bookings[..3]), many = Room.booked(bookings)
  phrases = "w w 1 1 1 2 2 3 a0\r a1\r a2\r x1\r x2\r x3\r r1\r r2\r m2\r h3\r b1\r c1 uy uy"
  for _ in 0..40 {
    pause = 1s * rng.below(90)
    typed = rng.choice(phrases.split(' ').list()) else panic("there are phrases")
    _ = (few.wait(pause), many.wait(pause))
    _ = (few.press(typed + escape), many.press(typed + escape))
    expect few.app.day == many.app.day
  }
}

test "a check-in says whether the family is early, on time or late" {
  var room = Room.booked([(1, 16m), (2, 15m), (3, -10m), (4, -11m)])
  for (typed, status) in [
    ("wa1\r", "Number 2 is issued (walk-in). It's early for its booking at 09:16."),
    ("a2\r", "Number 3 is issued (appointment). It's on time for its booking at 09:15."),
    ("a3\r", "Number 4 is issued (appointment). It's on time for its booking at 08:50."),
    ("a4\r", "Number 5 is issued (walk-in). It's late for its booking at 08:49."),
  ] {
    expect room.press(typed).contains("{status} w walk-in")
  }

  expect room.wait(59s).contains("Bookings: 0 to come · 0 no-shows")
  expect room.marks() == ["2 early", "3 appt", "4 appt"]
  expect room.wait(1s).contains("Number 5 is issued")
  expect room.marks() == ["2 appt", "3 appt", "4 appt"]
}

test "a reference that's refused says why, and its question stays open" {
  (typed, reason) = each(
    ("7", "That booking is already checked in, as number 2."),
    ("1", "That reference isn't booked today."),
    ("111111111111111111111111", "That reference isn't booked today. It's too long."),
  )

  var room = Room.booked([(7, 0s), (12, 0s)])
  expect room.press("wa007\r").contains("Number 2 is issued (appointment).")
  day = room.app.day
  expect room.type_slowly("a{typed}\r\r").contains("{reason} What's the booking's reference? _")
  expect room.app.day == day
  expect room.type_slowly("13\x7f2\r").contains("Number 3 is issued (appointment).")
}

test "a reference is on the screen only while it's being typed" {
  var room = Room.booked([(987654, each(-1h, 0s, 1h))])
  for typed in ["w", "a987654\r", "a987654\r", "9876543\r", "98765\r", "{escape}x2\ru"] {
    expect not room.press(typed).contains("98765")
  }
}

test "an early family has priority from 15 minutes before its booking, even between ticks" {
  (limit, delay, called) = each((2, 15m - 1us, 2), (2, 15m, 3), (0, 14m, 2), (0, 15m, 2))
  var room = Room.booked([(7, 30m)], limit)
  _ = room.press("wwa7\r")
  room.now += delay
  _ = room.press("1")
  expect room.numbers()[0] == called
}

test "an early family is overtaken only the set number of times" {
  var room = Room.booked([(7, 2h), (8, 0s), (9, 5m)], max_overtakes: 1)
  _ = room.press("wa7\ra8\ra9\r")
  for called in [3, 2, 4] {
    _ = room.type_slowly("1")
    expect room.numbers()[0] == called
  }
}

test "an early family is marked as missed until its recall, which replaces the status line" {
  var room = Room.usual(bookings: [Booking { reference: 7, time: opening + 1h }])
  expect room.press("a7\rwwm1\r").contains("│ 1 missed")
  _ = room.wait(115s)
  expect room.press("w").contains("Number 4 is issued")
  expect room.wait(8s).contains("Missed numbers are back in line.") and room.marks() == ["1 early"]
}

test "an undo doesn't take back a check-in, or a family's becoming an appointment" {
  var room = Room.booked([(7, 30m)])
  _ = room.press("wwa7\r")
  room.now += 15m
  _ = room.press("1")
  room.now -= each(0s, 5m)
  _ = room.press("uy")
  expect room.numbers() == [1, none, none] and room.marks() == ["3 appt"]
  expect room.press("u").contains("There's nothing to undo.")
}

test "a booking stays used while its family is away, and once it's registered" {
  var room = Room.booked([(7, 0s)])
  typed = each("h1\r", "m1\r", "123", "x1\rr1\r", "x1\ruy")
  expect room.type_slowly("A7\r{typed}a7\r").contains("already checked in, as number 1.")
}

test "a booking is checked in again after x, and its old number is a walk-in for good" {
  booked_in = each(0s, 16m)
  var room = Room.booked([(7, booked_in)])
  expect room.press("wa7\ra7\r{escape}x2\r").contains("Bookings: 0 to come · 0 no-shows")
  expect room.press("a7\r").contains("Number 3 is issued")
  expect room.press(each("r2\r", "uy")).contains("Documents queue: 2")
  _ = room.wait(1m)
  expect room.marks() == ["3 appt"]
  expect room.press("1a7\r").contains("already checked in, as number 3.")
  expect room.numbers()[0] == 3
}

test "a second check-in is judged by its own time" {
  var room = Room.booked([(7, 0s)])
  _ = room.press("wa7\rx2\r")
  _ = room.wait(11m)
  expect room.press("a7\r").contains("Number 3 is issued (walk-in). It's late")
  expect room.press("uy").contains("Documents queue: 2") and room.marks().is_empty()
}

test "b and then x frees a mistyped reference whose number is registered" {
  var room = Room.booked([(417, 0s), (418, 0s)])
  expect room.type_slowly("a418\r123x1\r").contains("That family's visit is over.")
  expect room.type_slowly("{escape}b1\rx1\ra418\r").contains("Number 2 is issued (appointment).")
}
