// A Session runs the view with no terminal.
import random
import zone { Zone }
import ./booking { Booking }
import ./day { Day, Setup }
import ./ticket { Step }
import ./tests/helpers/days { opening }
import ./tests/helpers/room { Room, screen_after }
import ./tests/helpers/terminal_text { escape }

test "each number has a range, which counts down" {
  var room = Room.new()
  expect room.press("ww").contains("2 2-6 min")
  expect room.wait(1m).contains("2 1-5 min")
  expect room.press("c1").contains("2 paused")
}

test "the door attendant is warned as closing time nears, and can still issue a number" {
  var room = Room.new()
  expect room.press("").contains("Door: A newcomer should finish about 09:15.")
  expect room.wait(6h + 50m).contains("A newcomer probably won't finish today (about 16:05).")
  expect room.wait(10m).contains("CLOSED")
  expect room.press("w").contains("Number 1 is issued")
}

test "a long queue warns off walk-ins first" {
  expect screen_after("w".repeat(60))
    .contains("A walk-in probably won't finish today (about 17:15).")
}

test "a call is in large digits, or in plain ones on a small screen" {
  var room = Room.new()
  expect room.press("w").contains("██████")
  room.session.resize((80, 14))
  expect room.press("").contains("│ 1 ││ free │")
}

test "a long queue turns its pages until every number has been shown" {
  var room = Room.new()
  var seen = room.press("w".repeat(30))
  for _ in 0..3 { seen.add(room.wait(5s)) }
  for number in 2..=30 { expect seen.contains("│ {number} ") }
}

test "a screen of any size can be drawn" (columns: u8, rows: u8) {
  var room = Room.new()
  room.session.resize((Int(columns), Int(rows)))
  _ = room.press("wwawm1\rh3\r")
}

test "the attendant can still read a new number after someone else's key" {
  expect screen_after("ww1").contains("last number issued: 2")
}

test "the help shows every key, whole" {
  expect screen_after("").ends_with(
    "w walk-in · a appointment · m missed · h hold place · r returned · x gone home "
      + "1-3 counter finished · c close/open · t move · b send back · u undo · q quit"
  )
}

test "a booking is to come until it would be late, and then a no-show" {
  var room = Room.booked([(1, 16m), (2, 15m), (3, -10m), (4, -11m)])
  expect room.press("").contains("Bookings: 3 to come, the earliest at 08:50 · 1 no-show Door:")
  expect room.wait(59s).contains("3 to come")
  expect room.wait(1s).contains("2 to come, the earliest at 09:15 · 2 no-shows")
  expect room.wait(26m).contains("Bookings: 0 to come · 4 no-shows")
}

test "without a list, a issues a number at once, and there's no line about bookings" {
  screen = screen_after("a")
  expect screen.contains("Number 1 is issued (appointment).") and not screen.contains("Bookings")
}

test "a check-in says whether the family is early, on time or late" {
  var room = Room.booked([(1, 16m), (2, 15m), (3, -10m), (4, -11m)])
  for (typed, status) in [
    ("wa1\r", "Number 2 is issued (walk-in). It's early for its booking at 09:16."),
    ("a2\r", "Number 3 is issued (appointment). It's on time for its booking at 09:15."),
    ("a3\r", "Number 4 is issued (appointment). It's on time for its booking at 08:50."),
    ("a4\r", "Number 5 is issued (walk-in). It's late for its booking at 08:49."),
  ] {
    expect room.press(typed).contains("{status} w walk-in")
  }

  expect room.wait(59s).contains("Bookings: 0 to come · 0 no-shows")
  expect room.marks() == ["2 early", "3 appt", "4 appt"]
  expect room.wait(1s).contains("Number 5 is issued")
  expect room.marks() == ["2 appt", "3 appt", "4 appt"]
}

// The numbers that the queues mark as early or as appointments.
fn Room.marks(edit self) -> List<Text> {
  screen = @press("")
  screen.split_text("│").filter_map(cell => {
    if cell.words().list() is [number, mark, ..] and mark is "early" | "appt" {
      some("{number} {mark}")
    } else {
      none
    }
  })
}

test "an early family has priority from 15 minutes before its booking, even between ticks" {
  (limit, delay, called) = each((2, 15m - 1us, 2), (2, 15m, 3), (0, 14m, 2), (0, 15m, 2))
  var room = Room.booked([(7, 30m)], limit)
  _ = room.press("wwa7\r")
  room.now += delay
  _ = room.press("1")
  expect room.numbers()[0] == called
}

test "an undo doesn't take back a check-in, or a family's becoming an appointment" {
  var room = Room.booked([(7, 30m)])
  _ = room.press("wwa7\r")
  room.now += 15m
  _ = room.press("1")
  room.now -= each(0s, 5m)
  _ = room.press("uy")
  expect room.numbers() == [1, none, none] and room.marks() == ["3 appt"]
  expect room.press("u").contains("There's nothing to undo.")
}

test "an early family is overtaken only the set number of times" {
  var room = Room.booked([(7, 2h), (8, 0s), (9, 5m)], max_overtakes: 1)
  _ = room.press("wa7\ra8\ra9\r")
  for called in [3, 2, 4] {
    _ = room.type_slowly("1")
    expect room.numbers()[0] == called
  }
}

test "a reference that's refused says why, and its question stays open" {
  (typed, reason) = each(
    ("7", "That booking is already checked in, as number 2."),
    ("1", "That reference isn't booked today."),
    ("111111111111111111111111", "That reference isn't booked today. It's too long."),
  )

  var room = Room.booked([(7, 0s), (12, 0s)])
  expect room.press("wa007\r").contains("Number 2 is issued (appointment).")
  day = room.app.day
  expect room.type_slowly("a{typed}\r\r").contains("{reason} What's the booking's reference? _")
  expect room.app.day == day
  expect room.type_slowly("13\x7f2\r").contains("Number 3 is issued (appointment).")
}

test "a booking stays used while its family is away, and once it's registered" {
  var room = Room.booked([(7, 0s)])
  typed = each("h1\r", "m1\r", "123", "x1\rr1\r", "x1\ruy")
  expect room.type_slowly("A7\r{typed}a7\r").contains("already checked in, as number 1.")
}

test "a booking is checked in again after x, and its old number is a walk-in for good" {
  booked_in = each(0s, 16m)
  var room = Room.booked([(7, booked_in)])
  expect room.press("wa7\ra7\r{escape}x2\r").contains("Bookings: 0 to come · 0 no-shows")
  expect room.press("a7\r").contains("Number 3 is issued")
  expect room.press(each("r2\r", "uy")).contains("Documents queue: 2")
  _ = room.wait(1m)
  expect room.marks() == ["3 appt"]
  expect room.press("1a7\r").contains("already checked in, as number 3.")
  expect room.numbers()[0] == 3
}

test "a second check-in is judged by its own time" {
  var room = Room.booked([(7, 0s)])
  _ = room.press("wa7\rx2\r")
  _ = room.wait(11m)
  expect room.press("a7\r").contains("Number 3 is issued (walk-in). It's late")
  expect room.press("uy").contains("Documents queue: 2") and room.marks().is_empty()
}

test "a reference is on the screen only while it's being typed" {
  var room = Room.booked([(987654, each(-1h, 0s, 1h))])
  for typed in ["w", "a987654\r", "a987654\r", "9876543\r", "98765\r", "{escape}x2\ru"] {
    expect not room.press(typed).contains("98765")
  }
}

test "the estimates count a booking that's to come, but the counters don't wait for it" {
  (booked_in, limit, range, finish) = each(
    (1m, 2, "3-12", "09:39"),
    (-10m, 2, "3-12", "09:39"),
    (-11m, 2, "1-6", "09:31"),
    (2h, 2, "1-6", "09:31"),
    (1m, 0, "1-6", "09:31"),
  )

  var room = Room.booked([(7, booked_in)], limit)
  _ = room.press("ww")
  screen = room.wait(5s)
  expect screen.contains("│ 2 {range} min │") and screen.contains("finish about {finish}.")
  _ = room.press("1")
  expect room.numbers()[0] == 2
}

test "whatever is typed, bookings that aren't checked in change nothing in the day" (seed: Int) {
  var rng = random.new(seed)
  bookings = List.filled_by(8, reference => (Int(reference), 1m * rng.between(-15, 45)))
  var few = Room.booked(bookings[..3]), many = Room.booked(bookings)
  phrases = "w w 1 1 1 2 2 3 a0\r a1\r a2\r x1\r x2\r x3\r r1\r r2\r m2\r h3\r b1\r c1 uy uy"
  for _ in 0..40 {
    pause = 1s * rng.below(90)
    typed = rng.choice(phrases.split(' ').list()) else panic("there are phrases")
    _ = (few.wait(pause), many.wait(pause))
    _ = (few.press(typed + escape), many.press(typed + escape))
    expect few.app.day == many.app.day
  }
}

test "everything fits at 80 by 24, with any number of counters and a failed save" {
  counters = List.filled_by(each(3..=9), id => Step.all[id % 3])
  bookings = List.filled_by(300, n => Booking { reference: n, time: opening + 1m * (n - 110) })
  var room = Room.new(), day = Day.new(Setup { counters, max_overtakes: 2 })
  for _ in 0..120 { day.apply(:issue(:walk_in), opening) }
  room.app = App.new(day, bookings, Zone.new_utc(), opening + 7h, opening)
  room.save_problem = "the disk is full"
  screen = room.press("a299\r")
  for whole in [
    "NOW SERVING",
    "NOT SAVED: the disk is full",
    "Counter {counters.size}",
    "Bookings: 199 to come, the earliest at 08:50 · 100 no-shows Door:",
    "Number 121 is issued (walk-in). It's early for its booking at 12:09.",
    "u undo · q quit",
  ] {
    expect screen.contains(whole)
  }

  wait = room.app.waits[120] else panic("its step has an open counter")
  pages = screen.cut_text("page 1 of ").1?.cut(' ').0.to_int() else panic("the queue is long")
  room.session.advance(5s * (pages - 1))
  expect room.press("").contains("│ 121 early {wait.min_minutes}-{wait.max_minutes} min │")
}

test "a lunch with both counters' keys forgotten doesn't spoil the estimates" {
  // The last two checks take 64, 31 or exactly 30 minutes.
  (last_check, range, door) =
    each((64m, "15-16", "should finish about 15:51."), (31m, "15-16", ""), (30m, "15-58", ""))

  var room = Room.usual()
  _ = room.wait(7h - 194m)
  _ = room.press("w".repeat(24))
  for check in List.filled(5, 4m) + [last_check] {
    _ = room.wait(check)
    _ = room.press("12")
  }

  screen = room.wait(3s)
  expect screen.contains("│ 21 {range} min │") and screen.contains(door)
}

test "b and then x frees a mistyped reference whose number is registered" {
  var room = Room.booked([(417, 0s), (418, 0s)])
  expect room.type_slowly("a418\r123x1\r").contains("That family's visit is over.")
  expect room.type_slowly("{escape}b1\rx1\ra418\r").contains("Number 2 is issued (appointment).")
}

test "an early family is marked as missed until its recall, which replaces the status line" {
  var room = Room.usual(bookings: [Booking { reference: 7, time: opening + 1h }])
  expect room.press("a7\rwwm1\r").contains("│ 1 missed")
  _ = room.wait(115s)
  expect room.press("w").contains("Number 4 is issued")
  expect room.wait(8s).contains("Missed numbers are back in line.") and room.marks() == ["1 early"]
}

test "a finish after midnight is shown as tomorrow" {
  var room = Room.with_counters([:documents, :documents, :clerk, :signing])
  _ = room.wait(3h)
  expect room.press("w".repeat(100))
    .contains("APPOINTMENTS ONLY. A walk-in probably won't finish today (tomorrow).")
}
