// A Session runs the view with no terminal.
import random
import zone { Zone }
import ./booking { Booking }
import ./day { Day, Setup }
import ./ticket { Step }
import ./tests/helpers/days { opening }
import ./tests/helpers/random_days { random_action, random_setup }
import ./tests/helpers/room { Room, screen_after }
import ./tests/helpers/terminal_text { escape }

test "c and a counter's key close it and open it" {
  expect screen_after("c2").contains("closed")
  expect screen_after("c2c2").contains("Counter 2 is open.")
  expect screen_after("wc91").contains("Counter 1 will call nobody else.")
}

test "each number has a range, which counts down" {
  var room = Room.new()
  expect room.press("ww").contains("2 2-6 min")
  expect room.wait(1m).contains("2 1-5 min")
  expect room.press("c1").contains("2 paused")
}

test "the door attendant is warned as closing time nears, and can still issue a number" {
  var room = Room.new()
  expect room.press("").contains("Door: A newcomer should finish about 09:15.")
  expect room.wait(6h + 50m).contains("A newcomer probably won't finish today (about 16:05).")
  expect room.wait(10m).contains("CLOSED")
  expect room.press("w").contains("Number 1 is issued")
}

test "a long queue warns off walk-ins first" {
  expect screen_after("w".repeat(60))
    .contains("A walk-in probably won't finish today (about 17:15).")
}

test "a call is in large digits, or in plain ones on a small screen" {
  var room = Room.new()
  expect room.press("w").contains("██████")
  room.session.resize((80, 14))
  expect room.press("").contains("│ 1 ││ free │")
}

test "a long queue turns its pages until every number has been shown" {
  var room = Room.new()
  var seen = room.press("w".repeat(30))
  for _ in 0..3 { seen.add(room.wait(5s)) }
  for number in 2..=30 { expect seen.contains("│ {number} ") }
}

test "a screen of any size can be drawn" (columns: u8, rows: u8) {
  var room = Room.new()
  room.session.resize((Int(columns), Int(rows)))
  _ = room.press("wwawm1\rh3\r")
}

test "a wrong counter's key is undone, and a number issued since then is kept" {
  var room = Room.new()
  _ = room.press("ww")
  _ = room.wait(1m)
  expect room.press("1wu").contains("Undo this? 09:01 Counter 1 has finished.")
  expect room.press("y").contains("2 1-5 min")
  expect room.app.day.board.counters.map(counter => counter.call?.ticket) == [0, none, none]
  expect room.press("w").contains("Number 4 is issued")
  expect room.press("u").contains("There's nothing to undo.")
}

test "a miss can be undone after its recall" {
  var room = Room.new()
  _ = room.press("wwm1\r")
  _ = room.wait(2m)
  _ = room.press("uy")
  expect room.app.day.board.tickets.map(ticket => ticket.status) == [:called(0), :waiting]
}

test "nothing is undone without a yes" { expect screen_after("wh1\runy").contains("place held") }

test "the attendant can still read a new number after someone else's key" {
  expect screen_after("ww1").contains("last number issued: 2")
}

test "a call that an undo makes can't be finished for two seconds" {
  // The undo calls number 1 for the first time, or calls it back.
  var room = Room.new()
  for typed in each(["c1", "ww"], ["ww", "1"], ["ww", "h1\r"], ["w", "m1\r"], ["ww", "x1\r"]) {
    _ = room.press(typed)
    _ = room.wait(3s)
  }

  expect room.press("uy1").contains("Too quick.")
  _ = room.wait(1s)
  expect room.press("1").contains("Too quick.")
  expect room.app.day.board.tickets[0].status == :called(0)
  _ = room.wait(1s)
  expect room.press("1").contains("Counter 1 has finished.")
}

test "a call that an undo makes is highlighted" {
  var room = Room.new()
  _ = room.press("c1w")
  _ = room.wait(1m)
  expect not ui.highlighted_text(room.render()).contains("Documents")
  _ = room.press("uy")
  expect ui.highlighted_text(room.render()).contains("Documents")
}

test "an undo doesn't hold up a counter that it leaves alone" {
  var room = Room.busy()
  expect room.press("h12\ruy1").contains("Counter 1 has finished.")
}

test "an undo at one counter doesn't swap the family that another is serving" {
  // Counter 1 is freed or closed by mistake, and a newcomer is then called to counter 2.
  var room = Room.with_counters([:documents, :documents, :clerk, :signing])
  for typed in each(["w", "1ww"], ["c1", "ww"]) {
    _ = room.press(typed)
    _ = room.wait(1m)
  }

  served = room.app.day.board.counters[1].call?.ticket else panic("counter 2 is busy")
  expect room.press("uy").contains("Counter 2 would lose its family.")
  _ = room.wait(1m)
  var expected = room.steps()
  expected[served] = :clerk
  _ = room.press("2")
  expect room.steps() == expected
}

test "a newcomer's call doesn't stop an undo that disturbs no other counter" {
  // Number 3 is called to the counter that was freed by mistake, and then waits or takes a free
  // one.
  (slip, serving) = each(("1", [0, 1]), ("21", [0, 2]))
  var room = Room.with_counters([:documents, :documents, :clerk, :signing])
  _ = room.press("ww")
  _ = room.wait(1m)
  expect room.press("{slip}wuy").contains("That's undone.")
  expect room.app.day.board.counters[..2].filter_map(counter => counter.call?.ticket) == serving
}

test "a wrong finish is put right when it's too late to undo it" {
  var room = Room.usual()
  screen = room.type_slowly("w1wwb1\r")
  expect room.numbers() == [2, 3, none, none, none]
  expect screen.contains("Documents queue: 1") and screen.contains("│ 1 0-6 min │")
  expect room.type_slowly("w2").contains("Documents queue: 1")
  expect room.numbers() == [2, 1, 3, none, none]
  expect room.app.day.board.tickets[3].is_waiting_for(:documents)
}

// How many steps each family has finished.
fn Room.progress(self) -> List<Int> {
  @app.day.board.tickets.map(ticket => if ticket.status is :registered {
    3
  } else {
    Int(ticket.step)
  })
}

test "whatever has happened since, any finish can be put right at no cost to others" (seed: Int) {
  var rng = random.new(seed), room = Room.new()
  var day = Day.new(random_setup(edit rng))
  for minute in 0..rng.below(150) {
    room.now = opening + 1m * minute
    day.apply(random_action(edit rng, day.board, room.now), room.now) catch _ {}
  }

  for id, ticket in day.board.tickets {
    room.app = App.new(day, none, Zone.new_utc(), opening + 7h, room.now)
    if ticket.status is :withdrawn { _ = room.press("r{id + 1}\r") }
    var expected = room.progress()
    while expected[id] > 0 {
      served = room.numbers()
      _ = room.press("b{id + 1}\r")
      expected[id] -= 1
      expect room.progress() == expected
      for counter, number in served {
        if number is not none and number != id + 1 { expect room.numbers()[counter] == number }
      }
    }
  }
}

test "the help shows every key, whole" {
  expect screen_after("").ends_with(
    "w walk-in · a appointment · m missed · h hold place · r returned · x gone home "
      + "1-3 counter finished · c close/open · t move · b send back · u undo · q quit"
  )
}

test "the counter that a family is sent back from calls the next, until that's undone" {
  var room = Room.new()
  expect room.type_slowly("www11b1\r").contains("Number 1 is sent back to Documents.")
  expect room.numbers() == [3, 2, none] and room.app.day.board.tickets[0].is_waiting_for(:documents)
  expect room.press("u").contains("Undo this? 09:00 Number 1 is sent back to Documents.")
  _ = room.press("y")
  expect room.numbers() == [3, 1, none] and room.app.day.board.tickets[1].is_waiting_for(:clerk)
}

test "being sent back doesn't give appointments a fresh allowance" {
  (limit, called) = each((1, 2), (2, 5))
  var room = Room.with_counters(Step.all, max_overtakes: limit)
  _ = room.type_slowly("wwa11w1ab2\r1")
  expect room.numbers()[0] == called
}

test "a registered family goes back a step at a time, as far as the first" {
  var room = Room.new()
  _ = room.type_slowly("w123")
  expect room.app.day.board.tickets[0].status == :registered
  expect room.press("b1\r").contains("Number 1 is sent back to Signing.")
  expect room.numbers() == [none, none, 1]
  expect room.press("b1\r").contains("Number 1 is sent back to Clerk.")
  expect room.numbers() == [none, 1, none]
  expect room.press("b1\r").contains("Number 1 is sent back to Documents.")
  expect room.numbers() == [1, none, none]
  expect room.press("b1\r").contains("hasn't finished any step. Send which number back a step? _")
}

test "a held place stays held, at the earlier step" {
  var room = Room.new()
  screen = room.type_slowly("w1h1\rb1\r")
  expect screen.contains("Documents queue: 1") and screen.contains("│ 1 place held ││ ││ │")
  expect room.numbers() == [none, none, none]
  _ = room.press("r1\r")
  expect room.numbers() == [1, none, none]
}

test "a missed number that's sent back is in line at once" {
  var room = Room.new()
  _ = room.type_slowly("w1m1\rb1\r")
  expect room.numbers() == [1, none, none]
}

test "a b that's refused says why, and its question stays open" {
  (typed, reason) = each(
    ("wb1\r", "That family hasn't finished any step."),
    ("w1x1\rb1\r", "That family has gone home."),
    ("w1b2\r", "That number hasn't been issued."),
    ("w1b0\r", "That number hasn't been issued."),
  )

  expect screen_after(typed).contains("{reason} Send which number back a step? _")
}

test "a booking is to come until it would be late, and then a no-show" {
  var room = Room.booked([(1, 16m), (2, 15m), (3, -10m), (4, -11m)])
  expect room.press("").contains("Bookings: 3 to come, the earliest at 08:50 · 1 no-show Door:")
  expect room.wait(59s).contains("3 to come")
  expect room.wait(1s).contains("2 to come, the earliest at 09:15 · 2 no-shows")
  expect room.wait(26m).contains("Bookings: 0 to come · 4 no-shows")
}

test "without a list, a issues a number at once, and there's no line about bookings" {
  screen = screen_after("a")
  expect screen.contains("Number 1 is issued (appointment).") and not screen.contains("Bookings")
}

test "a check-in says whether the family is early, on time or late" {
  var room = Room.booked([(1, 16m), (2, 15m), (3, -10m), (4, -11m)])
  for (typed, status) in [
    ("wa1\r", "Number 2 is issued (walk-in). It's early for its booking at 09:16."),
    ("a2\r", "Number 3 is issued (appointment). It's on time for its booking at 09:15."),
    ("a3\r", "Number 4 is issued (appointment). It's on time for its booking at 08:50."),
    ("a4\r", "Number 5 is issued (walk-in). It's late for its booking at 08:49."),
  ] {
    expect room.press(typed).contains("{status} w walk-in")
  }

  expect room.wait(59s).contains("Bookings: 0 to come · 0 no-shows")
  expect room.marks() == ["2 early", "3 appt", "4 appt"]
  expect room.wait(1s).contains("Number 5 is issued")
  expect room.marks() == ["2 appt", "3 appt", "4 appt"]
}

// The numbers that the queues mark as early or as appointments.
fn Room.marks(edit self) -> List<Text> {
  screen = @press("")
  screen.split_text("│").filter_map(cell => {
    if cell.words().list() is [number, mark, ..] and mark is "early" | "appt" {
      some("{number} {mark}")
    } else {
      none
    }
  })
}

test "an early family has priority from 15 minutes before its booking, even between ticks" {
  (limit, delay, called) = each((2, 15m - 1us, 2), (2, 15m, 3), (0, 14m, 2), (0, 15m, 2))
  var room = Room.booked([(7, 30m)], limit)
  _ = room.press("wwa7\r")
  room.now += delay
  _ = room.press("1")
  expect room.numbers()[0] == called
}

test "an undo doesn't take back a check-in, or a family's becoming an appointment" {
  var room = Room.booked([(7, 30m)])
  _ = room.press("wwa7\r")
  room.now += 15m
  _ = room.press("1")
  room.now -= each(0s, 5m)
  _ = room.press("uy")
  expect room.numbers() == [1, none, none] and room.marks() == ["3 appt"]
  expect room.press("u").contains("There's nothing to undo.")
}

test "an early family is overtaken only the set number of times" {
  var room = Room.booked([(7, 2h), (8, 0s), (9, 5m)], max_overtakes: 1)
  _ = room.press("wa7\ra8\ra9\r")
  for called in [3, 2, 4] {
    _ = room.type_slowly("1")
    expect room.numbers()[0] == called
  }
}

test "a reference that's refused says why, and its question stays open" {
  (typed, reason) = each(
    ("7", "That booking is already checked in, as number 2."),
    ("1", "That reference isn't booked today."),
    ("111111111111111111111111", "That reference isn't booked today. It's too long."),
  )

  var room = Room.booked([(7, 0s), (12, 0s)])
  expect room.press("wa007\r").contains("Number 2 is issued (appointment).")
  day = room.app.day
  expect room.type_slowly("a{typed}\r\r").contains("{reason} What's the booking's reference? _")
  expect room.app.day == day
  expect room.type_slowly("13\x7f2\r").contains("Number 3 is issued (appointment).")
}

test "a booking stays used while its family is away, and once it's registered" {
  var room = Room.booked([(7, 0s)])
  typed = each("h1\r", "m1\r", "123", "x1\rr1\r", "x1\ruy")
  expect room.type_slowly("A7\r{typed}a7\r").contains("already checked in, as number 1.")
}

test "a booking is checked in again after x, and its old number is a walk-in for good" {
  booked_in = each(0s, 16m)
  var room = Room.booked([(7, booked_in)])
  expect room.press("wa7\ra7\r{escape}x2\r").contains("Bookings: 0 to come · 0 no-shows")
  expect room.press("a7\r").contains("Number 3 is issued")
  expect room.press(each("r2\r", "uy")).contains("Documents queue: 2")
  _ = room.wait(1m)
  expect room.marks() == ["3 appt"]
  expect room.press("1a7\r").contains("already checked in, as number 3.")
  expect room.numbers()[0] == 3
}

test "a second check-in is judged by its own time" {
  var room = Room.booked([(7, 0s)])
  _ = room.press("wa7\rx2\r")
  _ = room.wait(11m)
  expect room.press("a7\r").contains("Number 3 is issued (walk-in). It's late")
  expect room.press("uy").contains("Documents queue: 2") and room.marks().is_empty()
}

test "a reference is on the screen only while it's being typed" {
  var room = Room.booked([(987654, each(-1h, 0s, 1h))])
  for typed in ["w", "a987654\r", "a987654\r", "9876543\r", "98765\r", "{escape}x2\ru"] {
    expect not room.press(typed).contains("98765")
  }
}

test "the estimates count a booking that's to come, but the counters don't wait for it" {
  (booked_in, limit, range, finish) = each(
    (1m, 2, "3-12", "09:39"),
    (-10m, 2, "3-12", "09:39"),
    (-11m, 2, "1-6", "09:31"),
    (2h, 2, "1-6", "09:31"),
    (1m, 0, "1-6", "09:31"),
  )

  var room = Room.booked([(7, booked_in)], limit)
  _ = room.press("ww")
  screen = room.wait(5s)
  expect screen.contains("│ 2 {range} min │") and screen.contains("finish about {finish}.")
  _ = room.press("1")
  expect room.numbers()[0] == 2
}

test "whatever is typed, bookings that aren't checked in change nothing in the day" (seed: Int) {
  var rng = random.new(seed)
  bookings = List.filled_by(8, reference => (Int(reference), 1m * rng.between(-15, 45)))
  var few = Room.booked(bookings[..3]), many = Room.booked(bookings)
  phrases = "w w 1 1 1 2 2 3 a0\r a1\r a2\r x1\r x2\r x3\r r1\r r2\r m2\r h3\r b1\r c1 uy uy"
  for _ in 0..40 {
    pause = 1s * rng.below(90)
    typed = rng.choice(phrases.split(' ').list()) else panic("there are phrases")
    _ = (few.wait(pause), many.wait(pause))
    _ = (few.press(typed + escape), many.press(typed + escape))
    expect few.app.day == many.app.day
  }
}

test "everything fits at 80 by 24, with any number of counters and a failed save" {
  counters = List.filled_by(each(3..=9), id => Step.all[id % 3])
  bookings = List.filled_by(300, n => Booking { reference: n, time: opening + 1m * (n - 110) })
  var room = Room.new(), day = Day.new(Setup { counters, max_overtakes: 2 })
  for _ in 0..120 { day.apply(:issue(:walk_in), opening) }
  room.app = App.new(day, bookings, Zone.new_utc(), opening + 7h, opening)
  room.save_problem = "the disk is full"
  screen = room.press("a299\r")
  for whole in [
    "NOW SERVING",
    "NOT SAVED: the disk is full",
    "Counter {counters.size}",
    "Bookings: 199 to come, the earliest at 08:50 · 100 no-shows Door:",
    "Number 121 is issued (walk-in). It's early for its booking at 12:09.",
    "u undo · q quit",
  ] {
    expect screen.contains(whole)
  }

  wait = room.app.waits[120] else panic("its step has an open counter")
  pages = screen.cut_text("page 1 of ").1?.cut(' ').0.to_int() else panic("the queue is long")
  room.session.advance(5s * (pages - 1))
  expect room.press("").contains("│ 121 early {wait.min_minutes}-{wait.max_minutes} min │")
}

test "a counter that's moved calls for its new step, and its tile and the ranges follow" {
  var room = Room.usual()
  _ = room.press("wwwww")
  expect room.wait(3s).contains("│ 5 3-12 min │")
  expect room.press("t4d").contains("Counter 4 is moved to Documents. w walk-in")
  expect room.captions() == ["Documents", "Documents", "Clerk", "Documents", "Signing"]
  expect room.numbers() == [1, 2, none, 3, none]
  screen = room.wait(3s)
  expect screen.contains("│ 4 1-6 min │") and screen.contains("│ 5 1-6 min │")
  _ = room.type_slowly("4")
  expect room.numbers() == [1, 2, 3, 4, none]
}

test "a closed counter that's moved stays closed" {
  var room = Room.usual()
  screen = room.press("c4t4dwww")
  expect screen.contains("closed") and screen.contains("Documents queue: 1")
  expect room.captions()[3] == "Documents" and room.numbers() == [1, 2, none, none, none]
  _ = room.press("c4")
  expect room.numbers() == [1, 2, none, 3, none]
}

test "a step whose last counter is moved is paused until it gets another" {
  var room = Room.usual()
  expect room.press("t5c").contains("A step has no open counter.")
  screen = room.type_slowly("w13")
  expect screen.contains("Signing queue: 1") and screen.contains("│ 1 paused │")
  expect room.press("t1s").contains("Door: A newcomer should finish about")
  expect room.numbers() == [1, none, none, none, none]
  _ = room.type_slowly("1")
  expect room.app.day.board.tickets[0].status == :registered
}

test "counters that are moved keep to the limit on overtakes" {
  var room = Room.usual(max_overtakes: 1)
  _ = room.press("wwwaat3dt4dt5d")
  expect room.numbers() == [1, 2, 4, 3, 5]
}

test "a move can be undone" {
  var room = Room.usual()
  screen = room.press(each("wwwt4du", "t4dwwwu"))
  expect screen.contains("Undo this? 09:00 Counter 4 is moved to Documents.")
  expect room.press("y").contains("Documents queue: 1")
  expect room.captions()[3] == "Clerk" and room.numbers() == [1, 2, none, none, none]
}

test "a move that's refused says why, and its question stays open" {
  var room = Room.usual()
  _ = room.press("www")
  day = room.app.day
  expect room.type_slowly(each("t6", "t0")).contains("There's no such counter. Move which counter?")
  expect room.type_slowly("3c").ends_with(
    "That counter already has that step. Move counter 3 to which step? "
      + "d documents · c clerk · s signing · Esc cancels"
  )
  expect room.type_slowly("1w\r1").contains("Move counter 3 to which step?")
  expect room.press(escape).ends_with("q quit") and room.app.day == day
  _ = room.press("T3D")
  expect room.numbers() == [1, 2, 3, none, none]
}

test "a busy counter that's moved shows that its family is still at the old step" {
  var room = Room.usual()
  expect room.press("wwwt1s")
    .contains("Counter 1 moves to Signing once number 1 finishes Documents.")
  expect room.captions()[0] == "→ Signing"
  _ = room.type_slowly("1")
  expect room.captions()[0] == "Signing" and room.numbers() == [none, 2, 1, none, none]
  for caption in ["→ Signing", "Documents"] {
    _ = room.press("uy")
    expect room.captions()[0] == caption and room.numbers() == [1, 2, none, none, none]
  }
}

test "the narrowest tile has room for a move" {
  var room = Room.with_counters(Step.all[..] + Step.all)
  _ = room.type_slowly("w1t2d")
  expect room.captions()[1] == "→ Documents"
}

test "a lunch with both counters' keys forgotten doesn't spoil the estimates" {
  // The last two checks take 64, 31 or exactly 30 minutes.
  (last_check, range, door) =
    each((64m, "15-16", "should finish about 15:51."), (31m, "15-16", ""), (30m, "15-58", ""))

  var room = Room.usual()
  _ = room.wait(7h - 194m)
  _ = room.press("w".repeat(24))
  for check in List.filled(5, 4m) + [last_check] {
    _ = room.wait(check)
    _ = room.press("12")
  }

  screen = room.wait(3s)
  expect screen.contains("│ 21 {range} min │") and screen.contains(door)
}

test "b and then x frees a mistyped reference whose number is registered" {
  var room = Room.booked([(417, 0s), (418, 0s)])
  expect room.type_slowly("a418\r123x1\r").contains("That family's visit is over.")
  expect room.type_slowly("{escape}b1\rx1\ra418\r").contains("Number 2 is issued (appointment).")
}

test "a busy counter that's closed and moved shows its last family, and then its new step" {
  var room = Room.usual()
  for typed in ["wwwc1", "t1c"] {
    _ = room.press(typed)
    expect room.captions()[0] == "Last family"
  }

  expect room.type_slowly("1").contains("closed") and room.captions()[0] == "Clerk"
  expect room.numbers() == [none, 2, 1, none, none]
  expect room.app.day.board.tickets[2].is_waiting_for(:documents)
}

test "an early family is marked as missed until its recall, which replaces the status line" {
  var room = Room.usual(bookings: [Booking { reference: 7, time: opening + 1h }])
  expect room.press("a7\rwwm1\r").contains("│ 1 missed")
  _ = room.wait(115s)
  expect room.press("w").contains("Number 4 is issued")
  expect room.wait(8s).contains("Missed numbers are back in line.") and room.marks() == ["1 early"]
}

test "a finish after midnight is shown as tomorrow" {
  var room = Room.with_counters([:documents, :documents, :clerk, :signing])
  _ = room.wait(3h)
  expect room.press("w".repeat(100))
    .contains("APPOINTMENTS ONLY. A walk-in probably won't finish today (tomorrow).")
}
