// How the screen is laid out.
import zone { Zone }
import ./booking { Booking }
import ./day { Day, Setup }
import ./ticket { Step }
import ./tests/helpers/days { opening }
import ./tests/helpers/room { Room, screen_after }

test "a call is in large digits, or in plain ones on a small screen" {
  var room = Room.new()
  expect room.press("w").contains("██████")
  room.session.resize((80, 14))
  expect room.press("").contains("│ 1 ││ free │")
}

test "a long queue turns its pages until every number has been shown" {
  var room = Room.new()
  var seen = room.press("w".repeat(30))
  for _ in 0..3 { seen.add(room.wait(5s)) }
  for number in 2..=30 { expect seen.contains("│ {number} ") }
}

test "a screen of any size can be drawn" (columns: u8, rows: u8) {
  var room = Room.new()
  room.session.resize((Int(columns), Int(rows)))
  _ = room.press("wwawm1\rh3\r")
}

test "the attendant can still read a new number after someone else's key" {
  expect screen_after("ww1").contains("last number issued: 2")
}

test "the help shows every key, whole" {
  expect screen_after("").ends_with(
    "w walk-in · a appointment · m missed · h hold place · r returned · x gone home "
      + "1-3 counter finished · c close/open · t move · b send back · u undo · q quit"
  )
}

test "everything fits at 80 by 24, with any number of counters and a failed save" {
  counters = List.filled_by(each(3..=9), id => Step.all[id % 3])
  bookings = List.filled_by(300, n => Booking { reference: n, time: opening + 1m * (n - 110) })
  var room = Room.new(), day = Day.new(Setup { counters, max_overtakes: 2 })
  for _ in 0..120 { day.apply(:issue(:walk_in), opening) }
  room.app = App.new(day, bookings, Zone.new_utc(), opening + 7h, opening)
  room.save_problem = "the disk is full"
  screen = room.press("a299\r")
  for whole in [
    "NOW SERVING",
    "NOT SAVED: the disk is full",
    "Counter {counters.size}",
    "Bookings: 199 to come, the earliest at 08:50 · 100 no-shows Door:",
    "Number 121 is issued (walk-in). It's early for its booking at 12:09.",
    "u undo · q quit",
  ] {
    expect screen.contains(whole)
  }

  wait = room.app.waits[120] else panic("its step has an open counter")
  pages = screen.cut_text("page 1 of ").1?.cut(' ').0.to_int() else panic("the queue is long")
  room.session.advance(5s * (pages - 1))
  expect room.press("").contains("│ 121 early {wait.min_minutes}-{wait.max_minutes} min │")
}
