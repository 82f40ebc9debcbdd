// The ranges and the door's warning, as the screen shows them.
import ./helpers/room { Room, screen_after }

test "each number has a range, which counts down" {
  var room = Room.new()
  expect room.press("ww").contains("2 2-6 min")
  expect room.wait(1m).contains("2 1-5 min")
  expect room.press("c1").contains("2 paused")
}

test "the door attendant is warned as closing time nears, and can still issue a number" {
  var room = Room.new()
  expect room.press("").contains("Door: A newcomer should finish about 09:15.")
  expect room.wait(6h + 50m).contains("A newcomer probably won't finish today (about 16:05).")
  expect room.wait(10m).contains("CLOSED")
  expect room.press("w").contains("Number 1 is issued")
}

test "a long queue warns off walk-ins first" {
  expect screen_after("w".repeat(60))
    .contains("A walk-in probably won't finish today (about 17:15).")
}

test "a finish after midnight is shown as tomorrow" {
  var room = Room.with_counters([:documents, :documents, :clerk, :signing])
  _ = room.wait(3h)
  expect room.press("w".repeat(100))
    .contains("APPOINTMENTS ONLY. A walk-in probably won't finish today (tomorrow).")
}

test "the estimates count a booking that's to come, but the counters don't wait for it" {
  (booked_in, limit, range, finish) = each(
    (1m, 2, "3-12", "09:39"),
    (-10m, 2, "3-12", "09:39"),
    (-11m, 2, "1-6", "09:31"),
    (2h, 2, "1-6", "09:31"),
    (1m, 0, "1-6", "09:31"),
  )

  var room = Room.booked([(7, booked_in)], limit)
  _ = room.press("ww")
  screen = room.wait(5s)
  expect screen.contains("│ 2 {range} min │") and screen.contains("finish about {finish}.")
  _ = room.press("1")
  expect room.numbers()[0] == 2
}

test "a lunch with both counters' keys forgotten doesn't spoil the estimates" {
  // The last two checks take 64, 31 or exactly 30 minutes.
  (last_check, range, door) =
    each((64m, "15-16", "should finish about 15:51."), (31m, "15-16", ""), (30m, "15-58", ""))

  var room = Room.usual()
  _ = room.wait(7h - 194m)
  _ = room.press("w".repeat(24))
  for check in List.filled(5, 4m) + [last_check] {
    _ = room.wait(check)
    _ = room.press("12")
  }

  screen = room.wait(3s)
  expect screen.contains("│ 21 {range} min │") and screen.contains(door)
}
