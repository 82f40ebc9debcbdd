// Each of these days has one counter for each step, and they're expected to take 4, 8 and 3
// minutes.
import ./tests/helpers/days { day_after, walk_in }

const noon = Moment.epoch() + 12h

test "in an empty room, a newcomer needs just the time for its three steps" {
  expect advice(day_after([], noon), [], noon + 15m, noon) == :in_time(noon + 15m)
  expect advice(day_after([], noon), [], noon + 14m, noon) == :too_late(noon + 15m)
  expect advice(day_after([], noon), [], noon, noon) == :closed
}

test "behind a queue, an appointment may finish where a walk-in won't" {
  // The clerk is the bottleneck, and has eleven families to see.
  day = day_after(List.filled(10, walk_in), noon)
  finish = noon + 4m + 8m * 11 + 3m
  expect advice(day, [], noon + 2h, noon) == :in_time(finish)
  expect advice(day, [], noon + 1h, noon) == :appointments_only(finish)
  expect advice(day, [], noon + 20m, noon) == :too_late(finish)
}

test "nobody is told that they'll finish while a step has no open counter" {
  var day = day_after([walk_in, walk_in], noon)
  day.apply(:open_or_close(each(0, 1, 2)), noon)
  expect advice(day, [], noon + 4h, noon) == :unstaffed
}

test "a booking that's due arrives behind the newcomer, and no counter is kept for it" {
  booking = Booking { reference: 7, time: noon + each(-10m, 0s, 1m, 3h) }
  expect advice(day_after([], noon), [booking], noon + 4h, noon) == :in_time(noon + 15m)
}

test "the advice follows a counter that's moved, even while it has a family" {
  var day = day_after([walk_in], noon)
  day.apply(:move_counter(0, :clerk), noon)
  expect advice(day, [], noon + 4h, noon) == :unstaffed
  day.apply(:move_counter(1, :documents), noon)
  expect advice(day, [], noon + 4h, noon) == :in_time(noon + 4m + 8m * 2 + 3m)
}
