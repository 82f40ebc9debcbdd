import ./day { Setup }
import ./ticket { Step }

const noon = Moment.epoch() + 12h

// There's one counter for each step, and they're expected to take 4, 8 and 3 minutes.
fn day_with(walk_ins: Size) -> Day {
  var day = Day.new(Setup { counters: Step.all, max_overtakes: 2 })
  for _ in 0..walk_ins { day.apply(:issue(:walk_in), noon) }
  day
}

test "in an empty room, a newcomer needs just the time for its three steps" {
  expect advice(day_with(0), [], noon + 15m, noon) == :in_time(noon + 15m)
  expect advice(day_with(0), [], noon + 14m, noon) == :too_late(noon + 15m)
  expect advice(day_with(0), [], noon, noon) == :closed
}

test "behind a queue, an appointment may finish where a walk-in won't" {
  // The clerk is the bottleneck, and has eleven families to see.
  finish = noon + 4m + 8m * 11 + 3m
  expect advice(day_with(10), [], noon + 2h, noon) == :in_time(finish)
  expect advice(day_with(10), [], noon + 1h, noon) == :appointments_only(finish)
  expect advice(day_with(10), [], noon + 20m, noon) == :too_late(finish)
}

test "nobody is told that they'll finish while a step has no open counter" {
  var day = day_with(2)
  day.apply(:open_or_close(each(0, 1, 2)), noon)
  expect advice(day, [], noon + 4h, noon) == :unstaffed
}

test "a booking that's due arrives behind the newcomer, and no counter is kept for it" {
  booking = Booking { reference: 7, time: noon + each(-10m, 0s, 1m, 3h) }
  expect advice(day_with(0), [booking], noon + 4h, noon) == :in_time(noon + 15m)
}

test "the advice follows a counter that's moved, even while it has a family" {
  var day = day_with(1)
  day.apply(:move_counter(0, :clerk), noon)
  expect advice(day, [], noon + 4h, noon) == :unstaffed
  day.apply(:move_counter(1, :documents), noon)
  expect advice(day, [], noon + 4h, noon) == :in_time(noon + 4m + 8m * 2 + 3m)
}
