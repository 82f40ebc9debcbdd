import random

// Returns the quick, usual and slow times of a clerk who has taken these.
fn paces_after(times: [Duration]) -> List<Duration> {
  var recent = ServiceTimes.new()
  for time in times { recent.add(:clerk, time) }
  recent.add(:signing, 1h)
  Pace.all.map(pace => recent.expected(:clerk, pace))
}

test "the day starts with a guess" { expect paces_after([]) == [5m, 8m, 11m] }

test "only the last ten times count" {
  expect paces_after([50m] + List.filled(5, 6m) + List.filled(5, 2m)) == [2m, 4m, 6m]
}

test "one forgotten key doesn't swamp the rest" {
  expect paces_after(List.filled(9, 5m) + [30m]) == [5m, 6m, 7m]
  expect paces_after(List.filled(9, 5m) + [2h]) == [5m, 5m, 5m]
}

test "the longest is capped once the breaks are left out" {
  expect paces_after(List.filled(8, 5m) + [30m, 2h]) == [5m, 6m, 7m]
}

test "a time is a break only if it's over three times the middle one" {
  expect paces_after(List.filled(9, 15m) + [45m]) == [15m, 18m, 21m]
  expect paces_after(List.filled(9, 15m) + [45m + 1s]) == [15m, 15m, 15m]
}

test "breaks count if they lengthen most of the times" {
  expect paces_after(List.filled(5, 5m) + List.filled(5, 1h)) == [5m, 5m, 5m]
  expect paces_after(List.filled(4, 5m) + List.filled(6, 1h)) == [16m, 38m, 1h]
}

test "long services still count when most are short" {
  expect paces_after(List.filled(6, 1m) + List.filled(4, 11m)) == [1m, 5m, 9m]
}

test "a negative time is ignored" { expect paces_after([-1h]) == paces_after([]) }

test "the paces are in order" (seconds: List<i32>) {
  expect paces_after(seconds.map(count => 1s * count)).is_sorted()
}

test "a step that always takes long is expected to" {
  expect paces_after(List.filled(10, 40m)) == [40m, 40m, 40m]
}

test "long breaks in up to half of the times raise no estimate above the real work" (seed: Int) {
  var rng = random.new(seed)
  breaks = rng.between(1, 5)
  most_seconds = rng.between(1, 3600)
  work = List.filled_by(10 - breaks, _ => 1s * rng.between(1, most_seconds))
  longest = work.max() else panic("at least half are work")
  var times = work + List.filled_by(breaks, _ => max(30m, longest * 3) + 1s * rng.between(1, 7200))
  rng.shuffle(edit times)
  expect paces_after(times).all(pace => pace <= longest)
}
