// How long each step has been taking lately.
import ./ticket { Step }

const remembered_count = 10

// Keys that are forgotten over lunch would look like an hour's service at every busy counter. So a
// time that's over both of these limits counts as the middle one.
const break_time = 30m
const break_factor = 3

// After that, a time counts as no more than this many times the second longest.
const outlier_factor = 3

// The day starts with these times, and forgets them as real ones come in.
table first_guesses(step: Step) -> [Duration; 2] {
  :documents => [2m, 6m]
  :clerk     => [5m, 11m]
  :signing   => [2m, 4m]
}

pub type Pace = quick | usual | slow

type Times = List<Duration> where it.size >= 2

// `by_step` has each step's times, the oldest first.
pub type ServiceTimes { by_step: List<Times> }

pub fn ServiceTimes.new() -> ServiceTimes {
  ServiceTimes { by_step: Step.all.map(step => copy first_guesses(step)[..]) }
}

pub fn ServiceTimes.add(edit self, step: Step, time: Duration) {
  // The clock was set back during this service, so its length is unknown.
  if time < 0s { return }
  edit times = @by_step[Int(step)]
  times.push(time)
  if times.size > remembered_count { _ = times.remove(0) }
}

// Returns the mean of the step's recent times, or of their quicker or slower half.
pub fn ServiceTimes.expected(self, step: Step, pace: Pace) -> Duration {
  times = without_breaks(@by_step[Int(step)]).sorted()
  half = times.size / 2
  chosen = match pace {
    :quick => times[..half]
    :usual => times[..]
    :slow => times[times.size - half..]
  }

  var total = 0s
  for time in chosen { total += min(time, times[times.size - 2] * outlier_factor) }
  total / chosen.size
}

fn without_breaks(times: Times) -> List<Duration> {
  middle = times.sorted()[(times.size - 1) / 2]  // of two, the shorter
  times.map(time => if time > break_time and time > middle * break_factor { middle } else { time })
}
