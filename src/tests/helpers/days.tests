// The offices and days that the tests start from.
import /src/board { Action }
import /src/day { Day, Setup }
import /src/ticket { Step }

pub const opening = Moment.epoch() + 9h
pub const walk_in = Action.issue(:walk_in)

// The counters that the options give by default.
pub const usual_counters: List<Step> = [:documents, :documents, :clerk, :clerk, :signing]

// There's one counter for each step, and all of the actions happen at once.
pub fn day_after(actions: [Action], now: Moment = opening) -> Day {
  var day = Day.new(Setup { counters: Step.all, max_overtakes: 2 })
  for action in actions { day.apply(action, now) }
  day
}
