const opening = Moment.epoch() + 9h
const walk_in = Action.issue(:walk_in)

fn day_after(actions: [Action]) -> Day {
  var day = Day.new(Setup { counters: Step.all, max_overtakes: 2 })
  for action in actions { day.apply(action, opening) }
  day
}

test "a service that an undo brings back is timed from its first call" {
  var undone = day_after([walk_in, :hold(0)]), plain = day_after([walk_in])
  undone.undo(opening + 15m)
  undone.apply(:finish(0), opening + 16m)
  plain.apply(:finish(0), opening + 16m)
  expect undone.service_times == plain.service_times
}
