// One day's work: the board, and what has been learned from running it.
import ./board { Action, Board }
import ./service_times { ServiceTimes }

pub type Day { pub readonly board: Board, pub readonly service_times: ServiceTimes }

pub fn Day.new(take board: Board) -> Day { Day { board, service_times: ServiceTimes.new() } }

// Only a finished step is timed, since a miss or a hold says nothing of how long the work takes.
pub fn Day.apply(edit self, action: Action, now: Moment) {
  finishing = if action is :finish(id) { @board.counters.get(id) } else { none }
  @board.apply(action, now)
  if finishing is some(counter) and counter.call is some(call) {
    @service_times.add(counter.step, now - call.since)
  }
}
