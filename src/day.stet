// One day's work: the board, the events that led to it, and the service times that they show.
import ./board { Action, Board, Counter }
import ./service_times { ServiceTimes }
import ./ticket { Step }

// Each counter has one of the keys 1 to 9.
pub const max_counters = 9

// `counters` has the step that each counter serves.
pub data Setup { counters: List<Step>, max_overtakes: Size }
  where 1 <= counters.size <= max_counters

pub data Event { time: Moment, action: Action }

pub type Day {
  pub readonly setup: Setup,
  pub readonly events: List<Event> = [],
  pub readonly board: Board,
  pub readonly service_times: ServiceTimes,
}

pub fn Day.new(take setup: Setup) -> Day {
  board = Board.new(setup.counters, setup.max_overtakes)
  Day { setup, board, service_times: ServiceTimes.new() }
}

pub fn Day.replay(setup: Setup, events: [Event]) -> Day {
  var day = Day.new(setup)
  for event in events { day.apply(event.action, event.time) }
  day
}

// Only a finished step is timed, since a miss or a hold says nothing of how long the work takes.
pub fn Day.apply(edit self, action: Action, now: Moment) {
  finishing = if action is :finish(id) { @board.counters.get(id) } else { none }
  @board.apply(action, now)
  @events.push(Event { time: now, action })
  if finishing is some(counter) and counter.call is some(call) {
    @service_times.add(counter.step, now - call.since)
  }
}

// An issued number is in a family's hand, so taking it back could give it to two families. A recall
// or a repeated call isn't the staff's doing, and would only happen again.
fn Event.can_be_undone(self) -> Bool { not (@action is :issue(_) | :recall | :repeat_call(_)) }

pub fn Day.event_to_undo(self) -> Event? { @events.last_where(event => event.can_be_undone()) }

// Plays the day again without that event, so the board's rules hold afterward too.
pub fn Day.undo(edit self, now: Moment) {
  at = @events.find_last_where(event => event.can_be_undone()) else return
  shown = @board.counters
  {
    self = Day.replay(@setup, @events[..at] + @events[at + 1..])
    @repeat_new_calls(shown, now)
  } catch _ {
    panic("the events that can't be undone are never refused")
  }
}

// A replay dates its calls in the past, but the room only sees them now.
fn Day.repeat_new_calls(edit self, shown: [Counter], now: Moment) {
  for id, was in shown {
    call = @board.counters[id].call
    if call is not none and call != was.call { @apply(:repeat_call(id), now) }
  }
}
