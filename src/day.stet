// One day's work: the board, the events that led to it, and the service times that they show.
part proofs/replay

import ./board { Action, Board, Counter }
import ./rules
import ./service_times { ServiceTimes }
import ./ticket { CounterId, Step, TicketId }

// Each counter has one of the keys 1 to 9.
pub const max_counters = 9

// `counters` has the step that each counter serves.
pub data Setup { counters: List<Step>, max_overtakes: Size }
  where 1 <= counters.size <= max_counters

pub data Event { time: Moment, action: Action }

pub type Day {
  pub readonly setup: Setup,
  pub readonly events: List<Event> = [],
  pub readonly board: Board,
  pub readonly service_times: ServiceTimes,
}
  // The setup and the events decide the rest, so they're all that has to be saved.
  claim outcome(@setup, @events) == some((@board, @service_times))
  claim rules.standings(@board.tickets) == rules.standings_from(@events)
  claim rules.has_no_call_to_make(@board)

// Is none if one of the events is refused.
spec fn outcome(setup: Setup, events: [Event]) -> (Board, ServiceTimes)? {
  last = events.last() else return opening_state(setup)
  (board, service_times) = try outcome(setup, events[..events.size - 1])
  state_after(board, service_times, last)
}

// That event is the finish of a counter that has called this family for this step.
spec fn is_finish_of(setup: Setup, events: [Event], at: Int, id: Int, step: Step) -> Bool {
  0 <= at < events.size
    and events[at].action is :finish(finishing)
    and outcome(setup, events[..at]) is some((board, _))
    and board.counters.get(finishing) is some(counter)
    and counter.call is some(call)
    and call.step == step
    and call.ticket == id
}

// A family that's been sent back is registered only once it has finished that step and every later
// one again. A `send_back` that's been undone isn't among the events.
pub proof fn sent_back_family_finishes_again(day: Day, at: Size, id: TicketId, step: Step) {
  require at < day.events.size, day.events[at].action == :send_back(id)
  require id < day.board.tickets.size, day.board.tickets[id].status is :registered
  claim outcome(day.setup, day.events[..at]) is some((before, _))
    and if Int(step) >= rules.progress(before.tickets, id) - 1 {
      any later in at + 1..day.events.size { is_finish_of(day.setup, day.events, later, id, step) }
    }

  every_start_has_an_outcome(day.setup, day.events, at + 1)
  passing_a_step_takes_its_finish(day.setup, day.events, at + 1, day.events.size, id, step)
}

// A counter has the step of its latest move. If it has a family for any other step, it had that one
// before the move. A move that's been undone isn't among the events.
pub proof fn moved_counter_calls_only_for_its_new_step(
  day: Day,
  at: Size,
  id: CounterId,
  step: Step,
) {
  require at < day.events.size, day.events[at].action == :move_counter(id, step)
  require every later in at + 1..day.events.size {
    not rules.is_move_of(day.events[later].action, id)
  }

  claim rules.step_of(day.board, id) == step
  claim if day.board.counters.get(id)?.call is some(call) and call.step != step {
    outcome(day.setup, day.events[..at]) is some((before, _))
      and rules.had_call(before.counters, id, call)
  }

  other_events_keep_step(day.setup, day.events, at + 1, id)
}

fn opening_state(setup: Setup) -> (Board, ServiceTimes)? {
  (Board.new(setup.counters, setup.max_overtakes), ServiceTimes.new())
}

fn state_after(
  take board: Board,
  take service_times: ServiceTimes,
  event: Event,
) -> (Board, ServiceTimes)? {
  play(edit board, edit service_times, event) catch _ { return none }
  (board, service_times)
}

pub fn Day.new(take setup: Setup) -> Day {
  board = Board.new(setup.counters, setup.max_overtakes)
  Day { setup, board, service_times: ServiceTimes.new() }
}

pub fn Day.replay(setup: Setup, events: [Event]) -> Day {
  claim if succeeds { result.setup == setup and result.events == events }
  claim if fails { outcome(setup, events) is none }
  claim every original: Day {
    if original.setup == setup and original.events == events { succeeds and result == original }
  }

  var day = Day.new(setup)
  for at, event in events {
    invariant day.setup == setup and day.events == events[..at]

    proof every_start_has_an_outcome(setup, events, at + 1)
    day.apply(event.action, event.time)
  }

  day
}

pub fn Day.apply(edit self, action: Action, now: Moment) {
  claim @setup == old @setup
  claim if succeeds { @events == old @events + [Event { time: now, action }] }
  claim if fails { self == old self }
  claim if fails {
    state_after(@board, @service_times, Event { time: now, action }) is none
  }

  event = Event { time: now, action }
  play(edit @board, edit @service_times, event)
  @events.push(event)
}

// Only a finished step is timed, since one that's broken off says nothing of how long the work
// takes. Nor does a call that an undo has repeated, since its family may not have been there from
// `since`.
fn play(edit board: Board, edit service_times: ServiceTimes, event: Event) {
  finishing = if event.action is :finish(id) { board.counters.get(id)?.call } else { none }
  board.apply(event.action, event.time)
  if finishing is some(call) and call.announced == call.since {
    service_times.add(call.step, event.time - call.since)
  }
}

// An issued number is in a family's hand, so taking it back could give it to two families. A
// promotion, a recall or a repeated call isn't the staff's doing, and would only happen again.
fn Event.can_be_undone(self) -> Bool {
  not (@action is :issue(_) | :check_in(_) | :promote | :recall | :repeat_call(_))
}

pub fn Day.event_to_undo(self) -> Event? { @events.last_where(event => event.can_be_undone()) }

pub data WouldDisturb { counter: CounterId }

// Plays the day again without that event, so the board's rules hold afterward too.
pub fn Day.undo(edit self, now: Moment) {
  claim @setup == old @setup
  claim if rules.is_event_to_undo(old @events, old @events.size - 1) { succeeds }
  claim if fails { self == old self }
  claim if succeeds { rules.takes_back_one_event(old @events, @events) }
  claim rules.standings(@board.tickets) == rules.standings(old @board.tickets)
  claim rules.advances_only_the_sent_back(old @events, old @board.tickets, @board.tickets)
  claim rules.new_calls_start_at(old @board.counters, @board.counters, now)
  claim every id: Int {
    rules.step_of(@board, id) == rules.step_of(old @board, id)
      or rules.is_move_to_undo(old @events, id)
  }

  at = @events.find_last_where(event => event.can_be_undone()) else return
  shown = @board.counters
  undone = @without_event(at)
  if @disturbed_counter(at, undone.board) is some(counter) { fail WouldDisturb { counter } }
  self = undone
  proof leaving_out_keeps_standings(old @events, at)
  proof leaving_out_advances_only_the_sent_back(old self, at, self)
  proof leaving_out_moves_only_its_counter(old self, at, self)
  @repeat_new_calls(shown, now)
}

fn Day.without_event(self, at: Size) -> Day {
  Day.replay(@setup, @events[..at] + @events[at + 1..]) catch _ {
    panic("the events that can't be undone are never refused")
  }
}

// A replay deals out afresh the calls that came after the event. If that swapped the family of a
// counter that had no part in it, its next key would send on a family that it hasn't seen.
fn Day.disturbed_counter(self, at: Size, undone: Board) -> CounterId? {
  before = @counters_after(at)
  after = @counters_after(at + 1)
  for id, counter in @board.counters {
    call = counter.call else continue
    if before[id] == after[id] and undone.counters[id].call?.ticket != call.ticket { return id }
  }

  none
}

fn Day.counters_after(self, event_count: Size) -> List<Counter> {
  earlier = Day.replay(@setup, @events[..event_count]) catch _ {
    panic("these events have been played before")
  }

  earlier.board.counters
}

// A replay dates its calls in the past, but the room only sees them now.
fn Day.repeat_new_calls(edit self, shown: [Counter], now: Moment) {
  claim @setup == old @setup and rules.only_adds_repeats(old @events, @events)
  claim rules.standings(@board.tickets) == rules.standings(old @board.tickets)
  claim rules.advances_nobody(old @board.tickets, @board.tickets)
  claim rules.new_calls_start_at(shown, @board.counters, now)
  claim rules.changes_only_calls(old @board.counters, @board.counters)

  for id in 0..@board.counters.size {
    invariant rules.standings(@board.tickets) == rules.standings(old @board.tickets)
    invariant rules.advances_nobody(old @board.tickets, @board.tickets)
    invariant rules.new_calls_start_at(shown, @board.counters[..id], now)
    invariant rules.changes_only_calls(old @board.counters, @board.counters)

    call = @board.counters[id].call
    if call is none or call == shown.get(id)?.call { continue }
    @apply(:repeat_call(id), now) catch _ { panic("a call can always be repeated") }
  }
}
