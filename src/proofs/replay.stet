// How the outcome of a list of events relates to the outcome of its first few.
part of day

proof fn every_start_has_an_outcome(setup: Setup, events: [Event], count: Int) {
  require 0 <= count <= events.size
  claim outcome(setup, events) is none or outcome(setup, events[..count]) is not none

  if count < events.size {
    every_start_has_an_outcome(setup, events[..events.size - 1], count)
  }
}

proof fn other_events_keep_progress(setup: Setup, events: [Event], count: Int, id: Int) {
  require 0 <= count <= events.size
  require every later in count..events.size {
    events[later].action is not :finish(_) | :send_back(_)
  }

  claim if outcome(setup, events) is some((end, _)) {
    outcome(setup, events[..count]) is some((start, _))
      and rules.progress(start.tickets, id) == rules.progress(end.tickets, id)
  }

  if count < events.size {
    other_events_keep_progress(setup, events[..events.size - 1], count, id)
  }
}

proof fn only_a_send_back_takes_progress(setup: Setup, events: [Event], id: Int) {
  require not events.is_empty()
  claim if outcome(setup, events) is some((end, _)) {
    outcome(setup, events[..events.size - 1]) is some((start, _))
      and if events[events.size - 1].action is :send_back(named) and named == id {
        rules.progress(start.tickets, id) == rules.progress(end.tickets, id) + 1
      } else {
        rules.progress(start.tickets, id) <= rules.progress(end.tickets, id)
      }
  }
}

proof fn leaving_out_advances_only_the_sent_back(before: Day, at: Int, after: Day) {
  require rules.is_event_to_undo(before.events, at)
  require after.setup == before.setup, after.events == before.events[..at] + before.events[at + 1..]
  claim rules.advances_only_the_sent_back(before.events, before.board.tickets, after.board.tickets)

  prove every id in 0..after.board.tickets.size {
    earlier = rules.progress(before.board.tickets, id)
    later = rules.progress(after.board.tickets, id)
    later <= earlier or (later == earlier + 1 and rules.is_send_back_to_undo(before.events, id))
  } by {
    only_a_send_back_takes_progress(before.setup, before.events[..at + 1], id)
    other_events_keep_progress(before.setup, before.events, at + 1, id)
    other_events_keep_progress(before.setup, after.events, at, id)
  }
}

proof fn leaving_out_keeps_standings(events: [Event], at: Int) {
  require 0 <= at < events.size, events[at].action is not :issue(_) | :check_in(_) | :promote
  claim rules.standings_from(events[..at] + events[at + 1..]) == rules.standings_from(events)

  if at < events.size - 1 { leaving_out_keeps_standings(events[..events.size - 1], at) }
}

proof fn passing_a_step_takes_its_finish(
  setup: Setup,
  events: [Event],
  from: Int,
  to: Int,
  id: Int,
  step: Step,
) {
  require 0 <= from <= to <= events.size
  claim if outcome(setup, events[..from]) is some((start, _))
      and outcome(setup, events[..to]) is some((end, _))
      and rules.progress(start.tickets, id) <= Int(step) < rules.progress(end.tickets, id) {
    any at in from..to { is_finish_of(setup, events, at, id, step) }
  }

  if from < to {
    passing_a_step_takes_its_finish(setup, events, from, to - 1, id, step)
  }
}

proof fn other_events_keep_step(setup: Setup, events: [Event], count: Int, id: Int) {
  require 0 <= count <= events.size
  require every later in count..events.size { not rules.is_move_of(events[later].action, id) }
  claim if outcome(setup, events) is some((end, _)) {
    outcome(setup, events[..count]) is some((start, _))
      and rules.step_of(start, id) == rules.step_of(end, id)
      and if end.counters.get(id)?.call is some(call) {
        rules.step_of(end, id) == call.step or rules.had_call(start.counters, id, call)
      }
  }

  if count < events.size {
    other_events_keep_step(setup, events[..events.size - 1], count, id)
  }
}

proof fn leaving_out_moves_only_its_counter(before: Day, at: Int, after: Day) {
  require rules.is_event_to_undo(before.events, at)
  require after.setup == before.setup, after.events == before.events[..at] + before.events[at + 1..]
  claim every id: Int {
    rules.step_of(after.board, id) == rules.step_of(before.board, id)
      or rules.is_move_to_undo(before.events, id)
  } by {
    other_events_keep_step(before.setup, after.events, at, id)
    if not rules.is_move_of(before.events[at].action, id) {
      other_events_keep_step(before.setup, before.events, at, id)
    }
  }
}
