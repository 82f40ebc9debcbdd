// How the outcome of a list of events relates to the outcome of its first few.
part of day

proof fn every_start_has_an_outcome(setup: Setup, events: [Event], count: Int) {
  require 0 <= count <= events.size
  claim outcome(setup, events) is none or outcome(setup, events[..count]) is not none

  if count < events.size {
    every_start_has_an_outcome(setup, events[..events.size - 1], count)
  }
}

// Later events take nobody back, and only a finish takes anybody forward.
proof fn only_a_finish_adds_progress(setup: Setup, events: [Event], count: Int, id: Int) {
  require 0 <= count <= events.size
  claim if outcome(setup, events) is some((end, _)) {
    outcome(setup, events[..count]) is some((start, _))
      and rules.progress(start.tickets, id) <= rules.progress(end.tickets, id)
      and (rules.progress(start.tickets, id) == rules.progress(end.tickets, id)
        or any later in count..events.size { events[later].action is :finish(_) })
  }

  if count < events.size {
    only_a_finish_adds_progress(setup, events[..events.size - 1], count, id)
  }
}

proof fn leaving_out_advances_nobody(was: Day, at: Int, now: Day) {
  require rules.is_event_to_undo(was.events, at)
  require now.setup == was.setup, now.events == was.events[..at] + was.events[at + 1..]
  claim rules.advances_nobody(was.board.tickets, now.board.tickets)

  prove every id in 0..now.board.tickets.size {
    rules.progress(now.board.tickets, id) <= rules.progress(was.board.tickets, id)
  } by {
    only_a_finish_adds_progress(was.setup, was.events, at, id)
    only_a_finish_adds_progress(was.setup, now.events, at, id)
  }
}
