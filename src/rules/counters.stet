// The terms of the claims about the counters and their calls.
part of rules

pub spec fn no_number_is_at_two_counters(counters: [Counter]) -> Bool {
  every i, one in counters {
    every j, other in counters {
      if i != j and one.call is some(a) and other.call is some(b) { a.ticket != b.ticket }
    }
  }
}

// A counter only shows a family that was called to it, for the family's next step.
pub spec fn calls_match_tickets(counters: [Counter], tickets: [Ticket]) -> Bool {
  every id, counter in counters {
    if counter.call is some(call) {
      call.ticket < tickets.size
        and tickets[call.ticket].step == call.step
        and tickets[call.ticket].status is :called(at)
        and at == id
    }
  }
}

pub spec fn called_tickets_are_shown(counters: [Counter], tickets: [Ticket]) -> Bool {
  every id, ticket in tickets {
    if ticket.status is :called(at) {
      at < counters.size and counters[at].call is some(call) and call.ticket == id
    }
  }
}

pub spec fn keeps_nobody_waiting(counter: Counter, tickets: [Ticket]) -> Bool {
  not counter.is_open or counter.call is not none or every ticket in tickets {
    not (ticket.status is :waiting and ticket.step == counter.step)
  }
}

pub spec fn has_no_call_to_make(board: Board) -> Bool {
  every counter in board.counters { keeps_nobody_waiting(counter, board.tickets) }
}

// A call that wasn't on the screen before dates from this moment, so that the keys know it's new.
pub spec fn new_calls_start_at(before: [Counter], after: [Counter], time: Moment) -> Bool {
  every id, counter in after {
    if counter.call is some(call) {
      call.announced == time or (id < before.size and counter.call == before[id].call)
    }
  }
}

pub spec fn opens_and_closes_only_as_asked(
  before: [Counter],
  action: Action,
  after: [Counter],
) -> Bool {
  every id, counter in before {
    is_asked = action is :open_or_close(named) and named == id
    id < after.size and (after[id].is_open != counter.is_open) == is_asked
  }
}

// A closed counter has nobody, or the family that it had already.
pub spec fn closed_counters_call_nobody(before: [Counter], after: [Counter]) -> Bool {
  every id, counter in after {
    if not counter.is_open and counter.call is some(call) { had_call(before, id, call) }
  }
}

pub spec fn moves_counters_only_as_asked(
  before: [Counter],
  action: Action,
  after: [Counter],
) -> Bool {
  every id, counter in before {
    step = if action is :move_counter(named, to) and named == id { to } else { counter.step }
    id < after.size and after[id].step == step
  }
}

pub spec fn counters_call_for_their_own_steps(before: [Counter], after: [Counter]) -> Bool {
  every id, counter in after {
    if counter.call is some(call) { call.step == counter.step or had_call(before, id, call) }
  }
}

pub spec fn changes_only_calls(before: [Counter], after: [Counter]) -> Bool {
  after.size == before.size and every id, counter in before {
    after[id].step == counter.step and after[id].is_open == counter.is_open
  }
}

pub spec fn had_call(before: [Counter], id: Int, call: Call) -> Bool {
  before.get(id)?.call is some(earlier)
    and earlier.ticket == call.ticket
    and earlier.step == call.step
}

pub spec fn step_of(board: Board, counter: Int) -> Step? { board.counters.get(counter)?.step }

pub spec fn is_move_of(action: Action, counter: Int) -> Bool {
  action is :move_counter(named, _) and named == counter
}
