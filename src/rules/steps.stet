// The terms of the claims about the steps that each family has finished.
part of rules

spec fn steps_done(ticket: Ticket) -> Int {
  if ticket.status is :registered { return 3 }
  match ticket.step {
    :documents => 0
    :clerk => 1
    :signing => 2
  }
}

// How many steps that family has finished, or 0 if its number hasn't been issued.
pub spec fn progress(tickets: [Ticket], id: Int) -> Int {
  if 0 <= id < tickets.size { steps_done(tickets[id]) } else { 0 }
}

// A family moves on by exactly one step when its counter finishes with it, and at no other time.
// It goes back by exactly one when it's sent back, and at no other time.
pub spec fn changes_steps_exactly_as_asked(before: Board, action: Action, after: [Ticket]) -> Bool {
  every id, ticket in before.tickets {
    is_finished = action is :finish(counter) and ticket.status is :called(at) and at == counter
    is_sent_back = action is :send_back(named) and named == id
    change = if is_finished { 1 } else if is_sent_back { -1 } else { 0 }
    id < after.size and steps_done(after[id]) == steps_done(ticket) + change
  }
}

// Nobody moves on but the family whose counter finishes, and that by one step. This is only an
// upper limit, so it also holds for an action that's refused.
pub spec fn advances_at_most_the_finished(before: Board, action: Action, after: [Ticket]) -> Bool {
  every id in 0..after.size {
    is_finished = action is :finish(counter)
      and before.counters.get(counter)?.call is some(call)
      and call.ticket == id
    progress(after, id) <= progress(before.tickets, id) + (if is_finished { 1 } else { 0 })
  }
}

pub spec fn advances_nobody(before: [Ticket], after: [Ticket]) -> Bool {
  every id in 0..after.size { progress(after, id) <= progress(before, id) }
}

// Every family but this one keeps its step, and its counter if it's at one.
pub spec fn leaves_others_alone(before: Board, id: Int, after: Board) -> Bool {
  every other, ticket in before.tickets {
    if other != id {
      progress(after.tickets, other) == steps_done(ticket)
        and if ticket.status is :called(at) {
          at < after.counters.size
            and after.counters[at].call is some(call)
            and call.ticket == other
        }
    }
  }
}
