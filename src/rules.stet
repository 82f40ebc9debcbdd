// The terms of the board's claims. They call none of the code that they judge, so that one slip
// can't change both. `before` and `after` are the states on either side of a change.
//
// This file has the terms for which actions are allowed, and for who is in line. Each other subject
// has a part in rules/.
part rules/bookings, rules/counters, rules/overtakes, rules/steps, rules/undo, proofs/overtakes

import ./board { Action, Board, Call, Counter }
import ./booking { Booking }
import ./day { Event }
import ./ticket { CheckIn, Kind, Step, Ticket }

pub spec fn is_allowed(before: Board, action: Action) -> Bool {
  match action {
    :issue(_) | :check_in(_) | :promote | :recall | :repeat_call(_) => true
    :open_or_close(counter) => counter < before.counters.size
    :move_counter(id, step) => id < before.counters.size and before.counters[id].step != step
    :miss(id) => id < before.tickets.size and before.tickets[id].status is :called(_)
    :finish(counter) => counter < before.counters.size and before.counters[counter].call is not none
    :hold(id) =>
      id < before.tickets.size and before.tickets[id].status is :waiting | :called(_) | :missed(_)
    :come_back(id) =>
      id < before.tickets.size and before.tickets[id].status is :held | :missed(_) | :withdrawn
    :withdraw(id) =>
      id < before.tickets.size and not (before.tickets[id].status is :registered | :withdrawn)
    :send_back(id) =>
      progress(before.tickets, id) > 0 and before.tickets[id].status is not :withdrawn
  }
}

pub spec fn keeps_limit_and_counter_count(before: Board, after: Board) -> Bool {
  after.max_overtakes == before.max_overtakes and after.counters.size == before.counters.size
}

// No number disappears, and a new one is the least senior and starts at the first step.
pub spec fn keeps_numbers(before: [Ticket], action: Action, after: [Ticket], time: Moment) -> Bool {
  has_every_number = if new_standing(action, time) is some(issued) {
    after.size == before.size + 1
      and steps_done(after[before.size]) == 0
      and standing(after[before.size]) == issued
  } else {
    after.size == before.size
  }

  has_every_number and every id, ticket in before {
    standing(after[id]) == standing_after(standing(ticket), action, time)
  }
}

// The family that an action is about goes where the action says. All that can happen to another is
// that it's called while it waits.
pub spec fn moves_only_as_asked(before: [Ticket], action: Action, after: [Ticket]) -> Bool {
  every id, ticket in before {
    id < after.size and is_fair_move(id, ticket, action, after[id])
  }
}

spec fn is_fair_move(id: Int, before: Ticket, action: Action, after: Ticket) -> Bool {
  match action {
    :finish(counter) if before.status == :called(counter) =>
      is_in_line(after) or after.status is :registered
    :miss(named) if named == id => after.status is :missed(_) | :held
    :recall if before.status is :missed(_) => after.status == before.status or is_in_line(after)
    :hold(named) if named == id => after.status is :held
    :come_back(named) if named == id => is_in_line(after)
    :withdraw(named) if named == id => after.status is :withdrawn
    :send_back(named) if named == id => if before.status is :held {
      after.status is :held
    } else {
      is_in_line(after)
    }
    else =>
      after.status == before.status or (before.status is :waiting and after.status is :called(_))
  }
}

spec fn is_in_line(ticket: Ticket) -> Bool { ticket.status is :waiting | :called(_) }

pub spec fn has_no_overdue_recall(tickets: [Ticket], time: Moment) -> Bool {
  every ticket in tickets {
    if ticket.status is :missed(since) { 0s <= time - since < 2m }
  }
}

// Nobody has moved, except from waiting to being called.
pub spec fn only_calls(before: [Ticket], after: [Ticket]) -> Bool {
  after.size == before.size and every id, ticket in before {
    after[id].step == ticket.step
      and after[id].kind == ticket.kind
      and after[id].check_in == ticket.check_in
      and (after[id].status == ticket.status
        or (ticket.status is :waiting and after[id].status is :called(_)))
  }
}
