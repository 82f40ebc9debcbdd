// The terms of the board's claims. They call none of the code that they judge, so that one slip
// can't change both. `before` and `after` are the states on either side of a change.
part booking_rules, proofs/overtakes

import ./board { Action, Board, Call, Counter }
import ./booking { Booking }
import ./day { Event }
import ./ticket { CheckIn, Kind, Step, Ticket }

pub spec fn no_number_is_at_two_counters(counters: [Counter]) -> Bool {
  every i, one in counters {
    every j, other in counters {
      if i != j and one.call is some(a) and other.call is some(b) { a.ticket != b.ticket }
    }
  }
}

// A counter only shows a family that was called to it, for the family's next step.
pub spec fn calls_match_tickets(counters: [Counter], tickets: [Ticket]) -> Bool {
  every id, counter in counters {
    if counter.call is some(call) {
      call.ticket < tickets.size
        and tickets[call.ticket].step == call.step
        and tickets[call.ticket].status is :called(at)
        and at == id
    }
  }
}

pub spec fn called_tickets_are_shown(counters: [Counter], tickets: [Ticket]) -> Bool {
  every id, ticket in tickets {
    if ticket.status is :called(at) {
      at < counters.size and counters[at].call is some(call) and call.ticket == id
    }
  }
}

pub spec fn is_allowed(before: Board, action: Action) -> Bool {
  match action {
    :issue(_) | :check_in(_) | :promote | :recall | :repeat_call(_) => true
    :open_or_close(counter) => counter < before.counters.size
    :move_counter(id, step) => id < before.counters.size and before.counters[id].step != step
    :miss(id) => id < before.tickets.size and before.tickets[id].status is :called(_)
    :finish(counter) => counter < before.counters.size and before.counters[counter].call is not none
    :hold(id) =>
      id < before.tickets.size and before.tickets[id].status is :waiting | :called(_) | :missed(_)
    :come_back(id) =>
      id < before.tickets.size and before.tickets[id].status is :held | :missed(_) | :withdrawn
    :withdraw(id) =>
      id < before.tickets.size and not (before.tickets[id].status is :registered | :withdrawn)
    :send_back(id) =>
      progress(before.tickets, id) > 0 and before.tickets[id].status is not :withdrawn
  }
}

pub spec fn keeps_limit_and_counter_count(before: Board, after: Board) -> Bool {
  after.max_overtakes == before.max_overtakes and after.counters.size == before.counters.size
}

pub spec fn step_of(board: Board, counter: Int) -> Step? { board.counters.get(counter)?.step }

pub spec fn is_move_of(action: Action, counter: Int) -> Bool {
  action is :move_counter(named, _) and named == counter
}

pub spec fn moves_counters_only_as_asked(
  before: [Counter],
  action: Action,
  after: [Counter],
) -> Bool {
  every id, counter in before {
    step = if action is :move_counter(named, to) and named == id { to } else { counter.step }
    id < after.size and after[id].step == step
  }
}

pub spec fn changes_only_calls(before: [Counter], after: [Counter]) -> Bool {
  after.size == before.size and every id, counter in before {
    after[id].step == counter.step and after[id].is_open == counter.is_open
  }
}

pub spec fn opens_and_closes_only_as_asked(
  before: [Counter],
  action: Action,
  after: [Counter],
) -> Bool {
  every id, counter in before {
    is_asked = action is :open_or_close(named) and named == id
    id < after.size and (after[id].is_open != counter.is_open) == is_asked
  }
}

pub spec fn had_call(before: [Counter], id: Int, call: Call) -> Bool {
  before.get(id)?.call is some(earlier)
    and earlier.ticket == call.ticket
    and earlier.step == call.step
}

// A closed counter has nobody, or the family that it had already.
pub spec fn closed_counters_call_nobody(before: [Counter], after: [Counter]) -> Bool {
  every id, counter in after {
    if not counter.is_open and counter.call is some(call) { had_call(before, id, call) }
  }
}

pub spec fn counters_call_for_their_own_steps(before: [Counter], after: [Counter]) -> Bool {
  every id, counter in after {
    if counter.call is some(call) { call.step == counter.step or had_call(before, id, call) }
  }
}

// A call that wasn't on the screen before dates from this moment, so that the keys know it's new.
pub spec fn new_calls_start_at(before: [Counter], after: [Counter], time: Moment) -> Bool {
  every id, counter in after {
    if counter.call is some(call) {
      call.announced == time or (id < before.size and counter.call == before[id].call)
    }
  }
}

// No number disappears, and a new one is the least senior and starts at the first step.
pub spec fn keeps_numbers(before: [Ticket], action: Action, after: [Ticket], time: Moment) -> Bool {
  has_every_number = if new_standing(action, time) is some(issued) {
    after.size == before.size + 1
      and steps_done(after[before.size]) == 0
      and standing(after[before.size]) == issued
  } else {
    after.size == before.size
  }

  has_every_number and every id, ticket in before {
    standing(after[id]) == standing_after(standing(ticket), action, time)
  }
}

spec fn steps_done(ticket: Ticket) -> Int {
  if ticket.status is :registered { return 3 }
  match ticket.step {
    :documents => 0
    :clerk => 1
    :signing => 2
  }
}

pub spec fn progress(tickets: [Ticket], id: Int) -> Int {
  if 0 <= id < tickets.size { steps_done(tickets[id]) } else { 0 }
}

pub spec fn advances_nobody(before: [Ticket], after: [Ticket]) -> Bool {
  every id in 0..after.size { progress(after, id) <= progress(before, id) }
}

pub spec fn advances_at_most_the_finished(before: Board, action: Action, after: [Ticket]) -> Bool {
  every id in 0..after.size {
    is_finished = action is :finish(counter)
      and before.counters.get(counter)?.call is some(call)
      and call.ticket == id
    progress(after, id) <= progress(before.tickets, id) + (if is_finished { 1 } else { 0 })
  }
}

// A family moves on by exactly one step when its counter finishes with it, and at no other time.
// It goes back by exactly one when it's sent back, and at no other time.
pub spec fn changes_steps_exactly_as_asked(before: Board, action: Action, after: [Ticket]) -> Bool {
  every id, ticket in before.tickets {
    is_finished = action is :finish(counter) and ticket.status is :called(at) and at == counter
    is_sent_back = action is :send_back(named) and named == id
    change = if is_finished { 1 } else if is_sent_back { -1 } else { 0 }
    id < after.size and steps_done(after[id]) == steps_done(ticket) + change
  }
}

// Every family but this one keeps its step, and its counter if it's at one.
pub spec fn leaves_others_alone(before: Board, id: Int, after: Board) -> Bool {
  every other, ticket in before.tickets {
    if other != id {
      progress(after.tickets, other) == steps_done(ticket)
        and if ticket.status is :called(at) {
          at < after.counters.size
            and after.counters[at].call is some(call)
            and call.ticket == other
        }
    }
  }
}

spec fn is_in_line(ticket: Ticket) -> Bool { ticket.status is :waiting | :called(_) }

// The family that an action is about goes where the action says. All that can happen to another is
// that it's called while it waits.
pub spec fn moves_only_as_asked(before: [Ticket], action: Action, after: [Ticket]) -> Bool {
  every id, ticket in before {
    id < after.size and is_fair_move(id, ticket, action, after[id])
  }
}

spec fn is_fair_move(id: Int, before: Ticket, action: Action, after: Ticket) -> Bool {
  match action {
    :finish(counter) if before.status == :called(counter) =>
      is_in_line(after) or after.status is :registered
    :miss(named) if named == id => after.status is :missed(_) | :held
    :recall if before.status is :missed(_) => after.status == before.status or is_in_line(after)
    :hold(named) if named == id => after.status is :held
    :come_back(named) if named == id => is_in_line(after)
    :withdraw(named) if named == id => after.status is :withdrawn
    :send_back(named) if named == id => if before.status is :held {
      after.status is :held
    } else {
      is_in_line(after)
    }
    else =>
      after.status == before.status or (before.status is :waiting and after.status is :called(_))
  }
}

pub spec fn has_no_overdue_recall(tickets: [Ticket], time: Moment) -> Bool {
  every ticket in tickets {
    if ticket.status is :missed(since) { 0s <= time - since < 2m }
  }
}

// A counter that's been moved can call the family that it has just had, for another step.
spec fn is_newly_called(before: [Ticket], after: [Ticket], id: Int) -> Bool {
  0 <= id < after.size
    and after[id].status is :called(_)
    and (id >= before.size
      or before[id].status != after[id].status
      or before[id].step != after[id].step)
}

// Nobody is called ahead of a more senior family that's waiting for the same step, except an
// appointment ahead of a walk-in.
pub spec fn calls_by_seniority(before: [Ticket], after: [Ticket]) -> Bool {
  every junior in 0..after.size {
    every senior in 0..junior {
      if is_passed(before, after, senior, junior) {
        after[senior].kind is :walk_in and after[junior].kind is :appointment
      }
    }
  }
}

// A family's count goes up by at least the number of later families that were called ahead of it.
// So the limit on that count is a limit on what really happens.
pub spec fn counts_overtakes(before: [Ticket], after: [Ticket]) -> Bool {
  every senior, ticket in after {
    earlier = if senior < before.size { before[senior].overtaken } else { 0 }
    ticket.overtaken
      >= earlier
        + range_list(0, after.size).count(junior => is_passed(before, after, senior, junior))
  }
}

// A count rises by one for each later appointment that was called before that walk-in, and for no
// other reason. So its allowance can't be used up, and appointments held back, without cause.
pub spec fn counts_only_overtakes(before: [Ticket], after: [Ticket]) -> Bool {
  every senior, ticket in after {
    earlier = if senior < before.size { before[senior].overtaken } else { 0 }
    ticket.overtaken
      == earlier
        + range_list(0, after.size).count(junior => is_overtaken(before, after, senior, junior))
  }
}

// Counters that call at the same moment do so in the order of their numbers.
spec fn is_overtaken(before: [Ticket], after: [Ticket], senior: Int, junior: Int) -> Bool {
  0 <= senior < junior < after.size
    and after[senior].kind is :walk_in
    and after[junior].kind is :appointment
    and after[senior].step == after[junior].step
    and is_newly_called(before, after, junior)
    and (after[senior].status is :waiting
      or (is_newly_called(before, after, senior)
        and after[junior].status is :called(first)
        and after[senior].status is :called(second)
        and first < second))
}

// If a walk-in is called while an appointment is left waiting for that step, then some walk-in
// ahead of the appointment has been overtaken as often as it may be.
pub spec fn appointments_go_first(before: [Ticket], after: [Ticket], limit: Int) -> Bool {
  every called, walk_in in after {
    every waiting, appointment in after {
      if walk_in.kind is :walk_in
          and is_newly_called(before, after, called)
          and appointment.kind is :appointment
          and appointment.status is :waiting
          and appointment.step == walk_in.step {
        any ahead in 0..waiting {
          after[ahead].kind is :walk_in
            and after[ahead].step == walk_in.step
            and after[ahead].overtaken == limit
            and (after[ahead].status is :waiting or is_newly_called(before, after, ahead))
        }
      }
    }
  }
}

spec fn is_passed(before: [Ticket], after: [Ticket], senior: Int, junior: Int) -> Bool {
  0 <= senior < junior < after.size
    and is_newly_called(before, after, junior)
    and after[senior].status is :waiting
    and after[senior].step == after[junior].step
}

pub spec fn keeps_nobody_waiting(counter: Counter, tickets: [Ticket]) -> Bool {
  not counter.is_open or counter.call is not none or every ticket in tickets {
    not (ticket.status is :waiting and ticket.step == counter.step)
  }
}

pub spec fn has_no_call_to_make(board: Board) -> Bool {
  every counter in board.counters { keeps_nobody_waiting(counter, board.tickets) }
}

// Nobody has moved, except from waiting to being called.
pub spec fn only_calls(before: [Ticket], after: [Ticket]) -> Bool {
  after.size == before.size and every id, ticket in before {
    after[id].step == ticket.step
      and after[id].kind == ticket.kind
      and after[id].check_in == ticket.check_in
      and (after[id].status == ticket.status
        or (ticket.status is :waiting and after[id].status is :called(_)))
  }
}

spec fn is_permanent(event: Event) -> Bool {
  event.action is :issue(_) | :check_in(_) | :promote | :recall | :repeat_call(_)
}

pub spec fn is_event_to_undo(events: [Event], at: Int) -> Bool {
  0 <= at < events.size
    and not is_permanent(events[at])
    and every later in at + 1..events.size { is_permanent(events[later]) }
}

pub spec fn is_send_back_to_undo(events: [Event], id: Int) -> Bool {
  any at, event in events {
    is_event_to_undo(events, at) and event.action is :send_back(named) and named == id
  }
}

pub spec fn is_move_to_undo(events: [Event], counter: Int) -> Bool {
  any at, event in events {
    is_event_to_undo(events, at) and is_move_of(event.action, counter)
  }
}

// An undo moves a family on only if it takes back the sending back of that family, and by one step.
pub spec fn advances_only_the_sent_back(
  events: [Event],
  before: [Ticket],
  after: [Ticket],
) -> Bool {
  every id in 0..after.size {
    progress(after, id) <= progress(before, id)
      or (progress(after, id) == progress(before, id) + 1 and is_send_back_to_undo(events, id))
  }
}

pub spec fn only_adds_repeats(before: [Event], after: [Event]) -> Bool {
  before.is_prefix_of(after)
    and every at in before.size..after.size { after[at].action is :repeat_call(_) }
}

pub spec fn takes_back_one_event(before: [Event], after: [Event]) -> Bool {
  at = before.find_last_where(event => not is_permanent(event)) else return after == before
  only_adds_repeats(before[..at] + before[at + 1..], after)
}
