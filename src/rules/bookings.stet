// The terms of the claims about bookings, and about who is an appointment.
part of rules

pub spec data Standing { kind: Kind, check_in: CheckIn? }

spec fn standing(ticket: Ticket) -> Standing {
  Standing { kind: ticket.kind, check_in: ticket.check_in }
}

pub spec fn standings(tickets: [Ticket]) -> [Standing] { tickets.map(ticket => standing(ticket)) }

spec fn is_early(booking: Booking, time: Moment) -> Bool { booking.time - time > 15m }

spec fn is_late(booking: Booking, time: Moment) -> Bool { time - booking.time >= 11m }

spec fn has_waited_out_earliness(check_in: CheckIn, time: Moment) -> Bool {
  is_early(check_in.booking, check_in.time) and not is_early(check_in.booking, time)
}

// Is none if the action issues no number.
spec fn new_standing(action: Action, time: Moment) -> Standing? {
  match action {
    :issue(kind) => Standing { kind, check_in: none }
    :check_in(booking) => Standing {
      kind: if is_early(booking, time) or is_late(booking, time) { :walk_in } else { :appointment },
      check_in: CheckIn { booking, time },
    }
    else => none
  }
}

// A number's standing changes only if its booking is checked in again, or it's promoted.
spec fn standing_after(before: Standing, action: Action, time: Moment) -> Standing {
  check_in = before.check_in else return before
  match action {
    :check_in(booking) if booking.reference == check_in.booking.reference => Standing {
      kind: :walk_in,
      check_in: none,
    }
    :promote if has_waited_out_earliness(check_in, time) => Standing {
      kind: :appointment,
      check_in,
    }
    else => before
  }
}

pub spec fn standings_after(before: [Standing], action: Action, time: Moment) -> [Standing] {
  kept = before.map(one => standing_after(one, action, time))
  if new_standing(action, time) is some(issued) { kept + [issued] } else { kept }
}

pub spec fn standings_from(events: [Event]) -> [Standing] {
  last = events.last() else return []
  standings_after(standings_from(events[..events.size - 1]), last.action, last.time)
}

pub spec fn no_booking_has_two_numbers(tickets: [Ticket]) -> Bool {
  every i, one in tickets {
    every j, other in tickets {
      if i != j and one.check_in is some(a) and other.check_in is some(b) {
        a.booking.reference != b.booking.reference
      }
    }
  }
}

pub spec fn no_late_family_has_priority(tickets: [Ticket]) -> Bool {
  every ticket in tickets {
    if ticket.kind is :appointment and ticket.check_in is some(check_in) {
      not is_late(check_in.booking, check_in.time)
    }
  }
}

// While it's too early for a booking, its number is an appointment only if it was one already,
// which takes a clock that's been set back.
pub spec fn gives_no_early_priority(before: [Ticket], after: [Ticket], time: Moment) -> Bool {
  every id, ticket in after {
    if ticket.kind is :appointment
        and ticket.check_in is some(check_in)
        and is_early(check_in.booking, time) {
      id < before.size and before[id].kind is :appointment
    }
  }
}

pub spec fn has_no_overdue_promotion(tickets: [Ticket], time: Moment) -> Bool {
  every ticket in tickets {
    if ticket.check_in is some(check_in) and has_waited_out_earliness(check_in, time) {
      ticket.kind is :appointment
    }
  }
}

pub spec fn takes_a_booking_in_use(tickets: [Ticket], action: Action) -> Bool {
  action is :check_in(booking) and any ticket in tickets {
    ticket.status is not :withdrawn
      and ticket.check_in is some(check_in)
      and check_in.booking.reference == booking.reference
  }
}

// Only a family that has gone home can lose its booking, or its priority.
pub spec fn demotes_only_the_withdrawn(before: [Ticket], after: [Ticket]) -> Bool {
  every id, ticket in before {
    if ticket.status is not :withdrawn {
      id < after.size
        and after[id].check_in == ticket.check_in
        and (ticket.kind is :walk_in or after[id].kind is :appointment)
    }
  }
}

pub spec fn changes_only_kinds(before: Board, after: Board) -> Bool {
  after.counters == before.counters
    and after.tickets.size == before.tickets.size
    and every id, ticket in after.tickets {
      ticket == Ticket { ..before.tickets[id], kind: ticket.kind }
    }
}
