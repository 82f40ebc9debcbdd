// Sets the day's bookings beside the numbers that have been issued for them.
import ./booking { Booking, Reference }
import ./ticket { Ticket, TicketId }

// `to_come` has the booked times, the earliest first.
pub data Absent { to_come: List<Moment>, no_shows: Size }

// A booking only leaves a number for a later one, so one that was ever checked in has a number.
pub fn absent(bookings: [Booking], tickets: [Ticket], now: Moment) -> Absent {
  checked_in = Set.of(tickets.filter_map(ticket => ticket.check_in?.booking.reference))
  unused = bookings.filter(booking => not checked_in.has(booking.reference))
  expected = unused.filter(booking => booking.timing(now) is not :late)
  Absent {
    to_come: expected.map(booking => booking.time).sorted(),
    no_shows: unused.size - expected.size,
  }
}

pub type Unavailable = too_long | not_booked | checked_in(TicketId)

// A reference stays used even if a restart has taken it off the list.
pub fn booking_to_check_in(
  bookings: [Booking],
  tickets: [Ticket],
  reference: Reference,
) -> Booking {
  holder =
    tickets.find_where(ticket => ticket.has_booking(reference) and ticket.status is not :withdrawn)

  if holder is some(id) { fail Unavailable.checked_in(id) }
  bookings.first_where(booking => booking.reference == reference) else fail Unavailable.not_booked
}
