// Which of the day's bookings haven't been checked in.
import ./booking { Booking }
import ./ticket { Ticket }

// `to_come` has the booked times, the earliest first.
pub data Absent { to_come: List<Moment>, no_shows: Size }

// A booking only leaves a number for a later one, so one that was ever checked in has a number.
pub fn absent(bookings: [Booking], tickets: [Ticket], now: Moment) -> Absent {
  checked_in = Set.of(tickets.filter_map(ticket => ticket.check_in?.booking.reference))
  unused = bookings.filter(booking => not checked_in.has(booking.reference))
  expected = unused.filter(booking => booking.timing(now) is not :late)
  Absent {
    to_come: expected.map(booking => booking.time).sorted(),
    no_shows: unused.size - expected.size,
  }
}
