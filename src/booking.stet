// A booked appointment, and when a family is in time for it.

const max_earliness = 15m
const max_lateness = 10m
const max_reference_digits = 6

pub type Reference = Int where 0 <= it <= 999_999

// `time` is the start of a minute on the local clock.
pub data Booking { reference: Reference, time: Moment }

pub table Timing | title: Str {
  early          | "early"
  on_time        | "on time"
  late           | "late"
}

// This goes by the clock's whole minutes, so all of the last minute is on time.
pub fn Booking.timing(self, arrival: Moment) -> Timing {
  if @time - arrival > max_earliness { return :early }
  if arrival - @time < max_lateness + 1m { :on_time } else { :late }
}

// The first moment that isn't early.
pub fn Booking.on_time_from(self) -> Moment { @time - max_earliness }

pub fn parse_reference(digits: [u8]) -> Reference? {
  if digits.size <= max_reference_digits { Reference.of(try digits.parse_digits(10)) } else { none }
}
