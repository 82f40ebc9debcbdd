// What the door attendant should tell a family that arrives now.
import ./booking { Booking }
import ./day { Day }
import ./forecast

// Each time is when a new walk-in is expected to finish.
pub type Advice =
  | in_time(Moment)
  | appointments_only(Moment)
  | too_late(Moment)
  | unstaffed  // some step has no open counter
  | closed

pub fn advice(day: Day, bookings: [Booking], closing: Moment, now: Moment) -> Advice {
  if now >= closing { return :closed }
  finish = forecast.newcomer_finish(day, bookings, :walk_in, now) else return :unstaffed
  if finish <= closing { return :in_time(finish) }
  if forecast.newcomer_finish(day, bookings, :appointment, now) is some(sooner)
      and sooner <= closing {
    return :appointments_only(finish)
  }

  :too_late(finish)
}
