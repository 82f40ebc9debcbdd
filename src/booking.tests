const noon = Moment.epoch() + 12h

test "on time is from 15 minutes before to 10 after, by the clock's whole minutes" {
  booking = Booking { reference: 7, time: noon }
  expect booking.timing(noon - 15m - 1us) == :early
  expect booking.timing(noon - 15m) == :on_time
  expect booking.timing(noon + 11m - 1us) == :on_time
  expect booking.timing(noon + 11m) == :late
}
