import random
import ./day { Setup }
import ./tests/helpers/days { day_after, opening, usual_counters, walk_in }
import ./tests/helpers/random_days { random_service }

// Until one has been timed, a document check is expected to take 2 to 6 minutes.
fn ranges(day: Day, now: Moment = opening, bookings: [Booking] = []) -> List<(Int, Int)?> {
  waits(day, bookings, now).map(wait => wait.map(range => (range.min_minutes, range.max_minutes)))
}

test "each number waits for those ahead of it, appointments included" {
  expect ranges(day_after([walk_in, walk_in, walk_in]))[1..] == [(2, 6), (4, 12)]
  expect ranges(day_after([walk_in, walk_in, :issue(:appointment)]))[1..] == [(4, 12), (2, 6)]
}

test "a wait shrinks as time passes, but not to nothing" {
  day = day_after([walk_in, walk_in])
  expect ranges(day, opening + 1m)[1] == (1, 5)
  expect ranges(day, opening + 1h)[1] == (0, 3)
  expect ranges(day, opening - 1h)[1] == (2, 6)
}

test "a slow service lengthens the waits, but a call that ends in a hold doesn't" {
  var served = day_after([walk_in, walk_in, walk_in]), held = copy served
  served.apply(:finish(0), opening + 15m)
  held.apply(:hold(0), opening + 15m)
  expect ranges(served, opening + 15m)[2] == (2, 15)
  expect ranges(held, opening + 15m)[2] == (2, 6)
}

test "a missed number's wait allows for its recall" {
  expect ranges(day_after([walk_in, :miss(0)])) == [(2, 3)]
}

test "there's no range for a held place, or at a step whose counters are closed" {
  expect ranges(day_after([walk_in, :hold(0)])) == [none]
  expect ranges(day_after([:open_or_close(0), walk_in])) == [none]
}

test "in a busy room, most calls come within the range that was shown" {
  var hits = 0, total = 0, widths = 0s, waited = 0s
  for seed in 0..10 {
    var rng = random.new(seed), now = opening
    var day = Day.new(Setup { counters: usual_counters, max_overtakes: 2 })
    var ends = Map<Size, Moment>(), promises = List<(Size, Moment, Wait)>()
    for _ in 0..30 { day.apply(walk_in, now) }
    loop {
      for id, counter in day.board.counters {
        call = counter.call else continue
        if ends.has(id) { continue }
        ends[id] = now + random_service(edit rng, [5m, 10m, 3m][Int(counter.step)])
        for (_, shown_at, wait) in promises.filter(promise => promise.0 == call.ticket) {
          total += 1
          widths += 1m * (wait.max_minutes - wait.min_minutes)
          waited += now - shown_at
          if 1m * wait.min_minutes <= now - shown_at <= 1m * wait.max_minutes { hits += 1 }
        }

        promises.retain(promise => promise.0 != call.ticket)
      }

      for id, wait in waits(day, [], now) {
        if day.board.tickets[id].status is not :waiting { continue }
        promises.push((id, now, wait else panic("a waiting number has no range")))
      }

      first = ends.entry_list().min_by(entry => entry.value) else break
      now = first.value
      _ = ends.swap_remove(first.key)
      day.apply(:finish(first.key), now)
    }
  }

  expect hits * 100 >= total * 80
  expect widths < waited  // Ranges that said nothing would always be right.
}

test "an hour's wait for a closed counter isn't a service, if an undo opens it" {
  var day = day_after([:open_or_close(0), walk_in, walk_in, walk_in])
  day.undo(opening + 1h)
  day.apply(:finish(0), opening + 64m)
  expect ranges(day, opening + 64m)[2] == (2, 6)
}

test "an early family is foreseen to become an appointment" {
  // Counter 1 is next free after 2 minutes at the quick pace, and after 6 at the slow one.
  (booked_in, expected) =
    each((17m, [(4, 12), (2, 6)]), (18m, [(2, 12), (4, 6)]), (22m, [(2, 6), (4, 12)]))

  booking = Booking { reference: 7, time: opening + booked_in }
  day = day_after([walk_in, walk_in, :check_in(booking)])
  expect ranges(day)[1..] == [expected[0], expected[1]]
  expect ranges(day, opening, [booking]) == ranges(day)
}

test "a booking whose time has passed arrives now, before a counter that's due to finish" {
  booking = Booking { reference: 7, time: opening + 55m }
  expect ranges(day_after([walk_in, walk_in]), opening + 1h, [booking])[1] == (2, 9)
}

test "a busy counter that's moved is expected to be free when its family's own step ends" {
  // Number 2 waits for a clerk, and number 4 for documents. Documents have taken 0, 0, 2 and 6
  // minutes.
  var day = day_after(List.filled(4, walk_in) + [:finish(0), :finish(0)])
  day.apply(:move_counter(0, :clerk), opening)
  expect ranges(day)[1] == (0, 4) and ranges(day)[3] is none
}
