// Random offices and actions, for the tests that play whole days.
import random
import /src/board { Action, Board }
import /src/booking { Booking }
import /src/day { Setup }
import /src/ticket { Step }

// The counters are in any order, and a step may have none, as in a file that's been edited.
pub fn random_setup(edit rng: random.Rng) -> Setup {
  counters = List.filled_by(rng.between(1, 9), _ => Step.all[rng.below(3)])
  Setup { counters, max_overtakes: rng.below(4) }
}

// Some of these name a counter or a number that doesn't exist.
pub fn random_action(edit rng: random.Rng, board: Board, now: Moment) -> Action {
  counter = rng.below(board.counters.size + 1)
  id = rng.below(board.tickets.size + 1)
  match rng.below(25) {
    0..=1 => :issue(:walk_in)
    2 => :issue(:appointment)
    3..=8 => :finish(counter)
    9..=12 => :miss(id)
    13..=14 => :recall
    15 => :hold(id)
    16..=17 => :come_back(id)
    18 => :withdraw(id)
    19 => :send_back(id)
    20..=21 => :check_in(random_booking(edit rng, now))
    22 => :promote
    23 => :move_counter(counter, Step.all[rng.below(3)])
    else => :open_or_close(counter)
  }
}

// There are few references, so that they're often checked in again.
fn random_booking(edit rng: random.Rng, now: Moment) -> Booking {
  Booking { reference: rng.below(8), time: now.round_down(1m) + 1m * rng.between(-20, 40) }
}

// Mostly a short while, but it can be nothing, and now and then the clock is set back.
pub fn random_pause(edit rng: random.Rng) -> Duration {
  match rng.below(20) {
    0 => -1h
    1..=3 => 0s
    else => 1us * rng.below(120_000_000)
  }
}

// Most services are near the step's mean, and a few take much longer.
pub fn random_service(edit rng: random.Rng, mean: Duration) -> Duration {
  percent = if rng.chance(0.1) { rng.between(130, 250) } else { rng.between(50, 130) }
  mean * percent / 100
}
