import random
import ./tests/helpers/days { day_after, opening, walk_in }
import ./tests/helpers/random_days { random_action, random_pause, random_setup }

test "a service that an undo brings back isn't timed" {
  var undone = day_after([walk_in, :hold(0)])
  undone.undo(opening + 15m)
  undone.apply(:finish(0), opening + 16m)
  expect undone.service_times == ServiceTimes.new()
}

test "sending a family back times no service, and forgets none" {
  var day = day_after([walk_in])
  day.apply(:finish(0), opening + 15m)
  recorded = day.service_times
  day.apply(:send_back(0), opening + 20m)
  expect day.service_times == recorded and recorded != ServiceTimes.new()
}

// All that an undo should put back. It may announce a call again.
fn Day.is_like(self, other: Day) -> Bool {
  @board.tickets == other.board.tickets
    and @service_times == other.service_times
    and @board.counters.map(unannounced) == other.board.counters.map(unannounced)
}

fn unannounced(counter: Counter) -> (Step, Bool, Size?, Step?, Moment?) {
  (counter.step, counter.is_open, counter.call?.ticket, counter.call?.step, counter.call?.since)
}

test "undos go back through the boards that there were" (seed: Int) {
  var rng = random.new(seed), now = opening
  var day = Day.new(random_setup(edit rng)), earlier = List<Day>()
  for _ in 0..200 {
    now += random_pause(edit rng)
    if rng.chance(0.2) and earlier.pop() is some(expected) {
      day.undo(now)
      expect day.is_like(expected)
      continue
    }

    before = day
    action = random_action(edit rng, day.board, now)
    day.apply(action, now) catch _ { continue }
    if action is :issue(_) | :check_in(_) | :promote | :recall {
      earlier.clear()
    } else {
      earlier.push(before)
    }
  }
}

test "undoing a whole day leaves every number at the first step" (seed: Int) {
  var rng = random.new(seed), now = opening
  var day = Day.new(random_setup(edit rng))
  for _ in 0..200 {
    now += random_pause(edit rng)
    day.apply(random_action(edit rng, day.board, now), now) catch _ {}
  }

  standings = day.board.tickets.map(ticket => (ticket.kind, ticket.check_in))
  while day.events.find_last_where(event => event.can_be_undone()) is some(at) {
    // The event goes even if its undo is refused, so that the earlier ones are reached.
    day.undo(now) catch _ { day = day.without_event(at) }
  }

  expect day.board.tickets.map(ticket => (ticket.kind, ticket.check_in)) == standings
  expect day.board.counters.all(counter => counter.is_open)
  expect day.board.counters.map(counter => counter.step) == day.setup.counters
  for ticket in day.board.tickets {
    expect ticket.step == :documents and ticket.status is :waiting | :called(_)
  }
}

test "a counter that an action left alone keeps its family when that's undone" (seed: Int) {
  var rng = random.new(seed), now = opening
  var day = Day.new(random_setup(edit rng))

  // The counters just before and just after the latest action that can be undone.
  var before = day.board.counters, after = day.board.counters
  for _ in 0..100 {
    now += random_pause(edit rng)
    counters = day.board.counters
    action = random_action(edit rng, day.board, now)
    day.apply(action, now) catch _ { continue }
    if action is not :issue(_) | :check_in(_) | :promote | :recall {
      (before, after) = (counters, day.board.counters)
    }

    var undone = copy day
    has_called_since = day.board.counters != after
    undone.undo(now) catch _ { expect has_called_since }
    for id, counter in day.board.counters {
      if counter.call is some(call) and before[id] == after[id] {
        expect undone.board.counters[id].call?.ticket == call.ticket
      }
    }
  }
}

test "a service is only ever timed by how long its number was on the tile" (seed: Int) {
  var rng = random.new(seed), now = opening
  var day = Day.new(random_setup(edit rng))

  // For each counter, when its call was shown and whether an undo showed it.
  var shown = List.filled(max_counters, (opening, false))
  for _ in 0..200 {
    now += random_pause(edit rng)
    before = day
    if rng.chance(0.2) {
      day.undo(now) catch _ { continue }
      note_new_calls(edit shown, before, day, (now, true))
      continue
    }

    action = random_action(edit rng, day.board, now)
    day.apply(action, now) catch _ { continue }
    var expected = copy before.service_times
    if action is :finish(id) {
      (since, is_from_undo) = shown[id]
      is_left_out = is_from_undo and day.service_times == expected
      served = before.board.tickets.first_where(ticket => ticket.status == :called(id))
      step = served?.step else panic("a counter that finishes has a family")
      if not is_left_out { expected.add(step, now - since) }
    }

    expect day.service_times == expected
    note_new_calls(edit shown, before, day, (now, false))
  }
}

fn note_new_calls(edit shown: List<(Moment, Bool)>, was: Day, day: Day, note: (Moment, Bool)) {
  for id, counter in day.board.counters {
    if counter.call != was.board.counters[id].call { shown[id] = note }
  }
}
