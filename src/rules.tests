// Compares the board with a plain model, which is written from the spec and README.md and calls
// none of the board's code.
import random
import ./tests/helpers/days { usual_counters }
import ./tests/helpers/random_days { random_action, random_setup }
import ./ticket { Step }

data Family {
  has_appointment: Bool,
  reference: Int? = none,
  early_until: Int? = none,
  steps_done: Int = 0,
  counter: Int? = none,
  recall_minute: Int? = none,
  is_held: Bool = false,
  has_left: Bool = false,
  misses: Int = 0,
  overtaken_by: List<Int> = [],
}

type Model { steps: List<Step>, limit: Int, families: List<Family> = [], closed: Set<Int> = Set() }

fn Model.family_at(self, counter: Int) -> Size? {
  @families.find_where(family => family.counter == counter)
}

// Returns false if the action makes no sense.
fn Model.act(edit self, action: Action, minute: Int) -> Bool {
  match action {
    :issue(kind) => @families.push(Family { has_appointment: kind is :appointment })
    :check_in(booking) => @check_in(booking.reference, booking.time.seconds() / 60, minute)
    :promote => for edit family in @families {
      if family.early_until is some(due) and due <= minute {
        family.has_appointment = true
        family.early_until = none
      }
    }
    :finish(counter) => {
      id = @family_at(counter) else return false
      edit family = @families[id]
      family.steps_done += 1
      family.has_left = family.steps_done == 3
      family.counter = none
      family.misses = 0
    }
    :recall => for edit family in @families {
      if family.recall_minute is some(due) and due <= minute { family.recall_minute = none }
    }
    :repeat_call(_) => {}
    :open_or_close(counter) if counter >= @steps.size => return false
    :open_or_close(counter) => if @closed.has(counter) {
      @closed.retain(other => other != counter)
    } else {
      @closed.add(counter)
    }
    :move_counter(counter, step) if counter >= @steps.size or @steps[counter] == step =>
      return false
    :move_counter(counter, step) => @steps[counter] = step
    :send_back(id) => return id < @families.size and @families[id].go_back()
    :miss(id) | :hold(id) | :come_back(id) | :withdraw(id) =>
      return id < @families.size and @families[id].act(action, minute)
  }

  true
}

fn Model.check_in(edit self, reference: Int, booked_minute: Int, minute: Int) {
  for edit family in @families {
    if family.reference == reference {
      family.has_appointment = false
      family.early_until = none
    }
  }

  @families.push(Family {
    has_appointment: -15 <= minute - booked_minute <= 10,
    reference,
    early_until: if minute < booked_minute - 15 { booked_minute - 15 } else { none },
  })
}

fn Family.act(edit self, action: Action, minute: Int) -> Bool {
  if @steps_done == 3 or (@has_left and action is not :come_back(_)) { return false }
  match action {
    :miss(_) if @counter is not none => {
      @misses += 1
      @is_held = @misses == 3
    }
    :hold(_) if not @is_held => @is_held = true
    :come_back(_) if @is_held or @has_left or @recall_minute is not none => {
      @has_left = false
      @is_held = false
      @misses = 0
    }
    :withdraw(_) => @has_left = true
    else => return false
  }

  @counter = none
  @recall_minute = if action is :miss(_) and not @is_held { minute + 2 } else { none }
  true
}

fn Family.go_back(edit self) -> Bool {
  has_gone_home = @has_left and @steps_done < 3
  if @steps_done == 0 or has_gone_home { return false }
  @steps_done -= 1
  @has_left = false
  @counter = none
  @recall_minute = none
  @misses = 0
  true
}

fn Model.call_to(edit self, counter: Int) {
  if @closed.has(counter) or @family_at(counter) is not none { return }
  var line = List<Int>()
  for id, family in @families {
    is_away = family.is_held or family.has_left or family.recall_minute is not none
    if not is_away and family.counter is none and family.steps_done == Int(@steps[counter]) {
      line.push(id)
    }
  }

  if line.is_empty() { return }
  var place = line.find_where(id => @families[id].has_appointment) else 0
  if line[..place].any(id => @families[id].overtaken_by.size == @limit) { place = 0 }
  for id in line[..place] { @families[id].overtaken_by.push(line[place]) }
  @families[line[place]].counter = counter
}

fn compare_for_a_day(edit rng: random.Rng, steps: [Step], limit: Size) {
  var board = Board.new(steps, limit), model = Model { steps, limit }
  for minute in 0..300 {
    now = Moment.epoch() + 1m * minute
    action = random_action(edit rng, board, now)
    var is_accepted = true
    board.apply(action, now) catch _ { is_accepted = false }
    expect is_accepted == model.act(action, minute)
    for id, counter in board.counters {
      model.call_to(id)
      expect counter.call?.ticket == model.family_at(id)
      expect counter.is_open != model.closed.has(id)
      expect counter.step == model.steps[id]
    }

    expect board.tickets.map(ticket => (ticket.kind is :appointment, ticket.is_early()))
      == model.families.map(family => (family.has_appointment, family.early_until is not none))
    expect board.tickets.map(ticket => (Int(ticket.overtaken), ticket.status is :held))
      == model.families.map(
        family => (family.overtaken_by.size, family.is_held and not family.has_left)
      )
  }
}

test "the board agrees with the model through many random days" {
  for seed in 0..200 {
    var rng = random.new(seed)
    compare_for_a_day(edit rng, usual_counters, seed % 4)
  }
}

test "it agrees for every layout of counters that the options allow" {
  var rng = random.new(0)
  for documents in 1..=7 {
    for clerks in 1..=8 - documents {
      for officers in 1..=9 - documents - clerks {
        steps = List.filled(documents, Step.documents)
          + List.filled(clerks, Step.clerk)
          + List.filled(officers, Step.signing)
        for limit in 0..4 { compare_for_a_day(edit rng, steps, limit) }
      }
    }
  }
}

test "it agrees for counters in any order" (seed: Int) {
  var rng = random.new(seed)
  setup = random_setup(edit rng)
  compare_for_a_day(edit rng, setup.counters, setup.max_overtakes)
}
