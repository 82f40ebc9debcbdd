// Sets the ranges and the door's advice beside what really happens, over whole days in a simulated
// registry. Families keep arriving, some have appointments, and some step out or miss a call.
import random
import ./board { Action }
import ./day { Day, Event, Setup }
import ./door { Advice }
import ./forecast { Wait }
import ./ticket { Kind, Step, TicketId }

const opening = Moment.epoch() + 9h
const closing = opening + 7h

// `minutes` has each step's mean service, and `gap` is the mean time between arrivals.
data Office { counters: List<Step>, minutes: [Int; 3], gap: Duration }

const usual_counters: List<Step> = [:documents, :documents, :clerk, :clerk, :signing]

// One keeps up, one falls behind, one is held up at its first step, and one is large.
const offices = [
  Office { counters: usual_counters, minutes: [5, 10, 3], gap: 6m },
  Office { counters: usual_counters, minutes: [5, 10, 3], gap: 4m },
  Office { counters: Step.all, minutes: [8, 5, 2], gap: 7m },
  Office {
    counters: usual_counters + [:documents, :clerk, :clerk],
    minutes: [3, 7, 4],
    gap: 3m + 30s,
  },
]

data Shown { ticket: TicketId, time: Moment, wait: Wait }
data Judged { wait: Wait, waited: Duration }
data Visit { kind: Kind, advice: Advice, finish: Moment? = none }

type Registry {
  office: Office,
  rng: random.Rng,
  day: Day,
  agenda: List<Event> = [],
  shown: List<Shown> = [],
  judged: List<Judged> = [],
  visits: List<Visit> = [],
}

fn work_a_day(office: Office, seed: Int) -> Registry {
  day = Day.new(Setup { counters: office.counters, max_overtakes: 2 })
  var registry = Registry { office, rng: random.new(seed), day }
  registry.plan_arrivals()
  while registry.agenda.find_min_by(due => due.time) is some(first) {
    registry.play(registry.agenda.remove(first))
  }

  registry
}

fn Registry.plan(edit self, time: Moment, action: Action) { @agenda.push(Event { time, action }) }

fn Registry.plan_arrivals(edit self) {
  var time = opening
  while time < closing {
    @plan(time, :issue(if @rng.chance(0.25) { :appointment } else { :walk_in }))
    time += @office.gap * @rng.between(0, 200) / 100
  }
}

fn Registry.play(edit self, due: Event) {
  now = due.time
  if due.action is :issue(kind) {
    @visits.push(Visit { kind, advice: door.advice(@day, [], closing, now) })
  }

  before = @day.board.counters
  @day.apply(due.action, now)
  for id, counter in copy @day.board.counters {
    if counter.call is some(call) and counter.call != before[id].call {
      @judge_ranges(call.ticket, now)
      @plan_service(id, counter.step, call.ticket, now)
    }
  }

  for id, wait in forecast.waits(@day, [], now) {
    status = @day.board.tickets[id].status
    if status is :registered and @visits[id].finish is none { @visits[id].finish = now }
    if status is :waiting | :missed(_) {
      @shown.push(Shown { ticket: id, time: now, wait: wait else panic("a number has no range") })
    }
  }
}

fn Registry.judge_ranges(edit self, called: TicketId, now: Moment) {
  for shown in @shown {
    if shown.ticket == called {
      @judged.push(Judged { wait: shown.wait, waited: now - shown.time })
    }
  }

  @shown.retain(shown => shown.ticket != called)
}

// Most services are near the step's mean, and a few take much longer.
fn Registry.plan_service(edit self, counter: Size, step: Step, ticket: TicketId, now: Moment) {
  percent = if @rng.chance(0.1) { @rng.between(130, 250) } else { @rng.between(50, 130) }
  length = 1m * @office.minutes[Int(step)] * percent / 100
  match @rng.below(100) {
    0..=2 => {
      @plan(now + 30s, :miss(ticket))
      @plan(now + 30s + 2m, :recall)
    }
    3..=7 => {
      @plan(now + length / 2, :hold(ticket))
      @plan(now + length / 2 + 1m * @rng.between(10, 45), :come_back(ticket))
    }
    else => @plan(now + length, :finish(counter))
  }
}

fn ten_days(office: Office) -> List<Registry> {
  List.filled_by(10, seed => work_a_day(office, seed))
}

fn percent_of<T>(items: [T], matches: fn(T) -> Bool) -> Int {
  items.count(matches) * 100 / items.size
}

// The spec gives no figures. These limits are a little looser than the worst office's results.
test "over whole days, most calls come within the range that was shown" {
  set_time_limit(120s)
  judged = ten_days(each(offices)).flat_map(registry => registry.judged)
  expect percent_of(
    judged,
    call => 1m * call.wait.min_minutes <= call.waited <= 1m * call.wait.max_minutes,
  ) >= 60
  expect percent_of(judged, call => call.waited < 1m * call.wait.min_minutes) < 15
  expect percent_of(judged, call => call.waited > 1m * call.wait.max_minutes + 10m) < 12

  // Ranges that said nothing would always be right.
  expect 60 * judged.sum(call => call.wait.max_minutes - call.wait.min_minutes)
    < judged.sum(call => call.waited.seconds())
}

fn Visit.is_warned(self) -> Bool {
  match @advice {
    :in_time(_) => false
    :appointments_only(_) => @kind is :walk_in
    :too_late(_) | :unstaffed | :closed => true
  }
}

fn Visit.is_late(self) -> Bool { (@finish else panic("a family never finished")) > closing }

test "over whole days, the door warns most of those who finish late, and few others" {
  set_time_limit(120s)
  visits = ten_days(each(offices)).flat_map(registry => registry.visits)
  late = visits.filter(visit => visit.is_late())
  warned = visits.filter(visit => visit.is_warned())
  welcomed = visits.filter(visit => not visit.is_warned())
  expect percent_of(late, visit => visit.is_warned()) >= 70
  expect percent_of(warned, visit => visit.is_late()) >= 90
  expect percent_of(welcomed, visit => visit.is_late()) < 7
}
