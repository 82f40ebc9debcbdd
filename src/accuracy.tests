// Sets the ranges and the door's advice beside what really happens, over whole days in a simulated
// registry. Families keep arriving, some have appointments, and some step out or miss a call.
import random
import ./board { Action }
import ./booking { Booking }
import ./day { Day, Event, Setup }
import ./door { Advice }
import ./forecast { Wait }
import ./tests/helpers/days { opening, usual_counters }
import ./tests/helpers/random_days { random_service }
import ./ticket { Kind, Step, Ticket, TicketId }

const closing = opening + 7h

// `minutes` has each step's mean service, and `gap` is the mean time between arrivals.
data Office { counters: List<Step>, minutes: [Int; 3], gap: Duration }

// One keeps up, one falls behind, one is held up at its first step, and one is large.
const offices = [
  Office { counters: usual_counters, minutes: [5, 10, 3], gap: 6m },
  Office { counters: usual_counters, minutes: [5, 10, 3], gap: 4m },
  Office { counters: Step.all, minutes: [8, 5, 2], gap: 7m },
  Office {
    counters: usual_counters + [:documents, :clerk, :clerk],
    minutes: [3, 7, 4],
    gap: 3m + 30s,
  },
]

data Shown { ticket: TicketId, time: Moment, wait: Wait }
data Judged { wait: Wait, waited: Duration }
data Visit { kind: Kind, advice: Advice, finish: Moment? = none }

type Registry {
  office: Office,
  rng: random.Rng,
  day: Day,
  bookings: List<Booking> = [],
  agenda: List<Event> = [],
  shown: List<Shown> = [],
  judged: List<Judged> = [],
  visits: List<Visit> = [],
}

fn work_a_day(office: Office, seed: Int, has_list: Bool) -> Registry {
  day = Day.new(Setup { counters: office.counters, max_overtakes: 2 })
  var registry = Registry { office, rng: random.new(seed), day }
  registry.plan_arrivals(has_list)
  while registry.agenda.find_min_by(due => due.time) is some(first) {
    registry.play(registry.agenda.remove(first))
  }

  registry
}

fn Registry.plan(edit self, time: Moment, action: Action) { @agenda.push(Event { time, action }) }

fn Registry.plan_arrivals(edit self, has_list: Bool) {
  var time = opening
  while time < closing {
    kind: Kind = if @rng.chance(0.25) { :appointment } else { :walk_in }
    if has_list and kind is :appointment { @book(time) } else { @plan(time, :issue(kind)) }
    time += @office.gap * @rng.between(0, 200) / 100
  }
}

// Of 100 bookings, 10 never come, 15 come early and 10 come late.
fn Registry.book(edit self, time: Moment) {
  booking = Booking { reference: @bookings.size, time: time.round_down(5m) }
  @bookings.push(booking)
  minutes_late = match @rng.below(100) {
    0..=9 => return
    10..=24 => @rng.between(-120, -16)
    25..=34 => @rng.between(11, 60)
    else => @rng.between(-15, 10)
  }

  arrival = max(booking.time + 1m * minutes_late, opening)
  @plan(arrival, :check_in(booking))
  if booking.timing(arrival) is :early { @plan(booking.time - 15m, :promote) }
}

fn Registry.play(edit self, due: Event) {
  now = due.time
  if newcomer_kind(due) is some(kind) {
    @visits.push(Visit { kind, advice: door.advice(@day, @bookings, closing, now) })
  }

  before = @day.board.counters
  @day.apply(due.action, now)
  for id, counter in copy @day.board.counters {
    if counter.call is some(call) and counter.call != before[id].call {
      @judge_ranges(call.ticket, now)
      @plan_service(id, counter.step, call.ticket, now)
    }
  }

  for id, wait in forecast.waits(@day, @bookings, now) {
    status = @day.board.tickets[id].status
    if status is :registered and @visits[id].finish is none { @visits[id].finish = now }
    if status is :waiting | :missed(_) {
      @shown.push(Shown { ticket: id, time: now, wait: wait else panic("a number has no range") })
    }
  }
}

fn newcomer_kind(event: Event) -> Kind? {
  match event.action {
    :issue(kind) => kind
    :check_in(booking) => Ticket.for_booking(booking, event.time).kind
    else => none
  }
}

fn Registry.judge_ranges(edit self, called: TicketId, now: Moment) {
  for shown in @shown {
    if shown.ticket == called {
      @judged.push(Judged { wait: shown.wait, waited: now - shown.time })
    }
  }

  @shown.retain(shown => shown.ticket != called)
}

// Of 100 calls, 3 are missed, and 5 are broken off to fetch a paper.
fn Registry.plan_service(edit self, counter: Size, step: Step, ticket: TicketId, now: Moment) {
  length = random_service(edit @rng, 1m * @office.minutes[Int(step)])
  match @rng.below(100) {
    0..=2 => {
      @plan(now + 30s, :miss(ticket))
      @plan(now + 30s + 2m, :recall)
    }
    3..=7 => {
      @plan(now + length / 2, :hold(ticket))
      @plan(now + length / 2 + 1m * @rng.between(10, 45), :come_back(ticket))
    }
    else => @plan(now + length, :finish(counter))
  }
}

fn ten_days(office: Office, has_list: Bool = false) -> List<Registry> {
  List.filled_by(10, seed => work_a_day(office, seed, has_list))
}

fn percent_of<T>(items: [T], matches: fn(T) -> Bool) -> Int {
  items.count(matches) * 100 / items.size
}

fn Judged.is_right(self) -> Bool { 1m * @wait.min_minutes <= @waited <= 1m * @wait.max_minutes }

data RangeScore {
  percent_right: Int,
  percent_called_early: Int,
  percent_badly_overrun: Int,
  // Ranges that said nothing would always be right, so their widths are set beside the waits.
  total_width_seconds: Int,
  total_wait_seconds: Int,
}

fn score_ranges(days: [Registry]) -> RangeScore {
  judged = days.flat_map(registry => registry.judged)
  RangeScore {
    percent_right: percent_of(judged, call => call.is_right()),
    percent_called_early: percent_of(judged, call => call.waited < 1m * call.wait.min_minutes),
    percent_badly_overrun: percent_of(
      judged,
      call => call.waited > 1m * call.wait.max_minutes + 10m,
    ),
    total_width_seconds: 60 * judged.sum(call => call.wait.max_minutes - call.wait.min_minutes),
    total_wait_seconds: judged.sum(call => call.waited.seconds()),
  }
}

fn Visit.is_warned(self) -> Bool {
  match @advice {
    :in_time(_) => false
    :appointments_only(_) => @kind is :walk_in
    :too_late(_) | :unstaffed | :closed => true
  }
}

fn Visit.is_late(self) -> Bool { (@finish else panic("a family never finished")) > closing }

// A family is late if it finishes after closing, and welcomed if it wasn't warned.
data DoorScore {
  percent_of_late_warned: Int,
  percent_of_warned_late: Int,
  percent_of_welcomed_late: Int,
}

fn score_door(days: [Registry]) -> DoorScore {
  visits = days.flat_map(registry => registry.visits)
  late = visits.filter(visit => visit.is_late())
  warned = visits.filter(visit => visit.is_warned())
  welcomed = visits.filter(visit => not visit.is_warned())
  DoorScore {
    percent_of_late_warned: percent_of(late, visit => visit.is_warned()),
    percent_of_warned_late: percent_of(warned, visit => visit.is_late()),
    percent_of_welcomed_late: percent_of(welcomed, visit => visit.is_late()),
  }
}

// The spec gives no figures. These limits are a little looser than the worst office's results.
test "over whole days, most calls come within the range that was shown" {
  set_time_limit(120s)
  ranges = score_ranges(ten_days(each(offices)))
  expect ranges.percent_right >= 60
  expect ranges.percent_called_early < 15
  expect ranges.percent_badly_overrun < 12
  expect ranges.total_width_seconds < ranges.total_wait_seconds
}

test "over whole days, the door warns most of those who finish late, and few others" {
  set_time_limit(120s)
  warnings = score_door(ten_days(each(offices)))
  expect warnings.percent_of_late_warned >= 70
  expect warnings.percent_of_warned_late >= 90
  expect warnings.percent_of_welcomed_late < 7
}

// These limits are set in the same way. The estimates count on bookings that turn out to be late or
// absent, so more calls come early, and in the office that keeps up a range is as wide as its wait.
test "over whole days with bookings, the ranges and the door's warning are mostly right" {
  set_time_limit(120s)
  days = ten_days(each(offices), has_list: true)
  ranges = score_ranges(days)
  expect ranges.percent_right >= 66
  expect ranges.percent_called_early < 19
  expect ranges.percent_badly_overrun < 4
  expect ranges.total_width_seconds < ranges.total_wait_seconds * 110 / 100

  warnings = score_door(days)
  expect warnings.percent_of_late_warned >= 73
  expect warnings.percent_of_warned_late >= 77
  expect warnings.percent_of_welcomed_late < 5
}
