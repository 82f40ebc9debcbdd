// Estimates waits by playing out the rest of the day on a copy of the board, so that they follow
// the same rules as the real calls. It supposes that only the bookings to come arrive, and that
// held places stay held.
import ./attendance
import ./board { Board }
import ./booking { Booking }
import ./day { Day, Event }
import ./service_times { Pace, ServiceTimes }
import ./ticket { Kind, recall_delay }

// The time until a number's next call.
pub data Wait { min_minutes: Int, max_minutes: Int }

// Returns a wait for each ticket, or none if it isn't due to be called.
pub fn waits(day: Day, bookings: [Booking], now: Moment) -> List<Wait?> {
  quick = rehearse(day, bookings, :quick, now)
  slow = rehearse(day, bookings, :slow, now)
  List.filled_by(day.board.tickets.size, id => {
    some(wait_between((try quick.next_calls[id]) - now, (try slow.next_calls[id]) - now))
  })
}

// The slower pace may give the earlier call, as when a recalled number slips into a gap.
fn wait_between(one: Duration, other: Duration) -> Wait {
  min_minutes = min(one, other) / 1m
  Wait { min_minutes, max_minutes: max(max(one, other).round_up(1m) / 1m, min_minutes + 1) }
}

// When a family that came in now would finish, or none if some step has no open counter.
pub fn newcomer_finish(day: Day, bookings: [Booking], kind: Kind, now: Moment) -> Moment? {
  var supposed = copy day
  supposed.apply(:issue(kind), now) catch _ { panic("a number can always be issued") }
  rehearse(supposed, bookings, :usual, now).last_number_finish
}

// However long a family has been at its counter, this share of a service is still expected.
table min_percent_left(pace: Pace) -> Int {
  :quick => 0
  :usual => 25
  :slow  => 50
}

type Rehearsal {
  board: Board,
  service_times: ServiceTimes,
  pace: Pace,
  agenda: List<Event> = [],
  // These two are about the numbers that it starts with, and not the bookings that then arrive.
  next_calls: List<Moment?>,
  last_number_finish: Moment? = none,
}

fn rehearse(day: Day, bookings: [Booking], pace: Pace, now: Moment) -> Rehearsal {
  var rehearsal = Rehearsal {
    board: day.board,
    service_times: day.service_times,
    pace,
    next_calls: List.filled(day.board.tickets.size, none),
  }

  // Of events at the same moment, the one that's planned first is played first.
  rehearsal.plan_bookings(bookings, now)
  rehearsal.plan_work_in_hand(now)
  while rehearsal.agenda.find_min_by(due => due.time) is some(first) {
    rehearsal.play(rehearsal.agenda.remove(first))
  }

  rehearsal
}

fn Rehearsal.plan_bookings(edit self, bookings: [Booking], now: Moment) {
  for ticket in @board.tickets {
    if ticket.is_early() and ticket.check_in is some(check_in) {
      @agenda.push(Event { time: max(check_in.booking.on_time_from(), now), action: :promote })
    }
  }

  for time in attendance.absent(bookings, @board.tickets, now).to_come {
    @agenda.push(Event { time: max(time, now), action: :issue(:appointment) })
  }
}

fn Rehearsal.plan_work_in_hand(edit self, now: Moment) {
  for id, counter in @board.counters {
    call = counter.call else continue
    whole = @service_times.expected(call.step, @pace)
    left = max(whole - max(now - call.since, 0s), whole * min_percent_left(@pace) / 100)
    @agenda.push(Event { time: now + left, action: :finish(id) })
  }

  for ticket in @board.tickets {
    :missed(since) = ticket.status else continue
    time = if ticket.is_due_for_recall(now) { now } else { since + recall_delay }
    @agenda.push(Event { time, action: :recall })
  }
}

fn Rehearsal.play(edit self, due: Event) {
  @board.apply(due.action, due.time) catch _ { panic("only busy counters are due to finish") }
  last_number = @board.tickets[..@next_calls.size].last()
  if @last_number_finish is none and last_number?.status is some(:registered) {
    @last_number_finish = due.time
  }

  for id, counter in @board.counters {
    call = counter.call else continue
    if @agenda.any(other => other.action == :finish(id)) { continue }
    if call.ticket < @next_calls.size and @next_calls[call.ticket] is none {
      @next_calls[call.ticket] = due.time
    }

    time = due.time + @service_times.expected(call.step, @pace)
    @agenda.push(Event { time, action: :finish(id) })
  }
}
