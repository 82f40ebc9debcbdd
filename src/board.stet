// The queue and the counters. Every change goes through `Board.apply`, whose claims are the rules.
// There are no ports here, so the caller says what time it is.
import ./booking { Booking }
import ./rules
import ./ticket { CounterId, Kind, Status, Step, Ticket, TicketId }

// The service is timed from `since`. `announced` is later if the call has been repeated.
pub data Call { ticket: TicketId, step: Step, since: Moment, announced: Moment }

// A counter that closes keeps the family that it has, and calls no more. One that's moved keeps its
// family too, so its call may still be for its old step.
pub data Counter { step: Step, is_open: Bool = true, call: Call? = none }

pub type Action =
  | issue(Kind)
  | finish(CounterId)
  | miss(TicketId)
  | recall  // puts the missed numbers that are due back in line
  | hold(TicketId)
  | come_back(TicketId)
  | withdraw(TicketId)
  | open_or_close(CounterId)
  | repeat_call(CounterId)  // makes that counter's call a new one, if it has any
  | send_back(TicketId)     // to the last step that the family finished
  | check_in(Booking)       // issues a number, which takes the booking over from any earlier one
  | promote                 // makes appointments of the early families that are due
  | move_counter(counter: CounterId, step: Step)

pub table Refusal | message: Str {
  no_such_counter | "There's no such counter."
  nobody_there    | "Nobody is at that counter."
  no_such_number  | "That number hasn't been issued."
  visit_is_over   | "That family's visit is over."
  already_held    | "That place is already held."
  not_away        | "That family isn't away."
  not_called      | "That number isn't being called."
  gone_home       | "That family has gone home."
  no_step_done    | "That family hasn't finished any step."
  same_step       | "That counter already has that step."
}

pub type Board {
  pub readonly counters: List<Counter>,
  pub readonly max_overtakes: Size,
  pub readonly tickets: List<Ticket> = [],
}
  // A number is never at two counters at once, and is only called for its next step.
  claim rules.no_number_is_at_two_counters(@counters)
  claim rules.calls_match_tickets(@counters, @tickets)
  claim rules.called_tickets_are_shown(@counters, @tickets)

  // A walk-in is overtaken only the set number of times. `apply` keeps that count honest.
  claim every ticket in @tickets { ticket.overtaken <= @max_overtakes }

  // A booking gives priority to one number at most, and not to one that checked in late.
  claim rules.no_booking_has_two_numbers(@tickets)
  claim rules.no_late_family_has_priority(@tickets)

// Makes a board with a free counter for each of these steps.
pub fn Board.new(counters: [Step], max_overtakes: Size) -> Board {
  claim result.max_overtakes == max_overtakes and result.tickets.is_empty()
  claim result.counters.size == counters.size
  claim every id, counter in result.counters { counter.is_open and counter.step == counters[id] }

  Board { counters: counters.map(step => Counter { step }), max_overtakes }
}

// Does what the staff asked for, and then calls families to the counters that are free.
pub fn Board.apply(edit self, action: Action, now: Moment) {
  // An action is refused just when it makes no sense, and then it changes nothing.
  claim fails == not rules.is_allowed(old self, action)
  claim if fails { self == old self }

  // No number is lost or given out twice, so a family that returns has its old seniority. It only
  // leaves the line by being called or named, and a missed number is back after two minutes.
  claim if succeeds { rules.keeps_numbers(old @tickets, action, @tickets, now) }
  claim if succeeds { rules.moves_only_as_asked(old @tickets, action, @tickets) }
  claim if action is :recall { rules.has_no_overdue_recall(@tickets, now) }

  // Nobody is sent past an unfinished step, and sending one family back costs the others nothing.
  claim if succeeds {
    rules.changes_steps_exactly_as_asked(old self, action, @tickets)
  }

  claim if action is :send_back(id) { rules.leaves_others_alone(old self, id, self) }

  // Only an appointment overtakes, and only a walk-in. Each overtake is counted against a limit
  // that stays the same all day, and until that's reached, appointments do go first.
  claim rules.calls_by_seniority(old @tickets, @tickets)
  claim rules.counts_overtakes(old @tickets, @tickets)
  claim rules.counts_only_overtakes(old @tickets, @tickets)
  claim rules.keeps_limit_and_counter_count(old self, self)
  claim rules.appointments_go_first(old @tickets, @tickets, @max_overtakes)

  // An early family has no priority until its time, and its promotion changes nothing else.
  claim rules.gives_no_early_priority(old @tickets, @tickets, now)
  claim if action is :promote and rules.has_no_call_to_make(old self) {
    rules.changes_only_kinds(old self, self)
  }

  // A counter opens, closes or moves just when it's asked to. It only calls a new family while it's
  // open, and for its own step.
  claim if succeeds {
    rules.opens_and_closes_only_as_asked(old @counters, action, @counters)
  }

  claim if succeeds {
    rules.moves_counters_only_as_asked(old @counters, action, @counters)
  }

  claim rules.closed_counters_call_nobody(old @counters, @counters)
  claim rules.counters_call_for_their_own_steps(old @counters, @counters)

  // A new or repeated call dates from now, so that its counter's key can't finish it straight away.
  claim rules.new_calls_start_at(old @counters, @counters, now)
  claim if action is :repeat_call(id) and @counters.get(id)?.call is some(call) {
    call.announced == now
  }

  // Nobody is left waiting while an open counter for their step is free.
  claim if succeeds { rules.has_no_call_to_make(self) }

  @record(action, now)
  prove every id, ticket in @tickets {
    if ticket.status is :called(_) {
      id < old @tickets.size and (old @tickets)[id].status == ticket.status
    }
  }

  @fill_counters(now)
  proof rules.every_pass_is_counted(old @tickets, @tickets)
}

fn Board.record(edit self, action: Action, now: Moment) {
  match action {
    :issue(kind) => @tickets.push(Ticket { kind })
    :finish(counter) => @finish(counter)
    :miss(id) => @miss(id, now)
    :recall => @recall(now)
    :hold(id) => @hold(id)
    :come_back(id) => @come_back(id)
    :withdraw(id) => @send_away(id, :withdrawn)
    :open_or_close(counter) => @open_or_close(counter)
    :repeat_call(counter) => @repeat_call(counter, now)
    :send_back(id) => @send_back(id)
    :check_in(booking) => @check_in(booking, now)
    :promote => @promote(now)
    :move_counter(counter, step) => @move_counter(counter, step)
  }
}

// It's for the door to refuse a booking that's in use. The board can't, since an undo plays a
// second check-in again without the `withdraw` that allowed it.
fn Board.check_in(edit self, booking: Booking, now: Moment) {
  for edit ticket in @tickets {
    if ticket.has_booking(booking.reference) {
      ticket.kind = :walk_in
      ticket.check_in = none
    }
  }

  @tickets.push(Ticket.for_booking(booking, now))
}

fn Board.promote(edit self, now: Moment) {
  for edit ticket in @tickets {
    if ticket.is_due_for_promotion(now) { ticket.kind = :appointment }
  }
}

fn Board.finish(edit self, counter: CounterId) {
  if counter >= @counters.size { fail Refusal.no_such_counter }
  call = @counters[counter].call else fail Refusal.nobody_there
  @tickets[call.ticket].finish_step()
  @counters[counter].call = none
}

fn Board.open_or_close(edit self, counter: CounterId) {
  if counter >= @counters.size { fail Refusal.no_such_counter }
  @counters[counter].is_open = not @counters[counter].is_open
}

fn Board.move_counter(edit self, counter: CounterId, step: Step) {
  if counter >= @counters.size { fail Refusal.no_such_counter }
  if @counters[counter].step == step { fail Refusal.same_step }
  @counters[counter].step = step
}

fn Board.repeat_call(edit self, counter: CounterId, now: Moment) {
  call = @counters.get(counter)?.call else return
  @counters[counter].call = Call { ..call, announced: now }
}

fn Board.current_ticket(self, id: TicketId) -> Ticket {
  ticket = @tickets.get(id) else fail Refusal.no_such_number
  if ticket.is_over() { fail Refusal.visit_is_over }
  ticket
}

fn Board.miss(edit self, id: TicketId, now: Moment) {
  ticket = @current_ticket(id)
  if ticket.status is not :called(_) { fail Refusal.not_called }
  @send_away(id, ticket.status_after_miss(now))
  @tickets[id].misses += 1
}

fn Board.recall(edit self, now: Moment) {
  for edit ticket in @tickets {
    if ticket.is_due_for_recall(now) { ticket.status = :waiting }
  }
}

fn Board.hold(edit self, id: TicketId) {
  if @current_ticket(id).status is :held { fail Refusal.already_held }
  @send_away(id, :held)
}

// Even a family that went home may come back, so one mistyped number can't cost anyone their place.
fn Board.come_back(edit self, id: TicketId) {
  ticket = @tickets.get(id) else fail Refusal.no_such_number
  if ticket.status is :registered { fail Refusal.visit_is_over }
  if ticket.status is :waiting | :called(_) { fail Refusal.not_away }
  @tickets[id].status = :waiting
  @tickets[id].misses = 0
}

fn Board.send_back(edit self, id: TicketId) {
  ticket = @tickets.get(id) else fail Refusal.no_such_number
  if ticket.status is :withdrawn { fail Refusal.gone_home }
  step = ticket.last_finished_step() else fail Refusal.no_step_done
  if ticket.status is :called(counter) { @counters[counter].call = none }
  status: Status = if ticket.status is :held { :held } else { :waiting }
  @tickets[id] = Ticket { ..ticket, step, status, misses: 0 }
}

// Frees the family's counter, if it's at one, and leaves its step unfinished.
fn Board.send_away(edit self, id: TicketId, status: Status) {
  require status is not :called(_)

  if @current_ticket(id).status is :called(counter) { @counters[counter].call = none }
  @tickets[id].status = status
}

// These claims are the part of `apply`'s that the calls are responsible for.
fn Board.fill_counters(edit self, now: Moment) {
  claim rules.keeps_limit_and_counter_count(old self, self)
  claim rules.only_calls(old @tickets, @tickets)
  claim rules.calls_by_seniority(old @tickets, @tickets)
  claim rules.counts_only_overtakes(old @tickets, @tickets)
  claim rules.appointments_go_first(old @tickets, @tickets, @max_overtakes)
  claim rules.changes_only_calls(old @counters, @counters)
  claim rules.closed_counters_call_nobody(old @counters, @counters)
  claim rules.counters_call_for_their_own_steps(old @counters, @counters)
  claim rules.new_calls_start_at(old @counters, @counters, now)
  claim rules.has_no_call_to_make(self)
  claim if rules.has_no_call_to_make(old self) { self == old self }

  for counter in 0..@counters.size {
    invariant rules.keeps_limit_and_counter_count(old self, self)
    invariant rules.only_calls(old @tickets, @tickets)
    invariant rules.calls_by_seniority(old @tickets, @tickets)
    invariant rules.new_calls_are_below(old @tickets, @tickets, counter)
    invariant rules.counts_only_overtakes(old @tickets, @tickets)
    invariant rules.appointments_go_first(old @tickets, @tickets, @max_overtakes)
    invariant rules.changes_only_calls(old @counters, @counters)
    invariant rules.closed_counters_call_nobody(old @counters, @counters)
    invariant rules.counters_call_for_their_own_steps(old @counters, @counters)
    invariant rules.new_calls_start_at(old @counters, @counters, now)
    invariant every done in 0..counter { rules.keeps_nobody_waiting(@counters[done], @tickets) }
    invariant if rules.has_no_call_to_make(old self) { self == old self }

    spec before = self
    @fill_counter(counter, now)
    prove rules.counts_only_overtakes(old @tickets, @tickets) by {
      if before.counters[counter].call is none and @counters[counter].call is some(call) {
        rules.one_call_keeps_counts(old @tickets, before.tickets, @tickets, call.ticket, counter)
      }
    }
  }
}

fn Board.fill_counter(edit self, counter: CounterId, now: Moment) {
  require counter < @counters.size

  if not @counters[counter].is_open or @counters[counter].call is not none { return }
  step = @counters[counter].step
  next = @next_for(step) else return
  for edit senior in @tickets[..next] {
    if senior.is_waiting_for(step) { senior.overtaken += 1 }
  }

  @tickets[next].status = :called(counter)
  @counters[counter].call = Call { ticket: next, step, since: now, announced: now }
}

// The first appointment goes next, unless that would overtake some walk-in once too often. Then the
// most senior family does.
fn Board.next_for(self, step: Step) -> TicketId? {
  first = try @tickets.find_where(ticket => ticket.is_waiting_for(step))
  appointment = @tickets.find_where(
    ticket => ticket.is_waiting_for(step) and ticket.kind is :appointment
  ) else return first
  is_blocked = @tickets[..appointment].any(
    senior => senior.is_waiting_for(step) and senior.overtaken >= @max_overtakes
  )
  if is_blocked { first } else { appointment }
}
