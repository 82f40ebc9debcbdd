// The state of the interface, and what the staff can do to it.
import zone { Zone }
import ./attendance { Unavailable }
import ./board { Action, Refusal }
import ./booking { Booking, parse_reference }
import ./day { Day, Event }
import ./door { Advice }
import ./forecast { Wait }
import ./key_guard { KeyGuard }
import ./notice { Notice }
import ./prompt { Prompt, Wanted, parse_number }
import ./rules
import ./ticket { CounterId, Kind, Step }

pub type App {
  pub readonly day: Day,
  // This day's part of the list, or none if there's no list.
  pub readonly bookings: List<Booking>?,
  pub readonly zone: Zone,
  pub readonly closing: Moment,
  pub readonly waits: List<Wait?>,
  pub readonly advice: Advice,
  pub readonly notice: Notice = :quiet,
  pub readonly prompt: Prompt? = none,
  // Goes up with each change to the day.
  pub readonly revision: Size = 0,
  pub key_guard: KeyGuard,
}
  // A change that left the revision alone would never be saved.
  claim every method {
    @revision > old @revision or (@revision == old @revision and @day == old @day)
  }

pub fn App.new(
  take day: Day,
  take bookings: List<Booking>?,
  take zone: Zone,
  closing: Moment,
  now: Moment,
) -> App {
  claim rules.has_no_overdue_promotion(result.day.board.tickets, now)
  claim result.day.board.counters == (old day).board.counters

  var app = App {
    waits: forecast.waits(day, bookings else [], now),
    advice: door.advice(day, bookings else [], closing, now),
    key_guard: KeyGuard.new(day.board.counters),
    day,
    bookings,
    zone,
    closing,
  }

  app.promote_early_families(now)
  app
}

pub fn App.issue(edit self, kind: Kind, now: Moment) { _ = @act(:issue(kind), now) }

pub fn App.free_counter(edit self, counter: CounterId, now: Moment) {
  if not @key_guard.admit(counter, @day.board.counters.get(counter)?.call, now) {
    return @refuse(
      "Too quick. If counter {counter + 1} has finished, wait a moment and press again."
    )
  }

  _ = @act(:finish(counter), now)
}

// Does whatever is due by now. Call it every second or so.
pub fn App.tick(edit self, now: Moment) {
  claim rules.has_no_overdue_recall(@day.board.tickets, now)
  claim rules.has_no_overdue_promotion(@day.board.tickets, now)
  claim rules.advances_nobody(old @day.board.tickets, @day.board.tickets)
  claim rules.new_calls_start_at(old @day.board.counters, @day.board.counters, now)
  claim rules.changes_only_calls(old @day.board.counters, @day.board.counters)

  @promote_early_families(now)
  if @day.board.tickets.any(ticket => ticket.is_due_for_recall(now)) { _ = @act(:recall, now) }
  @look_ahead(now)
}

// This leaves the notice alone, since the attendant may still be reading a new number from it.
fn App.promote_early_families(edit self, now: Moment) {
  claim rules.has_no_overdue_promotion(@day.board.tickets, now)
  claim rules.changes_only_kinds(old @day.board, @day.board)

  if not @day.board.tickets.any(ticket => ticket.is_due_for_promotion(now)) { return }
  @day.apply(:promote, now) catch _ { panic("early families can always be promoted") }
  @after_change(none, now)
}

fn App.look_ahead(edit self, now: Moment) {
  @waits = forecast.waits(@day, @bookings else [], now)
  @advice = door.advice(@day, @bookings else [], @closing, now)
}

pub fn App.ask(edit self, take question: Prompt) {
  @prompt = question
  @notice = :quiet
}

pub fn App.cancel(edit self) {
  @prompt = none
  @notice = :quiet
}

pub fn App.type_digit(edit self, digit: Int) {
  if edit @prompt is some(:digits(_, typed)) { typed.add_int(digit) }
}

pub fn App.erase_digit(edit self) {
  if edit @prompt is some(:digits(_, typed)) { _ = typed.pop() }
}

// After a refusal the question stays open. If it closed, the digits of a second try would free
// counters.
pub fn App.enter_digits(edit self, now: Moment) {
  claim rules.demotes_only_the_withdrawn(old @day.board.tickets, @day.board.tickets)
  claim rules.advances_nobody(old @day.board.tickets, @day.board.tickets)
  claim rules.new_calls_start_at(old @day.board.counters, @day.board.counters, now)

  some(:digits(wanted, typed)) = copy @prompt else return
  if typed.is_empty() { return }
  @prompt = :digits(wanted, "")
  action = @action_for(wanted, typed) catch e {
    return match e {
      Refusal(refusal) => @refuse(refusal.message)
      Unavailable(reason) => @refuse(notice.explain(reason))
    }
  }

  if @act(action, now) { @prompt = none }
}

fn App.action_for(self, wanted: Wanted, typed: Str) -> Action {
  match wanted {
    :number(command) => command.action(parse_number(typed) else fail Refusal.no_such_number)
    :reference => {
      reference = parse_reference(typed) else fail Unavailable.too_long
      bookings = @bookings else panic("only a board with a list asks for a reference")
      :check_in(attendance.booking_to_check_in(bookings, @day.board.tickets, reference))
    }
  }
}

pub fn App.open_or_close(edit self, counter: CounterId, now: Moment) {
  if @act(:open_or_close(counter), now) { @prompt = none }
}

pub fn App.choose_counter_to_move(edit self, number: Int) {
  if not (1 <= number <= @day.board.counters.size) {
    return @refuse(Refusal.no_such_counter.message)
  }

  @ask(:step_for(number - 1))
}

pub fn App.move_counter(edit self, counter: CounterId, step: Step, now: Moment) {
  if @act(:move_counter(counter, step), now) { @prompt = none }
}

pub fn App.ask_to_undo(edit self) {
  event = @day.event_to_undo() else {
    @ask(:stray_key)
    return @refuse("There's nothing to undo. To cancel a number, press x.")
  }

  @ask(:undo("{@clock(event.time)} {notice.describe(event, @day.board, @zone)}"))
}

pub fn App.undo(edit self, now: Moment) {
  @prompt = none
  @day.undo(now) catch e {
    return @refuse("It's too late to undo that. Counter {e.counter + 1} would lose its family.")
  }

  @after_change("That's undone. Check which number each counter has.", now)
}

pub fn App.clock(self, time: Moment) -> Text { notice.clock(@zone, time) }

pub fn App.warn(edit self, warning: Str) { @notice = :warning(warning) }

fn App.refuse(edit self, reason: Str) { @notice = :refused(reason) }

// Returns false if the board refused.
fn App.act(edit self, action: Action, now: Moment) -> Bool {
  claim rules.has_no_overdue_promotion(@day.board.tickets, now)
  claim rules.appointments_go_first(
    old @day.board.tickets,
    @day.board.tickets,
    @day.board.max_overtakes,
  )
  claim rules.new_calls_start_at(old @day.board.counters, @day.board.counters, now)
  claim rules.advances_at_most_the_finished(old @day.board, action, @day.board.tickets)
  claim if action is :recall { rules.has_no_overdue_recall(@day.board.tickets, now) }
  claim rules.takes_a_booking_in_use(old @day.board.tickets, action)
    or rules.demotes_only_the_withdrawn(old @day.board.tickets, @day.board.tickets)
  claim every id: Int {
    rules.step_of(@day.board, id) == rules.step_of(old @day.board, id)
      or rules.is_move_of(action, id)
  }

  @promote_early_families(now)  // A key may come between a family's moment and the next tick.
  @day.apply(action, now) catch refusal {
    @refuse(refusal.message)
    return false
  }

  @after_change(notice.describe(Event { time: now, action }, @day.board, @zone), now)
  true
}

// Every change to the day ends here. `news` is none for a promotion, which the estimates have
// foreseen, so they needn't be worked out again.
fn App.after_change(edit self, news: Str?, now: Moment) {
  @revision += 1
  if news is some(text) {
    @notice = :done(text)
    @look_ahead(now)
  }
}
