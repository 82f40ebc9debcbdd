// The state of the interface, and what the staff can do to it.
import ./board { Action, Board, Refusal }
import ./prompt { Prompt, parse_number }
import ./ticket { CounterId, Kind }

// The answer to the last key.
pub type Notice = quiet | done(Text) | refused(Text)

pub type App {
  pub readonly board: Board,
  pub readonly notice: Notice = :quiet,
  pub readonly prompt: Prompt? = none,
}

pub fn App.new(take board: Board) -> App { App { board } }

pub fn App.issue(edit self, kind: Kind, now: Moment) { _ = @act(:issue(kind), now) }

pub fn App.free_counter(edit self, counter: CounterId, now: Moment) {
  _ = @act(:finish(counter), now)
}

// Does whatever is due by now. Call it every second or so.
pub fn App.tick(edit self, now: Moment) {
  if @board.tickets.any(ticket => ticket.is_due_for_recall(now)) { _ = @act(:recall, now) }
}

pub fn App.ask(edit self, take question: Prompt) {
  @prompt = question
  @notice = :quiet
}

pub fn App.cancel(edit self) {
  @prompt = none
  @notice = :quiet
}

pub fn App.type_digit(edit self, digit: Char) {
  if edit @prompt is some(:number(_, typed)) { typed.push_char(digit) }
}

pub fn App.erase_digit(edit self) {
  if edit @prompt is some(:number(_, typed)) { _ = typed.pop() }
}

// After a refusal the question stays open. If it closed, the digits of a second try would free
// counters.
pub fn App.enter_number(edit self, now: Moment) {
  some(:number(command, typed)) = @prompt else return
  if typed.is_empty() { return }
  parsed = parse_number(typed)
  @prompt = :number(command, "")
  id = parsed else return @refuse(Refusal.no_such_number.message)
  if @act(command.action(id), now) { @prompt = none }
}

pub fn App.open_or_close(edit self, counter: CounterId, now: Moment) {
  if @act(:open_or_close(counter), now) { @prompt = none }
}

fn App.refuse(edit self, reason: Str) { @notice = :refused(reason) }

// Returns false if the board refused.
fn App.act(edit self, action: Action, now: Moment) -> Bool {
  @board.apply(action, now) catch refusal {
    @refuse(refusal.message)
    return false
  }

  @notice = :done(describe(action, @board))
  true
}

// Says what an action did, given the board after it.
fn describe(action: Action, board: Board) -> Text {
  match action {
    :issue(kind) => "Number {board.tickets.size} is issued ({kind.title})."
    :finish(counter) => "Counter {counter + 1} has finished."
    :miss(id) if board.tickets[id].status is :held =>
      "Number {id + 1} keeps missing its call, so its place is held."
    :miss(id) => "Number {id + 1} missed its call, and will be called again."
    :recall => "Missed numbers are back in line."
    :hold(id) => "Number {id + 1}'s place is held."
    :come_back(id) => "Number {id + 1} is back in its place."
    :withdraw(id) => "Number {id + 1} has gone home."
    :open_or_close(counter) if board.counters[counter].is_open => "Counter {counter + 1} is open."
    :open_or_close(counter) => "Counter {counter + 1} will call nobody else."
  }
}
