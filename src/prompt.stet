// The keys that need more from the staff before they act.
import ./board { Action }
import ./ticket { CounterId, Step, TicketId }

pub type Prompt =
  | digits(Wanted, typed: Text)
  | counter_to_switch
  | counter_to_move
  | step_for(CounterId)
  | undo(description: Text)
  | quit
  // A key that did nothing may have been meant for h, so the digits after it mustn't free counters.
  | stray_key

// What the digits before Enter stand for.
pub type Wanted = number(NumberCommand) | reference

pub fn Wanted.question(self) -> Str {
  match self {
    :number(command) => command.question
    :reference => "What's the booking's reference?"
  }
}

// The commands that are followed by a family's number and Enter.
pub table NumberCommand | key: Char | question: Str {
  miss                  | 'm'       | "Which number didn't answer?"
  hold                  | 'h'       | "Hold a place for which number?"
  come_back             | 'r'       | "Which number has returned?"
  withdraw              | 'x'       | "Which number has gone home?"
  send_back             | 'b'       | "Send which number back a step?"
}

pub fn NumberCommand.action(self, id: TicketId) -> Action {
  match self {
    :miss => :miss(id)
    :hold => :hold(id)
    :come_back => :come_back(id)
    :withdraw => :withdraw(id)
    :send_back => :send_back(id)
  }
}

pub table step_key(step: Step) -> Char {
  :documents => 'd'
  :clerk     => 'c'
  :signing   => 's'
}

pub fn parse_step(letter: Char) -> Step? { Step.all.first_where(step => step_key(step) == letter) }

// Returns none if this can't be anybody's number.
pub fn parse_number(typed: Str) -> TicketId? {
  number = try typed.to_int()
  if number >= 1 { TicketId.of(number - 1) } else { none }
}
