// The state of the interface, and what the staff can do to it.
import ./board { Action, Board }
import ./ticket { CounterId, Kind }

// The answer to the last key.
pub type Notice = quiet | done(Text) | refused(Text)

pub type App { pub readonly board: Board, pub readonly notice: Notice = :quiet }

pub fn App.new(take board: Board) -> App { App { board } }

pub fn App.issue(edit self, kind: Kind, now: Moment) { _ = @act(:issue(kind), now) }

pub fn App.free_counter(edit self, counter: CounterId, now: Moment) {
  _ = @act(:finish(counter), now)
}

// Returns false if the board refused.
fn App.act(edit self, action: Action, now: Moment) -> Bool {
  @board.apply(action, now) catch refusal {
    @notice = :refused(refusal.message)
    return false
  }

  @notice = :done(describe(action, @board))
  true
}

// Says what an action did, given the board after it.
fn describe(action: Action, board: Board) -> Text {
  match action {
    :issue(kind) => "Number {board.tickets.size} is issued ({kind.title})."
    :finish(counter) => "Counter {counter + 1} has finished."
  }
}
