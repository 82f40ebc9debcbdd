const opening = Moment.from_ms(0)

// Counters 1 and 2 check documents, 3 is the clerk's and 4 is the signing officer's.
fn after(actions: [Action]) -> Board {
  var board = Board.new([:documents, :documents, :clerk, :signing])
  for action in actions { board.apply(action, opening) }
  board
}

fn Board.serving(self) -> List<TicketId?> { @counters.map(counter => counter.call?.ticket) }

test "a family visits the three steps in turn" {
  expect after([:issue]).serving() == [0, none, none, none]
  expect after([:issue, :finish(0)]).serving() == [none, none, 0, none]
  expect after([:issue, :finish(0), :finish(2)]).serving() == [none, none, none, 0]
  expect after([:issue, :finish(0), :finish(2), :finish(3)]).tickets[0].status == :registered
}

test "a freed counter calls the most senior family, and not the first to reach its step" {
  board = after([:issue, :issue, :issue, :finish(0), :finish(0), :finish(1), :finish(2)])
  expect board.serving() == [none, none, 1, 0]
}

test "only a counter that has a family can finish" {
  expect after([:issue, :finish(2)]) fails :nobody_there
  expect after([:issue, :finish(4)]) fails :no_such_counter
}
