const opening = Moment.from_ms(0)
const walk_in = Action.issue(:walk_in)
const appointment = Action.issue(:appointment)

// Counters 1 and 2 check documents, 3 is the clerk's and 4 is the signing officer's.
fn after(actions: [Action]) -> Board {
  var board = Board.new([:documents, :documents, :clerk, :signing], max_overtakes: 2)
  for action in actions { board.apply(action, opening) }
  board
}

fn Board.serving(self) -> List<TicketId?> { @counters.map(counter => counter.call?.ticket) }

test "a family visits the three steps in turn" {
  expect after([walk_in]).serving() == [0, none, none, none]
  expect after([walk_in, :finish(0)]).serving() == [none, none, 0, none]
  expect after([walk_in, :finish(0), :finish(2)]).serving() == [none, none, none, 0]
  expect after([walk_in, :finish(0), :finish(2), :finish(3)]).tickets[0].status == :registered
}

test "a freed counter calls the most senior family, and not the first to reach its step" {
  board = after([walk_in, walk_in, walk_in, :finish(0), :finish(0), :finish(1), :finish(2)])
  expect board.serving() == [none, none, 1, 0]
}

test "only a counter that has a family can finish" {
  expect after([walk_in, :finish(2)]) fails :nobody_there
  expect after([walk_in, :finish(4)]) fails :no_such_counter
}

// Issues these numbers, and returns the order in which a single counter calls them.
fn call_order(arrivals: [Action], max_overtakes: Size) -> List<TicketId> {
  var board = Board.new([:documents], max_overtakes), order = List<TicketId>()
  for arrival in arrivals { board.apply(arrival, opening) }
  while board.counters[0].call is some(call) {
    order.push(call.ticket)
    board.apply(:finish(0), opening)
  }

  order
}

test "appointments overtake a walk-in only the set number of times" {
  arrivals = [walk_in, walk_in, appointment, appointment, appointment]
  expect call_order(arrivals, 0) == [0, 1, 2, 3, 4]
  expect call_order(arrivals, 2) == [0, 2, 3, 1, 4]
  expect call_order(arrivals, 3) == [0, 2, 3, 4, 1]
}

test "an appointment that came earlier isn't overtaking" {
  expect call_order([walk_in, walk_in, appointment, walk_in, appointment], 1) == [0, 2, 1, 4, 3]
}

test "overtakes at one step count against the limit at the next" {
  var board = Board.new([:documents, :clerk], max_overtakes: 1)
  for arrival in [walk_in, walk_in, appointment] { board.apply(arrival, opening) }
  for counter in [0, 0, 0, 1] { board.apply(:finish(counter), opening) }
  expect board.serving() == [none, 1] and board.tickets[1].overtaken == 1
}

test "a family that fetches a paper comes back to the same step, ahead of later numbers" {
  expect after([walk_in, walk_in, walk_in, walk_in, :hold(0)]).serving() == [2, 1, none, none]
  board = after([walk_in, walk_in, walk_in, walk_in, :hold(0), :come_back(0), :finish(1)])
  expect board.serving() == [2, 0, 1, none]
}

test "a family isn't called or overtaken while it's away" {
  board = after([walk_in, walk_in, walk_in, :hold(2), appointment, :finish(0), :finish(1)])
  expect board.serving() == [3, none, 0, none] and board.tickets[2].overtaken == 0
}

test "stepping out doesn't give appointments a fresh allowance" {
  arrivals = List.filled(3, walk_in) + List.filled(3, appointment)
  board = after(arrivals + [:finish(0), :finish(0), :hold(2), :come_back(2), :finish(0)])
  expect board.serving()[0] == 2
}

test "a family that has gone home frees its counter, and keeps its seniority if it comes back" {
  expect after([walk_in, :withdraw(0)]).serving() == [none, none, none, none]
  expect after([walk_in, :withdraw(0), :hold(0)]) fails :visit_is_over
  board = after(List.filled(4, walk_in) + [:withdraw(2), :come_back(2), :finish(0)])
  expect board.serving()[0] == 2
}

test "a hold or a return that makes no sense is refused" {
  expect after([walk_in, :hold(1)]) fails :no_such_number
  expect after([walk_in, :hold(0), :hold(0)]) fails :already_held
  expect after([walk_in, :come_back(0)]) fails :not_away
  expect after([walk_in, :finish(0), :finish(2), :finish(3), :come_back(0)]) fails :visit_is_over
}

test "a missed number sits out for two minutes, and is then called in its old place" {
  var board = after(List.filled(5, walk_in) + [:miss(0)])
  board.apply(:recall, opening + 119s)
  board.apply(:finish(0), opening + 119s)
  expect board.serving() == [3, 1, 2, none]
  board.apply(:recall, opening + 2m)
  board.apply(:finish(1), opening + 2m)
  expect board.serving() == [3, 0, 2, none]
}

test "after two recalls in a row, a number's place is held until it returns" {
  var board = after([walk_in])
  for round in 0..3 {
    board.apply(:miss(0), opening + 2m * round)
    board.apply(:recall, opening + 2m * (round + 1))
  }

  expect board.tickets[0].status == :held
  board.apply(:come_back(0), opening + 1h)
  board.apply(:miss(0), opening + 1h)
  expect board.tickets[0].status is :missed(_)
}

test "setting the clock back doesn't strand a missed number" {
  var board = after([walk_in, :miss(0)])
  board.apply(:recall, opening - 1h)
  expect board.serving()[0] == 0
}

test "a number that isn't being called can't be missed" {
  expect after([walk_in, walk_in, walk_in, :miss(2)]) fails :not_called
}

test "a counter that closes finishes its family, and calls the next only when it reopens" {
  var board = after([walk_in, walk_in, walk_in, :open_or_close(0)])
  expect board.serving() == [0, 1, none, none]
  board.apply(:finish(0), opening)
  expect board.serving() == [none, 1, 0, none]
  board.apply(:open_or_close(0), opening)
  expect board.serving() == [2, 1, 0, none]
}

test "a family that's sent back has its missed calls forgotten" {
  var board = after([walk_in, :finish(0), :miss(0)])
  for action in [Action.recall, :miss(0), :send_back(0)] { board.apply(action, opening + 2m) }
  for round in 1..=2 {
    board.apply(:miss(0), opening + 2m * round)
    expect board.tickets[0].status is :missed(_)
    board.apply(:recall, opening + 2m * (round + 1))
  }
}

fn check_in(reference: Size, booked_in: Duration) -> Action {
  :check_in(Booking { reference, time: opening + booked_in })
}

fn Board.kinds(self) -> List<Kind> { @tickets.map(ticket => ticket.kind) }

test "only a family that checks in on time is an appointment" {
  board = after([check_in(1, 16m), check_in(2, 15m), check_in(3, -10m), check_in(4, -11m)])
  expect board.kinds() == [:walk_in, :appointment, :appointment, :walk_in]
}

test "a booking that's checked in again leaves its old number a walk-in" {
  board = after([check_in(7, 0s), check_in(8, 0s), :withdraw(0), check_in(7, 0s), :come_back(0)])
  expect board.kinds() == [:walk_in, :appointment, :appointment]
}

test "an early family becomes an appointment wherever it is, and nothing else changes" {
  // Number 3 is early, and has been overtaken once.
  arrivals: List<Action> = [walk_in, walk_in, check_in(7, 30m), appointment, :finish(0)]
  move: Action = each(:recall, :finish(1), :hold(2), :withdraw(2))
  var board = after(arrivals + [move]), expected = copy board.tickets
  counters = board.counters
  board.apply(:promote, opening + 15m - 1us)
  expect board.tickets == expected and expected[2].overtaken == 1
  board.apply(:promote, opening + each(15m, 3h))
  expected[2].kind = :appointment
  expect board.tickets == expected and board.counters == counters
}

test "a family that was late, or has lost its booking, never becomes an appointment" {
  var board = after([check_in(7, -11m), check_in(8, 30m), :withdraw(1), check_in(8, 30m)])
  board.apply(:promote, opening + each(-20m, 0s, 15m))
  expect board.kinds()[..2] == [:walk_in, :walk_in]
}

test "a busy counter that's moved finishes its family's step, and then calls for the new one" {
  var board = after(List.filled(4, walk_in) + [:move_counter(0, :signing)])
  expect board.serving() == [0, 1, none, none]
  board.apply(:finish(0), opening)
  expect board.serving() == [none, 1, 0, none]
  board.apply(:finish(2), opening)
  expect board.serving() == [0, 1, none, none]
}

test "a moved counter calls the family that it has just had, if that's next for its new step" {
  var board = after([walk_in, :move_counter(0, :clerk)])
  later = opening + 5m
  board.apply(:finish(0), later)
  expect board.counters[0].call == Call { ticket: 0, step: :clerk, since: later, announced: later }
}

test "the family at a moved counter gets no head start at the counter's new step" {
  // Number 2 waits for a clerk while number 3 has its documents checked.
  (third, called, overtaken) = each((walk_in, 1, 0), (appointment, 2, 1))
  var board = after([walk_in, walk_in, third, :finish(0), :finish(1), :move_counter(0, :clerk)])
  board.apply(:finish(0), opening)
  expect board.serving()[0] == called and board.tickets[1].overtaken == overtaken
}

test "a family that leaves a moved counter isn't called back to it for the old step" {
  away: Action = each(:miss(0), :hold(0), :withdraw(0))
  var board = after([walk_in, walk_in, :move_counter(0, :clerk), away, :come_back(0)])
  expect board.serving() == [none, 1, none, none]
  board.apply(:move_counter(0, :documents), opening)
  expect board.serving() == [0, 1, none, none]
}

test "a move that makes no sense is refused" {
  expect after([:move_counter(4, :clerk)]) fails :no_such_counter
  expect after([:move_counter(2, :clerk)]) fails :same_step
  expect after([walk_in, :move_counter(0, :clerk), :move_counter(0, :clerk)]) fails :same_step
}
