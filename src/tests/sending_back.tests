// Sending a family back a step with b.
import random
import zone { Zone }
import /src/app { App }
import /src/day { Day }
import /src/ticket { Step }
import ./helpers/days { opening }
import ./helpers/random_days { random_action, random_setup }
import ./helpers/room { Room, screen_after }

// How many steps each family has finished.
fn Room.progress(self) -> List<Int> {
  @app.day.board.tickets.map(ticket => if ticket.status is :registered {
    3
  } else {
    Int(ticket.step)
  })
}

test "a wrong finish is put right when it's too late to undo it" {
  var room = Room.usual()
  screen = room.type_slowly("w1wwb1\r")
  expect room.numbers() == [2, 3, none, none, none]
  expect screen.contains("Documents queue: 1") and screen.contains("│ 1 0-6 min │")
  expect room.type_slowly("w2").contains("Documents queue: 1")
  expect room.numbers() == [2, 1, 3, none, none]
  expect room.app.day.board.tickets[3].is_waiting_for(:documents)
}

test "whatever has happened since, any finish can be put right at no cost to others" (seed: Int) {
  var rng = random.new(seed), room = Room.new()
  var day = Day.new(random_setup(edit rng))
  for minute in 0..rng.below(150) {
    room.now = opening + 1m * minute
    day.apply(random_action(edit rng, day.board, room.now), room.now) catch _ {}
  }

  for id, ticket in day.board.tickets {
    room.app = App.new(day, none, Zone.new_utc(), opening + 7h, room.now)
    if ticket.status is :withdrawn { _ = room.press("r{id + 1}\r") }
    var expected = room.progress()
    while expected[id] > 0 {
      served = room.numbers()
      _ = room.press("b{id + 1}\r")
      expected[id] -= 1
      expect room.progress() == expected
      for counter, number in served {
        if number is not none and number != id + 1 { expect room.numbers()[counter] == number }
      }
    }
  }
}

test "a registered family goes back a step at a time, as far as the first" {
  var room = Room.new()
  _ = room.type_slowly("w123")
  expect room.app.day.board.tickets[0].status == :registered
  expect room.press("b1\r").contains("Number 1 is sent back to Signing.")
  expect room.numbers() == [none, none, 1]
  expect room.press("b1\r").contains("Number 1 is sent back to Clerk.")
  expect room.numbers() == [none, 1, none]
  expect room.press("b1\r").contains("Number 1 is sent back to Documents.")
  expect room.numbers() == [1, none, none]
  expect room.press("b1\r").contains("hasn't finished any step. Send which number back a step? _")
}

test "the counter that a family is sent back from calls the next, until that's undone" {
  var room = Room.new()
  expect room.type_slowly("www11b1\r").contains("Number 1 is sent back to Documents.")
  expect room.numbers() == [3, 2, none] and room.app.day.board.tickets[0].is_waiting_for(:documents)
  expect room.press("u").contains("Undo this? 09:00 Number 1 is sent back to Documents.")
  _ = room.press("y")
  expect room.numbers() == [3, 1, none] and room.app.day.board.tickets[1].is_waiting_for(:clerk)
}

test "being sent back doesn't give appointments a fresh allowance" {
  (limit, called) = each((1, 2), (2, 5))
  var room = Room.with_counters(Step.all, max_overtakes: limit)
  _ = room.type_slowly("wwa11w1ab2\r1")
  expect room.numbers()[0] == called
}

test "a held place stays held, at the earlier step" {
  var room = Room.new()
  screen = room.type_slowly("w1h1\rb1\r")
  expect screen.contains("Documents queue: 1") and screen.contains("│ 1 place held ││ ││ │")
  expect room.numbers() == [none, none, none]
  _ = room.press("r1\r")
  expect room.numbers() == [1, none, none]
}

test "a missed number that's sent back is in line at once" {
  var room = Room.new()
  _ = room.type_slowly("w1m1\rb1\r")
  expect room.numbers() == [1, none, none]
}

test "a b that's refused says why, and its question stays open" {
  (typed, reason) = each(
    ("wb1\r", "That family hasn't finished any step."),
    ("w1x1\rb1\r", "That family has gone home."),
    ("w1b2\r", "That number hasn't been issued."),
    ("w1b0\r", "That number hasn't been issued."),
  )

  expect screen_after(typed).contains("{reason} Send which number back a step? _")
}
