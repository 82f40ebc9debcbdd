// Undoing the latest action with u.
import extra/term_ui as ui
import ./helpers/room { Room, screen_after }

test "a wrong counter's key is undone, and a number issued since then is kept" {
  var room = Room.new()
  _ = room.press("ww")
  _ = room.wait(1m)
  expect room.press("1wu").contains("Undo this? 09:01 Counter 1 has finished.")
  expect room.press("y").contains("2 1-5 min")
  expect room.app.day.board.counters.map(counter => counter.call?.ticket) == [0, none, none]
  expect room.press("w").contains("Number 4 is issued")
  expect room.press("u").contains("There's nothing to undo.")
}

test "a miss can be undone after its recall" {
  var room = Room.new()
  _ = room.press("wwm1\r")
  _ = room.wait(2m)
  _ = room.press("uy")
  expect room.app.day.board.tickets.map(ticket => ticket.status) == [:called(0), :waiting]
}

test "a move can be undone" {
  var room = Room.usual()
  screen = room.press(each("wwwt4du", "t4dwwwu"))
  expect screen.contains("Undo this? 09:00 Counter 4 is moved to Documents.")
  expect room.press("y").contains("Documents queue: 1")
  expect room.captions()[3] == "Clerk" and room.numbers() == [1, 2, none, none, none]
}

test "nothing is undone without a yes" { expect screen_after("wh1\runy").contains("place held") }

test "a call that an undo makes can't be finished for two seconds" {
  // The undo calls number 1 for the first time, or calls it back.
  var room = Room.new()
  for typed in each(["c1", "ww"], ["ww", "1"], ["ww", "h1\r"], ["w", "m1\r"], ["ww", "x1\r"]) {
    _ = room.press(typed)
    _ = room.wait(3s)
  }

  expect room.press("uy1").contains("Too quick.")
  _ = room.wait(1s)
  expect room.press("1").contains("Too quick.")
  expect room.app.day.board.tickets[0].status == :called(0)
  _ = room.wait(1s)
  expect room.press("1").contains("Counter 1 has finished.")
}

test "a call that an undo makes is highlighted" {
  var room = Room.new()
  _ = room.press("c1w")
  _ = room.wait(1m)
  expect not ui.highlighted_text(room.render()).contains("Documents")
  _ = room.press("uy")
  expect ui.highlighted_text(room.render()).contains("Documents")
}

test "an undo doesn't hold up a counter that it leaves alone" {
  var room = Room.busy()
  expect room.press("h12\ruy1").contains("Counter 1 has finished.")
}

test "an undo at one counter doesn't swap the family that another is serving" {
  // Counter 1 is freed or closed by mistake, and a newcomer is then called to counter 2.
  var room = Room.with_counters([:documents, :documents, :clerk, :signing])
  for typed in each(["w", "1ww"], ["c1", "ww"]) {
    _ = room.press(typed)
    _ = room.wait(1m)
  }

  served = room.app.day.board.counters[1].call?.ticket else panic("counter 2 is busy")
  expect room.press("uy").contains("Counter 2 would lose its family.")
  _ = room.wait(1m)
  var expected = room.steps()
  expected[served] = :clerk
  _ = room.press("2")
  expect room.steps() == expected
}

test "a newcomer's call doesn't stop an undo that disturbs no other counter" {
  // Number 3 is called to the counter that was freed by mistake, and then waits or takes a free
  // one.
  (slip, serving) = each(("1", [0, 1]), ("21", [0, 2]))
  var room = Room.with_counters([:documents, :documents, :clerk, :signing])
  _ = room.press("ww")
  _ = room.wait(1m)
  expect room.press("{slip}wuy").contains("That's undone.")
  expect room.app.day.board.counters[..2].filter_map(counter => counter.call?.ticket) == serving
}
