// The everyday commands, and how their questions are answered.
import ./helpers/room { Room, screen_after }
import ./helpers/terminal_text { escape }

test "w and a issue numbers from one sequence" {
  expect screen_after("ww").contains("Number 2 is issued (walk-in).")
  expect screen_after("wa").contains("Number 2 is issued (appointment).")
}

test "a counter's key frees it, or says why it can't" {
  expect screen_after("w1").contains("Counter 1 has finished.")
  expect screen_after("w2").contains("Nobody is at that counter.")
  expect screen_after("w9").contains("There's no such counter.")
}

test "a place is held, taken up again and given up by its number" {
  expect screen_after("wwh1\r").contains("1 place held")
  expect screen_after("wwh1\rr1\r").contains("Number 1 is back in its place.")
  expect screen_after("wwx2\r").contains("Number 2 has gone home.")
}

test "a missed number is recalled with no key pressed" {
  var room = Room.new()
  expect room.press("wm1\r").contains("Number 1 missed its call")
  _ = room.wait(2m)
  expect room.app.day.board.tickets[0].status == :called(0)
}

test "an appointment's call counts as an overtake even if it never answers" {
  var room = Room.with_counters([:documents, :clerk, :clerk, :signing], max_overtakes: 1)
  _ = room.press("wwaa")
  _ = room.type_slowly("1")
  expect room.numbers()[0] == 3
  _ = room.press("m3\r")
  expect room.numbers()[0] == 2
}

test "every letter works as a capital" {
  typed = each("wa wm1\r wh1\rr1\r wx1\r w1b1\r c1 c1uy c1un t1c t1s t2d q qn".split(' ').list())
  expect screen_after(typed.upper_ascii()) == screen_after(typed)
}

test "Backspace erases a digit, and Esc closes the question" {
  expect screen_after("wwh12\x7f").contains("which number? 1_")
  expect screen_after("wh{escape}1").contains("Counter 1 has finished.")
}

test "Enter before the number leaves the question open" {
  expect screen_after("wh\r1\r").contains("1 place held")
}

test "after a wrong number, the next try doesn't free a counter" {
  wrong = each("0", "7", "999999999999999999", "999999999999999999999999999")
  expect screen_after("wh{wrong}\r").contains("That number hasn't been issued.")
  expect screen_after("wh{wrong}\r1\r").contains("1 place held")
}

test "a command's letter is ignored in another's question" {
  var room = Room.usual()
  screen = room.press("w".repeat(13) + "h1rw2\r")
  expect screen.contains("Number 12's place is held.") and screen.contains("last number issued: 13")
}

test "Alt with a key is Esc and that key" {
  var room = Room.busy()
  expect room.press("h{escape}1").contains("Counter 1 has finished.")
}
