// What a wrong key does, and what becomes of the digits that follow it.
import ./helpers/room { Room, screen_after }
import ./helpers/terminal_text { ctrl_z, escape }

test "the number after a mistyped letter frees no counter" {
  var room = Room.busy()

  // The last three are h on a Russian keyboard, Ctrl-X and an arrow.
  wrong = each("j", "n", "y", "0", " ", "\t", "\x7f", "р", "\x18", "\x1b[A")
  expect room.press(wrong).contains("That key did nothing.")
  _ = room.wait(each(0s, 1m))
  _ = room.press("12{each("\r", escape)}")
  expect room.app.day == Room.busy().app.day
  expect room.press("1").contains("Counter 1 has finished.")
}

test "the right letter works straight after a wrong one" {
  expect screen_after("wjh1\r").contains("1 place held")
}

test "a u with nothing to undo is a mistyped letter too" {
  expect not screen_after("wu1").contains("Counter 1 has finished.")
}

test "an n that's caught with the m doesn't close its question" {
  expect screen_after("wmn1\r").contains("Number 1 missed its call")
}

test "with Caps Lock on, holding number 12 frees no counter" {
  var room = Room.busy()
  expect room.press("H12\r").contains("Number 12's place is held.")
  expect room.steps() == Room.busy().steps()
}

test "digits straight after w free counters, and b puts that right" {
  var room = Room.usual()
  _ = room.press("ww")
  _ = room.wait(3s)
  _ = room.press("w12")
  expect room.numbers() == [3, none, 1, 2, none]
  _ = room.press("b1\rb2\r")
  expect room.numbers() == [3, 1, none, none, none]
  expect room.app.day.board.tickets[1].is_waiting_for(:documents)
}

test "the number after a key that the terminal library doesn't know frees no counter" {
  // This is the keypad's 5, with Num Lock off.
  var room = Room.busy()
  _ = room.press("\x1b[E12\r")
  expect room.steps() == Room.busy().steps()
}

test "every special key pauses the counters' keys, whatever a terminal sends for it" {
  numbered = List.filled_by(40, code => "[{code + 1}~")
  lettered = "ABCDEFGHPQRS".char_list().flat_map(code => ["[{code}", "O{code}", "[1;5{code}"])
  var room = Room.new()
  expect room.press("{escape}{each(numbered + lettered)}").contains("That key did nothing.")
}

test "Ctrl-Z pauses the counters' keys" {
  var room = Room.usual()
  _ = room.press("wwww")
  _ = room.wait(3s)
  expect room.press("{ctrl_z}12").contains("That key did nothing.")
  expect room.numbers() == [1, 2, none, none, none]
  _ = room.press(escape)
  _ = room.wait(1s)
  _ = room.press("1")
  expect room.numbers() == [3, 2, 1, none, none]
}

test "Ctrl-Z leaves a question open" {
  expect screen_after("wwwwh{ctrl_z}3\r").contains("Number 3's place is held.")
}

test "Ctrl-L redraws the screen, and isn't a mistyped letter" {
  expect screen_after("w\x0c1").contains("Counter 1 has finished.")
}
