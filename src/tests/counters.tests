// Closing and opening a counter with c, and moving it to another step with t.
import /src/ticket { Step }
import ./helpers/room { Room, screen_after }
import ./helpers/terminal_text { escape }

test "c and a counter's key close it and open it" {
  expect screen_after("c2").contains("closed")
  expect screen_after("c2c2").contains("Counter 2 is open.")
  expect screen_after("wc91").contains("Counter 1 will call nobody else.")
}

test "a counter that's moved calls for its new step, and its tile and the ranges follow" {
  var room = Room.usual()
  _ = room.press("wwwww")
  expect room.wait(3s).contains("│ 5 3-12 min │")
  expect room.press("t4d").contains("Counter 4 is moved to Documents. w walk-in")
  expect room.captions() == ["Documents", "Documents", "Clerk", "Documents", "Signing"]
  expect room.numbers() == [1, 2, none, 3, none]
  screen = room.wait(3s)
  expect screen.contains("│ 4 1-6 min │") and screen.contains("│ 5 1-6 min │")
  _ = room.type_slowly("4")
  expect room.numbers() == [1, 2, 3, 4, none]
}

test "a busy counter that's moved shows that its family is still at the old step" {
  var room = Room.usual()
  expect room.press("wwwt1s")
    .contains("Counter 1 moves to Signing once number 1 finishes Documents.")
  expect room.captions()[0] == "→ Signing"
  _ = room.type_slowly("1")
  expect room.captions()[0] == "Signing" and room.numbers() == [none, 2, 1, none, none]
  for caption in ["→ Signing", "Documents"] {
    _ = room.press("uy")
    expect room.captions()[0] == caption and room.numbers() == [1, 2, none, none, none]
  }
}

test "a closed counter that's moved stays closed" {
  var room = Room.usual()
  screen = room.press("c4t4dwww")
  expect screen.contains("closed") and screen.contains("Documents queue: 1")
  expect room.captions()[3] == "Documents" and room.numbers() == [1, 2, none, none, none]
  _ = room.press("c4")
  expect room.numbers() == [1, 2, none, 3, none]
}

test "a busy counter that's closed and moved shows its last family, and then its new step" {
  var room = Room.usual()
  for typed in ["wwwc1", "t1c"] {
    _ = room.press(typed)
    expect room.captions()[0] == "Last family"
  }

  expect room.type_slowly("1").contains("closed") and room.captions()[0] == "Clerk"
  expect room.numbers() == [none, 2, 1, none, none]
  expect room.app.day.board.tickets[2].is_waiting_for(:documents)
}

test "the narrowest tile has room for a move" {
  var room = Room.with_counters(Step.all[..] + Step.all)
  _ = room.type_slowly("w1t2d")
  expect room.captions()[1] == "→ Documents"
}

test "a step whose last counter is moved is paused until it gets another" {
  var room = Room.usual()
  expect room.press("t5c").contains("A step has no open counter.")
  screen = room.type_slowly("w13")
  expect screen.contains("Signing queue: 1") and screen.contains("│ 1 paused │")
  expect room.press("t1s").contains("Door: A newcomer should finish about")
  expect room.numbers() == [1, none, none, none, none]
  _ = room.type_slowly("1")
  expect room.app.day.board.tickets[0].status == :registered
}

test "counters that are moved keep to the limit on overtakes" {
  var room = Room.usual(max_overtakes: 1)
  _ = room.press("wwwaat3dt4dt5d")
  expect room.numbers() == [1, 2, 4, 3, 5]
}

test "a move that's refused says why, and its question stays open" {
  var room = Room.usual()
  _ = room.press("www")
  day = room.app.day
  expect room.type_slowly(each("t6", "t0")).contains("There's no such counter. Move which counter?")
  expect room.type_slowly("3c").ends_with(
    "That counter already has that step. Move counter 3 to which step? "
      + "d documents · c clerk · s signing · Esc cancels"
  )
  expect room.type_slowly("1w\r1").contains("Move counter 3 to which step?")
  expect room.press(escape).ends_with("q quit") and room.app.day == day
  _ = room.press("T3D")
  expect room.numbers() == [1, 2, 3, none, none]
}
