// A digit is "Too quick" if it runs on from the answer to a question.
import zone { Zone }
import /src/app { App }
import ./helpers/days { opening }
import ./helpers/room { Room }

test "digits that run on from the answer to c free no counter" {
  // A doubled key, a key that's held down, and a number after a c that was meant to be an x.
  var room = Room.busy()
  for key in each("c11", "c{"1".repeat(20)}", "c123\r").chars {
    _ = room.press("{key}")
    _ = room.wait(500ms)
  }

  expect room.steps() == Room.busy().steps()
  _ = room.wait(200ms)
  expect room.press("1").contains("Counter 1 has finished.")
}

test "a digit that runs on from a move frees no counter" {
  // t12 was meant to be r12, and leaves a question that the c of c2 then answers.
  var room = Room.usual()
  _ = room.press("wwwwwt12\r")
  _ = room.wait(3s)
  _ = room.press("c")
  _ = room.wait(200ms)
  expect room.press("2").contains("Too quick.")
  expect room.captions()[0] == "→ Clerk" and room.numbers() == [1, 2, none, none, none]
  _ = room.wait(1s)
  _ = room.press("2")
  expect room.numbers() == [1, 3, 2, none, none]
}

test "whatever question was left open, a command's digits free no counter" {
  opener = each("", "j", "h", "h1", "a", "c", "t", "t1", "t2", "t3", "c3u", "q")
  letter = Char(u8('a') + u8(each(0..26)))
  var room = Room.busy()
  room.app = App.new(room.app.day, [], Zone.new_utc(), opening + 7h, room.now)
  _ = room.press(opener)
  _ = room.wait(3s)

  // These are whole commands, and digits after them are the counters' keys.
  if (opener, letter) is ("", 'w') | ("c3u" | "q", 'y' | 'n') { return }
  first_event = room.app.day.events.size
  for key in "{letter}1231\r".chars {
    _ = room.press("{key}")
    _ = room.wait(699ms)
  }

  expect not room.app.day.events[first_event..].any(event => event.action is :finish(_))
}
