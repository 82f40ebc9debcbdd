// A Session runs the view with no terminal.

const escape = "\x1b"

// A registry with one counter for each step.
type Room { app: App, session: ui.Session, now: Moment }

fn Room.new() -> Room {
  Room {
    app: App.new(Board.new(Step.all, 2)),
    session: ui.Session.new((80, 24)),
    now: Moment.epoch() + 9h,
  }
}

// Returns the screen after these keys, with each run of spaces as one.
fn Room.press(edit self, typed: Str) -> Text {
  @session.send_keys(typed, uses_alt: false)
  frame = @session.render((edit provider) => with ui.View = edit provider { show(edit @app, @now) })
  frame.text().words().list().join(" ")
}

fn Room.wait(edit self, time: Duration) -> Text {
  @now += time
  @session.advance(time)
  @press("")
}

fn screen_after(typed: Str) -> Text {
  var room = Room.new()
  for key in typed.chars {
    _ = room.wait(3s)
    _ = room.press("{key}")
  }

  room.press("")
}

test "w and a issue numbers from one sequence" {
  expect screen_after("ww").contains("Number 2 is issued (walk-in).")
  expect screen_after("wa").contains("Number 2 is issued (appointment).")
}

test "a counter's key frees it, or says why it can't" {
  expect screen_after("w1").contains("Counter 1 has finished.")
  expect screen_after("w2").contains("Nobody is at that counter.")
  expect screen_after("w9").contains("There's no such counter.")
}

test "a place is held, taken up again and given up by its number" {
  expect screen_after("wwh1\r").contains("1 place held")
  expect screen_after("wwh1\rr1\r").contains("Number 1 is back in its place.")
  expect screen_after("wwx2\r").contains("Number 2 has gone home.")
}

test "Backspace erases a digit, and Esc closes the question" {
  expect screen_after("wwh12\x7f").contains("which number? 1_")
  expect screen_after("wh{escape}1").contains("Counter 1 has finished.")
}

test "after a wrong number, the next try doesn't free a counter" {
  wrong = each("0", "7", "999999999999999999", "999999999999999999999999999")
  expect screen_after("wh{wrong}\r").contains("That number hasn't been issued.")
  expect screen_after("wh{wrong}\r1\r").contains("1 place held")
}

test "q asks first" {
  var room = Room.new()
  _ = room.press("qny")
  expect not room.session.has_quit()
  _ = room.press("qy")
  expect room.session.has_quit()
}

test "a missed number is recalled with no key pressed" {
  var room = Room.new()
  expect room.press("wm1\r").contains("Number 1 missed its call")
  _ = room.wait(2m)
  expect room.app.board.tickets[0].status == :called(0)
}

test "c and a counter's key close it and open it" {
  expect screen_after("c2").contains("closed")
  expect screen_after("c2c2").contains("Counter 2 is open.")
  expect screen_after("wc91").contains("Counter 1 will call nobody else.")
}
