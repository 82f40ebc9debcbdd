// A Session runs the view with no terminal.

fn screen_after(typed: Str) -> Text {
  var app = App.new(Board.new(Step.all, 2)), session = ui.Session.new((80, 24))
  session.send_keys(typed)
  session
    .render((edit provider) => with ui.View = edit provider { show(edit app, Moment.from_ms(0)) })
    .text()
}

test "w and a issue numbers from one sequence" {
  expect screen_after("ww").contains("Number 2 is issued (walk-in).")
  expect screen_after("wa").contains("Number 2 is issued (appointment).")
}

test "a counter's key frees it, or says why it can't" {
  expect screen_after("w1").contains("Counter 1 has finished.")
  expect screen_after("w2").contains("Nobody is at that counter.")
  expect screen_after("w9").contains("There's no such counter.")
}
