// What each key does.
import extra/term_ui as ui
import ./app { App }
import ./prompt { NumberCommand }
import ./ticket { CounterId }

pub fn listen(edit app: App, now: Moment) {
  match app.prompt {
    none => listen_for_command(edit app, now)
    some(:number(_, _)) => listen_for_number(edit app, now)
    some(:counter_to_switch) => if pressed_counter() is some(id) { app.open_or_close(id, now) }
    some(:undo(_)) => if ui.is_pressed(:char('y')) { app.undo(now) }
    some(:quit) => if ui.is_pressed(:char('y')) { ui.quit() }
  }

  if ui.is_pressed(:escape) or ui.is_pressed(:char('n')) { app.cancel() }
}

fn listen_for_command(edit app: App, now: Moment) {
  if pressed_counter() is some(counter) { app.free_counter(counter, now) }
  if ui.is_pressed(:char('w')) { app.issue(:walk_in, now) }
  if ui.is_pressed(:char('a')) { app.issue(:appointment, now) }
  if ui.is_pressed(:char('c')) { app.ask(:counter_to_switch) }
  if ui.is_pressed(:char('u')) { app.ask_to_undo() }
  if ui.is_pressed(:char('q')) { app.ask(:quit) }
  for command in NumberCommand.all {
    if ui.is_pressed(:char(command.key)) { app.ask(:number(command, "")) }
  }
}

fn listen_for_number(edit app: App, now: Moment) {
  for digit in "0123456789".chars {
    if ui.is_pressed(:char(digit)) { app.type_digit(digit) }
  }

  if ui.is_pressed(:backspace) { app.erase_digit() }
  if ui.is_pressed(:enter) { app.enter_number(now) }
}

fn pressed_counter() -> CounterId? {
  var pressed: CounterId? = none
  for counter, key in "123456789".char_list() {
    if ui.is_pressed(:char(key)) { pressed = counter }
  }

  pressed
}
