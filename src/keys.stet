// What each key does.
import extra/term_ui as ui
import ./app { App }

pub fn listen(edit app: App, now: Moment) {
  for counter, key in "123456789".char_list() {
    if ui.is_pressed(:char(key)) { app.free_counter(counter, now) }
  }

  if ui.is_pressed(:char('w')) { app.issue(:walk_in, now) }
  if ui.is_pressed(:char('a')) { app.issue(:appointment, now) }
  if ui.is_pressed(:char('q')) { ui.quit() }
}
