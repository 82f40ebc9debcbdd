// What the screen shows: the counters, a queue for each step, and a few lines for the staff.
import extra/term_ui as ui
import extra/tui { Color, Style }
import ./app { App }
import ./attendance
import ./counter_view
import ./keys
import ./prompt { step_key }
import ./queue_view
import ./ticket { Step }

const alarm = Style { color: :red, bold: true }

// This runs again after every key or timer, so the state only changes inside a handler.
pub fn show(edit app: App, save_problem: Text?, now: Moment) {
  keys.listen(edit app, now)
  if ui.every("tick", 1s) { app.tick(now) }

  ui.with_size((columns, rows) => {
    heading(app, now)
    if save_problem is some(problem) { ui.label(" NOT SAVED: {problem}", style: alarm) }
    counter_view.show(app.day.board, columns, rows, now)
    queue_view.show(app.day.board.tickets, app.waits)
    bookings_line(app, now)
    door_line(app)
    status_line(app)
    help_lines(app)
  })
}

fn heading(app: App, now: Moment) {
  ui.row(padding: (1, 0), style: Style { reverse: true, bold: true }, () => {
    ui.label("BIRTH REGISTRY · NOW SERVING")
    ui.spacer()
    issued = app.day.board.tickets.size
    if issued > 0 { ui.label("last number issued: {issued} · ") }
    ui.label("{app.clock(now)} · closes at {app.clock(app.closing)}")
  })
}

// The room can read this, so it has no references.
fn bookings_line(app: App, now: Moment) {
  bookings = app.bookings else return
  absent = attendance.absent(bookings, app.day.board.tickets, now)
  var to_come = "{absent.to_come.size} to come"
  if absent.to_come.first() is some(time) { to_come.add(", the earliest at {app.clock(time)}") }
  ui.label(" Bookings: {to_come} · {absent.no_shows.with_noun("no-show", "no-shows")}")
}

fn door_line(app: App) {
  (color, message): (Color, Text) = match app.advice {
    :in_time(finish) => (:green, "A newcomer should finish {roughly(app, finish)}.")
    :appointments_only(finish) => (
      :yellow,
      "APPOINTMENTS ONLY. A walk-in probably won't finish today ({roughly(app, finish)}).",
    )
    :too_late(finish) =>
      (:red, "TOO LATE. A newcomer probably won't finish today ({roughly(app, finish)}).")
    :unstaffed => (:yellow, "A step has no open counter. A newcomer may not finish today.")
    :closed => (:red, "CLOSED. A newcomer probably won't finish today.")
  }

  is_warning = app.advice is not :in_time(_)
  ui.label(" Door: {message}", style: Style { color, bold: is_warning, reverse: is_warning })
}

fn roughly(app: App, time: Moment) -> Text {
  is_today = app.zone.to_local(time).date == app.zone.to_local(app.closing).date
  if is_today { "about {app.clock(time)}" } else { "tomorrow" }
}

fn status_line(app: App) {
  match app.notice {
    :quiet => ui.label("")
    :done(text) => ui.label(" {text}")
    :refused(text) | :warning(text) => ui.label(" {text}", style: alarm)
  }
}

fn help_lines(app: App) {
  match app.prompt {
    none => {
      last = app.day.board.counters.size
      ui.column(style: Style { dim: true }, () => {
        ui.label(" w walk-in · a appointment · m missed · h hold place · r returned · x gone home")
        ui.label(
          " 1-{last} counter finished · c close/open · t move · b send back · u undo · q quit"
        )
      })
    }
    some(:digits(wanted, typed)) =>
      question("{wanted.question()} {typed}_", "Enter confirms · Esc cancels")
    some(:counter_to_switch) => question("Close or open which counter?", "Esc cancels")
    some(:counter_to_move) => question("Move which counter?", "Esc cancels")
    some(:step_for(counter)) => {
      choices = Step.all.map(step => "{step_key(step)} {step.name}").join(" · ")
      question("Move counter {counter + 1} to which step?", "{choices} · Esc cancels")
    }
    some(:undo(description)) => question("Undo this? {description}", "y yes · n no")
    some(:quit) => question("Switch the board off?", "y yes · n no")
    some(:stray_key) =>
      question("That key did nothing. The counters' keys are paused.", "Enter or Esc carries on")
  }
}

fn question(text: Str, answers: Str) {
  ui.label(" {text}", style: Style { reverse: true, bold: true })
  ui.label(" {answers}", style: Style { dim: true })
}
