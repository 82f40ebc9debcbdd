// What the screen shows: the counters, a queue for each step, and a few lines for the staff.
import extra/term_ui as ui
import extra/tui { Color, Style }
import ./app { App }
import ./board { Board }
import ./forecast { Wait }
import ./keys
import ./prompt { NumberCommand }
import ./ticket { Step, Ticket, TicketId }

// This runs again after every key or timer, so the state only changes inside a handler.
pub fn show(edit app: App, now: Moment) {
  keys.listen(edit app, now)
  if ui.every("tick", 1s) { app.tick(now) }

  heading(app, now)
  counters(app.day.board)
  ui.row(height: :fill, () => for step in Step.all { queue(app, step) })
  door_line(app)
  status_line(app)
  help_lines(app)
}

fn heading(app: App, now: Moment) {
  ui.row(padding: (1, 0), style: Style { reverse: true, bold: true }, () => {
    ui.label("BIRTH REGISTRY · NOW SERVING")
    ui.spacer()
    ui.label("{clock(app, now)} · closes at {clock(app, app.closing)}")
  })
}

fn clock(app: App, time: Moment) -> Text { app.zone.format("%H:%M", time) }

fn counters(board: Board) {
  ui.row(
    () => for id, counter in board.counters {
      ui.panel("Counter {id + 1}", width: :fill, () => {
        ui.label(
          if counter.call is some(call) {
            "{call.ticket + 1}"
          } else if counter.is_open {
            "free"
          } else {
            "closed"
          },
          align: :center,
        )
        ui.label(counter.step.title, align: :center)
      })
    }
  )
}

fn queue(app: App, step: Step) {
  ui.panel(
    step.title,
    width: :fill,
    () => for id, ticket in app.day.board.tickets {
      if ticket.step == step and ticket.status is :waiting | :missed(_) | :held {
        queue_row(id, ticket, app.waits[id])
      }
    },
  )
}

fn queue_row(id: TicketId, ticket: Ticket, wait: Wait?) {
  number = "{id + 1}".pad_start(3)
  ui.row(padding: (1, 0), () => {
    ui.label(number, style: Style { bold: true })
    if ticket.status is :missed(_) {
      ui.label(" missed")
    } else if ticket.kind is :appointment {
      ui.label(" appt")
    }

    ui.spacer()
    ui.label(wait_text(ticket, wait))
  })
}

fn wait_text(ticket: Ticket, wait: Wait?) -> Text {
  if ticket.status is :held { return "place held" }
  range = wait else return "paused"
  "{range.min_minutes}-{range.max_minutes} min"
}

fn door_line(app: App) {
  (color, message): (Color, Text) = match app.advice {
    :in_time(finish) => (:green, "A newcomer should finish {roughly(app, finish)}.")
    :appointments_only(finish) => (
      :yellow,
      "APPOINTMENTS ONLY. A walk-in probably won't finish today ({roughly(app, finish)}).",
    )
    :too_late(finish) =>
      (:red, "TOO LATE. A newcomer probably won't finish today ({roughly(app, finish)}).")
    :unstaffed => (:yellow, "A step has no open counter. A newcomer may not finish today.")
    :closed => (:red, "CLOSED. A newcomer probably won't finish today.")
  }

  is_warning = app.advice is not :in_time(_)
  ui.label(" Door: {message}", style: Style { color, bold: is_warning, reverse: is_warning })
}

fn roughly(app: App, time: Moment) -> Text {
  is_today = app.zone.to_local(time).date == app.zone.to_local(app.closing).date
  if is_today { "about {clock(app, time)}" } else { "tomorrow" }
}

fn status_line(app: App) {
  match app.notice {
    :quiet => ui.label("")
    :done(text) => ui.label(" {text}")
    :refused(text) => ui.label(" {text}", style: Style { color: :red, bold: true })
  }
}

fn help_lines(app: App) {
  match app.prompt {
    none => {
      about_numbers = NumberCommand.all.map(command => "{command.key} {command.help}").join(" · ")
      ui.column(style: Style { dim: true }, () => {
        ui.label(
          " 1-{app.day.board.counters.size} counter finished · w walk-in · a appointment · c close or open a counter"
        )
        ui.label(" {about_numbers} · q quit")
      })
    }
    some(:number(command, typed)) =>
      question("{command.question} {typed}_", "Enter confirms · Esc cancels")
    some(:counter_to_switch) => question("Close or open which counter?", "Esc cancels")
    some(:quit) => question("Switch the board off?", "y yes · n no")
  }
}

fn question(text: Str, answers: Str) {
  ui.label(" {text}", style: Style { reverse: true, bold: true })
  ui.label(" {answers}", style: Style { dim: true })
}
