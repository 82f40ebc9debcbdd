// What the screen shows: the counters, a queue for each step, and a few lines for the staff.
import extra/term_ui as ui
import extra/tui { Style }
import ./app { App }
import ./board { Board }
import ./keys
import ./ticket { Step }

// This runs again after every key or timer, so the state only changes inside a handler.
pub fn show(edit app: App, now: Moment) {
  keys.listen(edit app, now)
  ui.label(" BIRTH REGISTRY · NOW SERVING", style: Style { bold: true })
  counters(app.board)
  ui.row(height: :fill, () => for step in Step.all { queue(app.board, step) })
  status_line(app)
  ui.label(" 1-{app.board.counters.size} counter finished  w walk-in  a appointment  q quit")
}

fn counters(board: Board) {
  ui.row(
    () => for id, counter in board.counters {
      ui.panel("Counter {id + 1}", width: :fill, () => {
        ui.label(
          if counter.call is some(call) { "{call.ticket + 1}" } else { "free" },
          align: :center,
        )
        ui.label(counter.step.title, align: :center)
      })
    }
  )
}

fn queue(board: Board, step: Step) {
  ui.panel(
    step.title,
    width: :fill,
    () => for id, ticket in board.tickets {
      if ticket.is_waiting_for(step) { ui.label("{id + 1} {ticket.kind.title}") }
    },
  )
}

fn status_line(app: App) {
  match app.notice {
    :quiet => ui.label("")
    :done(text) => ui.label(" {text}")
    :refused(text) => ui.label(" {text}", style: Style { color: :red, bold: true })
  }
}
