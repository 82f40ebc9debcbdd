// The middle of the screen: for each step, the numbers that are still to be called.
import extra/term_ui as ui
import extra/tui { Style }
import ./counter_view { step_color }
import ./forecast { Wait }
import ./ticket { Step, Ticket, TicketId }

// Families can't scroll, so a queue that doesn't fit turns its own pages.
const page_time = 5s

pub fn show(tickets: [Ticket], waits: [Wait?]) {
  ui.row(height: :fill, () => for step in Step.all { queue(step, tickets, waits) })
}

fn queue(step: Step, tickets: [Ticket], waits: [Wait?]) {
  var ids = List<TicketId>()
  for id, ticket in tickets {
    if ticket.step == step and ticket.status is :waiting | :missed(_) | :held { ids.push(id) }
  }

  title = "{step.title} queue: {ids.size}"
  border_style = Style { color: step_color(step) }
  ui.panel(title, width: :fill, padding: (1, 0), border_style: border_style, () => {
    in_pages(ids, id => queue_row(id, tickets[id], waits[id]))
  })
}

fn in_pages(ids: [TicketId], draw_row: fn(TicketId)) {
  ui.with_size((_, rows) => {
    if ids.size <= rows {
      for id in ids { draw_row(id) }
      return
    }

    page_size = max(rows - 1, 1)
    page_count = ids.size.ceil_div(page_size)
    page = ui.elapsed() / page_time % page_count
    for id in ids[page * page_size..].first_items(page_size) { draw_row(id) }
    if rows > 1 {
      ui.spacer()
      ui.label("page {page + 1} of {page_count}", style: Style { dim: true }, align: :center)
    }
  })
}

fn queue_row(id: TicketId, ticket: Ticket, wait: Wait?) {
  number = "{id + 1}".pad_start(3)
  ui.row(style: Style { color: if ticket.status is :waiting { :usual } else { :yellow } }, () => {
    ui.label(number, style: Style { bold: true })
    if ticket.status is :missed(_) {
      ui.label(" missed")
    } else if ticket.kind is :appointment {
      ui.label(" appt")
    } else if ticket.is_early() {
      ui.label(" early")
    }

    ui.spacer()
    ui.label(wait_text(ticket, wait))
  })
}

fn wait_text(ticket: Ticket, wait: Wait?) -> Text {
  if ticket.status is :held { return "place held" }
  range = wait else return "paused"
  "{range.min_minutes}-{range.max_minutes} min"
}
