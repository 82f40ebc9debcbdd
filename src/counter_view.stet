// The top of the screen: a tile for each counter, with the number that it's calling.
import extra/term_ui as ui
import extra/tui { Color, Style }
import ./board { Board, Counter }
import ./large_digits { Scale }
import ./ticket { CounterId, Step }

const highlight_time = 20s
const min_tile_columns = 13
const max_percent_of_rows = 40

// What a tile needs besides its number: the border, and a row for the step.
const frame_columns = 2
const frame_rows = 3

pub table step_color(step: Step) -> Color {
  :documents => :cyan
  :clerk     => :magenta
  :signing   => :green
}

// `columns` and `rows` are the size of the whole screen.
pub fn show(board: Board, columns: Size, rows: Size, now: Moment) {
  count = board.counters.size
  tiles_down = count.ceil_div(max(columns / min_tile_columns, 1))
  tiles_across = count.ceil_div(tiles_down)
  scale = large_digits.largest_scale(
    max("{board.tickets.size}".size, 2),
    columns / tiles_across - frame_columns,
    rows * max_percent_of_rows / 100 / tiles_down - frame_rows,
  )

  for first in 0..count by tiles_across {
    ui.row(() => {
      for id in first..min(first + tiles_across, count) { tile(id, board.counters[id], scale, now) }
    })
  }
}

fn tile(id: CounterId, counter: Counter, scale: Scale?, now: Moment) {
  is_new_call = counter.call is some(call) and 0s <= now - call.announced < highlight_time
  color = step_color(counter.step)
  border_style = Style { color, dim: not counter.is_open }
  ui.panel("Counter {id + 1}", width: :fill, border_style: border_style, () => {
    style = Style {
      color: if is_new_call { :yellow } else { :usual },
      bold: is_new_call,
      dim: counter.call is none,
    }

    for line in face(counter, scale) { ui.label(line, style: style, align: :center) }
    ui.label(caption(counter), style: Style { color, reverse: is_new_call }, align: :center)
  })
}

fn face(counter: Counter, scale: Scale?) -> List<Text> {
  if counter.call is some(call) {
    return large_digits.lines(call.ticket + 1, scale else return ["{call.ticket + 1}"])
  }

  var lines = List.filled(scale.map(large_digits.height) else 1, Text())
  lines[lines.size / 2] = if counter.is_open { "free" } else { "closed" }
  lines
}

fn caption(counter: Counter) -> Text {
  match counter.call {
    some(_) if not counter.is_open => "Last family"
    some(call) if call.step != counter.step => "→ {counter.step.title}"
    else => counter.step.title
  }
}
