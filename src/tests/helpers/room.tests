// A Room runs the view and its keys with no terminal and no disk, at whatever time a test says.
import zone { Zone }
import extra/term_ui as ui
import extra/tui
import /src/app { App }
import /src/booking { Booking }
import /src/day { Day, Setup }
import /src/draws { Draw }
import /src/ticket { Step }
import /src/view
import ./days { opening, usual_counters }

pub data Room { app: App, session: ui.Session, now: Moment, save_problem: Text? = none }

// A registry with one counter for each step.
pub fn Room.new() -> Room { Room.with_counters(Step.all) }

// A registry with the counters that the options give by default.
pub fn Room.usual(max_overtakes: Size = 2, bookings: List<Booking>? = none) -> Room {
  Room.with_counters(usual_counters, max_overtakes, bookings)
}

// Each booking is a reference, and how long after 09:00 it's booked for.
pub fn Room.booked(bookings: [(Int, Duration)], max_overtakes: Size = 2) -> Room {
  list = bookings.map(((reference, offset)) => Booking { reference, time: opening + offset })
  Room.with_counters(Step.all, max_overtakes, list)
}

// Twelve walk-ins are in the room, and all three counters have been busy for a minute.
pub fn Room.busy() -> Room {
  var room = Room.new()
  for typed in ["w".repeat(12), "1", "21"] {
    _ = room.press(typed)
    _ = room.wait(1m)
  }

  room
}

pub fn Room.with_counters(
  counters: [Step],
  max_overtakes: Size = 2,
  bookings: List<Booking>? = none,
) -> Room {
  day = Day.new(Setup { counters, max_overtakes })
  Room {
    app: App.new(day, bookings, Zone.new_utc(), opening + 7h, opening),
    session: ui.Session.new((80, 24)),
    now: opening,
  }
}

// Returns the screen after these keys, with each run of spaces as one.
pub fn Room.press(edit self, typed: Str) -> Text {
  @session.send_keys(typed, uses_alt: false)
  @render().text().words().list().join(" ")
}

pub fn Room.render(edit self) -> tui.Frame {
  frame = @session.render((edit provider) => with ui.View = edit provider {
    view.show(edit @app, @save_problem, @now)
  })

  @app.key_guard.note_draws([Draw { counters: @app.day.board.counters, start: @now, end: @now }])
  frame
}

pub fn Room.wait(edit self, time: Duration) -> Text {
  @now += time
  @session.advance(time)
  @press("")
}

// Types the keys three seconds apart, and returns the screen.
pub fn Room.type_slowly(edit self, typed: Str) -> Text {
  for key in typed.chars {
    _ = @wait(3s)
    _ = @press("{key}")
  }

  @press("")
}

pub fn screen_after(typed: Str) -> Text {
  var room = Room.new()
  room.type_slowly(typed)
}

pub fn Room.steps(self) -> List<Step> { @app.day.board.tickets.map(ticket => ticket.step) }

// The number that each counter has, as the room sees it.
pub fn Room.numbers(self) -> List<Int?> {
  @app.day.board.counters.map(counter => counter.call.map(call => call.ticket + 1))
}

// What each counter's tile says below its number.
pub fn Room.captions(edit self) -> List<Text> {
  screen = @render().text()
  lines = screen.cut_text("Documents queue").0.lines()
  var captions = List<Text>()
  for row, line in lines {
    if not line.starts_with("╰") { continue }
    for cell in lines[row - 1].split_text("│") {
      if not cell.is_blank() { captions.push(cell.trim()) }
    }
  }

  captions
}
