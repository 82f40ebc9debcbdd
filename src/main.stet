// now-serving
//
// Shows a birth registry's queue on the terminal until the staff quit.
import cli
import io
import screen_io { ScreenIo }
import system
import terminal
import time { Date, TimeOfDay }
import zone { LocalTime, Zone }
import extra/term_ui as ui
import ./app { App }
import ./booking { Booking }
import ./booking_list { Entry }
import ./day { Day, Setup, max_counters }
import ./draws { DrawLog, Draws, LoggedScreen }
import ./saver { Saver }
import ./storage { DayFile }
import ./ticket { Step }
import ./view

// Calls families through a birth registry's counters.
data Options {
  documents: CounterCount = 2,  // counters that check documents
  clerks: CounterCount = 2,  // clerks' counters
  officers: CounterCount = 1,  // signing officers' counters
  overtakes: Size = 2,  // how often appointments may overtake one walk-in
  closes: TimeOfDay = TimeOfDay { hour: 16, minute: 0, second: 0, ms: 0 },  // the closing time
  save: cli.File?,  // keep the day in this folder, so that a restart loses nobody's place
  bookings: cli.File?,  // check appointments in against lines such as 2027-03-01,09:30,417
} where documents + clerks + officers <= max_counters, "the keys 1 to 9 allow nine counters in all"

Options is cli.Cli {
  closes as "--closes HH:MM", save as "--save FOLDER", bookings as "--bookings FILE"
}

type CounterCount = Int where 1 <= it <= 7

fn Options.counters(self) -> List<Step> {
  List.filled(@documents, Step.documents)
    + List.filled(@clerks, Step.clerk)
    + List.filled(@officers, Step.signing)
}

// How long the program has to finish after a signal such as SIGTERM.
const time_to_stop = 5s

// Esc and a quick second key are two keys here, and not Alt.
const screen_options = ui.Options { uses_mouse: false, uses_alt: false }

type Failure { message: LogLine }

// `saver` is none without --save.
type State { app: App, date: Date, saver: Saver?, is_day_over: Bool = false }

pub fn main() -> u8 {
  options = cli.read<Options>("now-serving") catch e { return cli.report(e) }
  local = zone.local(system.time_zone()) catch e { return io.report(2, "now-serving: {e}") }
  run(options, local) catch failure { io.report(1, "now-serving: {failure.message}") }
}

fn run(options: Options, local: Zone) -> u8 {
  list = if options.bookings is some(file) { some(read_list(file.path())) } else { none }
  _lock = if options.save is some(folder) { some(lock(folder.path())) } else { none }
  var state = open_day(options, list, local)

  // The terminal is kept overnight, since in its usual mode Ctrl-C or Ctrl-Z would be a signal.
  (ending, received) = terminal.full_screen(time_to_stop, screen => with ScreenIo = screen.io() {
    run_days(edit state, options, list, local)
  }) catch e {
    fail match e {
      Failure(failure) => failure
      terminal.NoTerminal(reason) => Failure { message: "can't use the terminal: {reason}" }
      system.FsError(reason) => Failure { message: "can't use the terminal: {reason}" }
    }
  }

  // If a signal stopped the program, it exits by that signal once main has returned.
  if received is some(signal) { Signals.exit_with_signal(signal) }
  close_day(edit state)
  if received is not none or ending is :interrupted { return 130 }  // as a shell reports Ctrl-C
  0
}

// Runs the view until the staff quit or it's interrupted. The last day is left in `state`.
fn run_days(edit state: State, options: Options, list: List<Entry>?, local: Zone) -> ui.Ending {
  loop {
    ending = with Draws = DrawLog.new(), ScreenIo = LoggedScreen {} {
      ui.run(edit state, screen_options, (edit draft, edit provider) => {
        with ui.View = edit provider { show(edit draft) }
      })
    }

    if ending is :interrupted or not state.is_day_over { return ending }
    close_day(edit state)
    state = open_day(options, list, local)
  }
}

fn open_day(options: Options, list: List<Entry>?, local: Zone) -> State {
  now = Clock.now()
  date = local.to_local(now).date
  closing = moment_of(local, LocalTime { date, time: options.closes })
  setup = Setup { counters: options.counters(), max_overtakes: options.overtakes }
  var file = options.save.map(folder => DayFile.new(folder.path(), date))
  day = load(edit file, date) else Day.new(setup)
  bookings = list.map(entries => bookings_on(date, entries, local))
  var state = State {
    app: App.new(day, bookings, local, closing, now),
    date,
    saver: file.map(loaded => Saver.new(loaded)),
  }

  if state.app.day.setup != setup {
    state.app.warn("Today keeps the counters and the overtaking limit that it began with.")
  }

  state
}

fn close_day(edit state: State) {
  edit saver = state.saver else return
  saver.finish(state.app.day, state.app.revision) catch e {
    fail Failure { message: "the last changes weren't saved: {e}" }
  }
}

fn read_list(file: Path) -> List<Entry> {
  contents = io.read(file) catch e { fail Failure { message: "can't read the bookings: {e}" } }
  booking_list.parse(contents) catch e {
    fail Failure { message: "line {e.number} of the bookings: {e.problem.message}" }
  }
}

fn bookings_on(date: Date, entries: [Entry], local: Zone) -> List<Booking> {
  entries
    .filter(entry => entry.booked_for.date == date)
    .map(entry => Booking { reference: entry.reference, time: moment_of(local, entry.booked_for) })
}

fn lock(folder: Path) -> io.Lock {
  storage.lock(folder) catch e {
    if e.reason is :busy {
      fail Failure { message: "another board is using that folder" }
    }

    fail Failure { message: "can't use that folder: {e}" }
  }
}

fn load(edit file: DayFile?, date: Date) -> Day? {
  edit kept = try file
  kept.load() catch e {
    fail Failure { message: "can't read {date}.json: {e.reason}" }
  }
}

// One pass of the view. The library makes several for each key or timer, and draws the last.
fn show(edit state: State) {
  now = Clock.now()
  if state.app.zone.to_local(now).date != state.date {
    state.is_day_over = true
    return ui.quit()
  }

  // A key is judged by what the room has seen, so the guard hears of that first.
  state.app.key_guard.note_draws(Draws.take_finished())
  revision = state.app.revision
  view.show(edit state.app, state.saver?.problem(), now)

  // Nothing is drawn until this pass ends, so a change is saved before the room sees it.
  if edit state.saver is some(saver) { saver.keep_up(state.app.day, state.app.revision) }

  // A frame that was held up may have got through during the save. The guard hears of it before it
  // hears of this pass, or else the rest of the save would count toward its calls' two seconds.
  state.app.key_guard.note_draws(Draws.take_finished())
  state.app.key_guard.note_pass(now, Clock.now(), has_changed_day: state.app.revision != revision)

  // This comes after the save, since a frame that's sent meanwhile is from an earlier pass.
  Draws.note_painted(state.app.day.board.counters)
}

// If a change of the clocks leaves a choice, this takes the later time.
fn moment_of(local: Zone, wall: LocalTime) -> Moment {
  match local.to_moment(wall) {
    :unique(moment) | :ambiguous(_, moment) | :skipped(_, moment) => moment
  }
}
