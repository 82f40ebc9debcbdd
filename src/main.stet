// now-serving
//
// Shows a birth registry's queue on the terminal until the staff quit.
import cli
import io
import screen_io { ScreenIo }
import system
import terminal
import time { TimeOfDay }
import zone { LocalTime, Zone }
import extra/term_ui as ui
import ./app { App }
import ./day { Day, Setup }
import ./ticket { Step }
import ./view

// Calls families through a birth registry's counters.
data Options {
  documents: CounterCount = 2,  // counters that check documents
  clerks: CounterCount = 2,  // clerks' counters
  officers: CounterCount = 1,  // signing officers' counters
  overtakes: Size = 2,  // how often appointments may overtake one walk-in
  closes: TimeOfDay = TimeOfDay { hour: 16, minute: 0, second: 0, ms: 0 },  // the closing time
} where documents + clerks + officers <= 9, "the keys 1 to 9 allow nine counters in all"

Options is cli.Cli { closes as "--closes HH:MM" }

type CounterCount = Int where 1 <= it <= 7

fn Options.counters(self) -> List<Step> {
  List.filled(@documents, Step.documents)
    + List.filled(@clerks, Step.clerk)
    + List.filled(@officers, Step.signing)
}

// How long the program has to finish after a signal such as SIGTERM.
const time_to_stop = 5s

// Esc and a quick second key are two keys here, and not Alt.
const screen_options = ui.Options { uses_mouse: false, uses_alt: false }

// Takes over the terminal, runs the view until it ends, and then puts the terminal back.
fn run_on_screen(edit app: App) -> ui.Ending {
  (ending, received) = terminal.full_screen(time_to_stop, screen => with ScreenIo = screen.io() {
    ui.run(edit app, screen_options, (edit draft, edit provider) => with ui.View = edit provider {
      view.show(edit draft, Clock.now())
    })
  })

  // If a signal stopped the program, it exits by that signal once main has returned.
  if received is some(signal) { Signals.exit_with_signal(signal) }
  ending
}

// If a change of the clocks leaves a choice, this takes the later time.
fn moment_of(local: Zone, wall: LocalTime) -> Moment {
  match local.to_moment(wall) {
    :unique(moment) | :ambiguous(_, moment) | :skipped(_, moment) => moment
  }
}

fn main() -> u8 {
  options = cli.read<Options>("now-serving") catch e { return cli.report(e) }
  local = zone.local(system.time_zone()) catch e { return io.report(2, "now-serving: {e}") }
  now = Clock.now()
  closing = moment_of(local, LocalTime { date: local.to_local(now).date, time: options.closes })
  var app = App.new(
    Day.new(Setup { counters: options.counters(), max_overtakes: options.overtakes }),
    local,
    closing,
    now,
  )
  ending = run_on_screen(edit app) catch e {
    return io.report(1, "now-serving: can't use the terminal: {e}")
  }

  match ending {
    :quit => 0
    :interrupted => 130  // as a shell reports Ctrl-C
  }
}
