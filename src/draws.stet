// Notes when each frame reaches the terminal, since flow control can hold one up for any time.
import screen_io { ScreenIo }
import ./board { Counter }

// A frame that had these counters. The terminal was offered it at `start`, and had it by `end`.
pub data Draw { counters: List<Counter>, start: Moment, end: Moment }

pub shared port Draws = DrawLog { note_painted, painted, add, take_finished }

pub type DrawLog { counters: List<Counter> = [], finished: List<Draw> = [] }

pub fn DrawLog.new() -> DrawLog { DrawLog {} }

// The view says what its next frame has. It goes on running while an earlier one is held up.
pub fn DrawLog.note_painted(edit self, take counters: List<Counter>) { @counters = counters }

fn DrawLog.painted(self) -> List<Counter> { @counters }

fn DrawLog.add(edit self, take draw: Draw) { @finished.push(draw) }

pub fn DrawLog.take_finished(edit self) -> List<Draw> { replace(edit @finished, []) }

// Passes everything on to the real screen, and adds each frame to `Draws`.
pub data LoggedScreen {}

pub LoggedScreen is ScreenIo {
  forward size, palette, is_full_screen, hold, release, write, read, wait_for_resize, suspend

  fn draw(self, text: Str) -> ScreenIo.draw {
    counters = Draws.painted()
    start = Clock.now()
    outcome = ScreenIo.draw(text)
    if outcome is :done { Draws.add(Draw { counters, start, end: Clock.now() }) }
    outcome
  }
}
