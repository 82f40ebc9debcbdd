// For tests that run the real main on a simulated machine, whose clock, disk and power they
// control.
import time
import extra/tui
import server/scenarios { HostProcess, becomes_true, move_clock, read_file, start_command }

pub fn switch_on(arguments: Str) -> HostProcess {
  board = start_command(arguments, has_terminal: true)
  press(board, "", "NOW SERVING")
  board
}

pub fn switch_off(board: HostProcess) -> Int? {
  board.type_text("qy")
  board.wait_for_exit(5s)
}

// Types the keys, and waits for the screen to show the text.
pub fn press(board: HostProcess, typed: Str, expected: Str) {
  board.type_text(typed)
  expect becomes_true(5s, () => screen(board).contains(expected))
}

pub fn screen(board: HostProcess) -> Text {
  var pane = tui.Pane.new(80, 24, 0)
  _ = pane.push(board.terminal_output().bytes)
  pane.frame(0).text()
}

// The counters' tiles, which lie between the heading and the queues.
pub fn drawn_tiles(board: HostProcess) -> Text {
  screen(board).cut_text("Documents queue").0.lines()[1..].join("\n")
}

// Sets the clock to this long after the start of 2027-03-01.
pub fn set_clock(time_of_day: Duration) {
  date = time.Date { year: 2027, month: 3, day: 1 }
  move_clock(date.start_of_day() + time_of_day - Clock.now())
}

pub fn todays_file() -> Text { "days/{time.date(Clock.now())}.json" }

// How many times a counter has finished, by the saved day.
pub fn finishes() -> Int? { read_file(todays_file())?.count("finish") }

// Today's file without its closing brackets, so that a later version starts with an earlier one.
pub fn saved_so_far() -> Text { (read_file(todays_file()) else "").trim_suffix("]}") }
