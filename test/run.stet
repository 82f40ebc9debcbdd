// Types into the built program, PROGRAM, on a terminal of its own, and checks what it draws.
import exec
import io
import net
import tasks
import time
import zone
import extra/tui

// Plays the program's output on `screen`, which is a terminal emulator, until that shows `text`.
fn wait_for(terminal: net.Conn, edit screen: tui.Pane, text: Str) {
  while not screen.frame(0).text().contains(text) {
    output = tasks.limit_waits(10s, () => terminal.next()) catch _ { none }
    _ = screen.push(output else panic("it didn't show {text}, but {screen.frame(0).text()}"))
  }
}

// Starts the board, types the keys, waits for it to show `expected`, and quits.
fn run_board(keys: Str, expected: Str, has_list: Bool = false, quit: Str = "qy") {
  program = Env.get("PROGRAM") else panic("PROGRAM isn't set")
  options = exec.Start {
    input: :terminal,
    output: :terminal,
    rows: 24,
    columns: 80,
    input_permit: exec.any_input(),
  }

  outcome = if has_list {
    exec.start("{program} --save days --bookings year.csv", options)
  } else {
    exec.start("{program} --save days", options)
  }

  :started(child) = outcome else panic("it didn't start")
  terminal = Exec.stream(child, :input) else panic("it has no terminal")
  var screen = tui.Pane.new(80, 24, 0)
  wait_for(terminal, edit screen, "NOW SERVING")
  terminal.add(keys.bytes)
  wait_for(terminal, edit screen, expected)
  terminal.add(quit.bytes)

  // Read to the end, since it can't end while the terminal's buffer is full.
  while tasks.limit_waits(10s, () => terminal.next()) is not none {}
  if not exec.wait_for_end(child) is :exited(0) { panic("it didn't end cleanly") }
}

// Writes a year of 100 bookings a day. It starts early enough to have today in any time zone.
fn write_list() {
  var list = ""
  for day in -1..365 {
    first = time.date(Clock.now() + 24h * day).start_of_day() + 9h
    for slot in 0..100 {
      list.add("{zone.format("%Y-%m-%d,%H:%M", first + 4m * slot)},{slot}\r\n")
    }
  }

  io.save("year.csv", list)
}

// A very full room survives a restart.
fn main() {
  run_board("wwwa".repeat(75), "Documents queue: 298")
  run_board("w", "Number 301 is issued")
  run_board("H12\r", "Number 12's place is held")

  _ = tasks.sleep(2s)  // A counter can't finish sooner after its call.
  run_board("1b1\r", "Number 1 is sent back to Documents")
  run_board("uy", "That's undone")
  run_board("h1\x03", "Switch the board off?")

  write_list()
  check_ins = List.filled_by(100, reference => "a{reference}\r").join("")
  run_board(check_ins, "Number 401 is issued", has_list: true)
  run_board("a99\r", "already checked in, as number 401", has_list: true, quit: "\x03y")

  run_board("t4d", "Counter 4 is moved to Documents", has_list: true)
  run_board("t1s", "→ Signing", has_list: true)
  run_board("uyu", "Counter 4 is moved to Documents", has_list: true, quit: "\x03y")
}
