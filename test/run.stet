// Types into the built program, PROGRAM, on a terminal of its own, and checks what it draws.
import exec
import io
import net
import tasks
import time
import zone
import extra/tui

// Plays the program's output on `screen`, which is a terminal emulator, until that shows `text`.
fn wait_for(terminal: net.Conn, edit screen: tui.Pane, text: Str) {
  // A long queue keeps turning its pages, so the output alone never runs dry.
  deadline = Clock.monotonic() + 2m
  while not screen.frame(0).text().contains(text) {
    if Clock.monotonic() > deadline { panic("it didn't show {text}: {screen.frame(0).text()}") }
    output = tasks.limit_waits(10s, () => terminal.next()) catch _ { none }
    _ = screen.push(output else panic("it didn't show {text}, but {screen.frame(0).text()}"))
  }
}

// Starts the board, has `work` use it once it's showing, and quits.
fn with_board<E>(has_list: Bool, quit: Str, work: fn(net.Conn, edit tui.Pane) fails E) {
  program = Env.get("PROGRAM") else panic("PROGRAM isn't set")
  options = exec.Start {
    input: :terminal,
    output: :terminal,
    rows: 24,
    columns: 80,
    input_permit: exec.any_input(),
  }

  outcome = if has_list {
    exec.start("{program} --save days --bookings year.csv", options)
  } else {
    exec.start("{program} --save days", options)
  }

  :started(child) = outcome else panic("it didn't start")
  terminal = Exec.stream(child, :input) else panic("it has no terminal")
  var screen = tui.Pane.new(80, 24, 0)
  wait_for(terminal, edit screen, "NOW SERVING")
  work(terminal, edit screen)
  terminal.add(quit.bytes)

  // Read to the end, since it can't end while the terminal's buffer is full.
  while tasks.limit_waits(10s, () => terminal.next()) is not none {}
  if not exec.wait_for_end(child) is :exited(0) { panic("it didn't end cleanly") }
}

// Starts the board, types the keys, waits for it to show `expected`, and quits.
fn run_board(keys: Str, expected: Str, has_list: Bool = false, quit: Str = "qy") {
  with_board(has_list, quit, (terminal, edit screen) => {
    terminal.add(keys.bytes)
    wait_for(terminal, edit screen, expected)
  })
}

// Presses counter 2's key twice while the terminal's own flow control holds the output up.
fn double_key_while_held_up(terminal: net.Conn, edit screen: tui.Pane) {
  :ok(found) = Exec.modes(terminal) else panic("the terminal has no modes")
  var modes = copy found
  modes.set([:ixon], true)
  _ = Exec.set_modes(terminal, modes)
  (ctrl_s, ctrl_q) = ("\x13", "\x11")
  for (key, pause) in [(ctrl_s, 200ms), ("2", 1s), ("2", 2500ms), (ctrl_q, 0s)] {
    terminal.add(key.bytes)
    _ = tasks.sleep(pause)
  }

  wait_for(terminal, edit screen, "Too quick")
}

// Writes a year of 100 bookings a day. It starts early enough to have today in any time zone.
fn write_list() {
  var list = ""
  for day in -1..365 {
    first = time.date(Clock.now() + 24h * day).start_of_day() + 9h
    for slot in 0..100 {
      list.add("{zone.format("%Y-%m-%d,%H:%M", first + 4m * slot)},{slot}\r\n")
    }
  }

  io.save("year.csv", list)
}

// A very full room survives a restart.
fn main() {
  run_board("wwwa".repeat(75), "Documents queue: 298")
  run_board("w", "Number 301 is issued")
  run_board("H12\r", "Number 12's place is held")

  _ = tasks.sleep(2s)  // A counter can't finish sooner after its call.
  run_board("1b1\r", "Number 1 is sent back to Documents")
  run_board("uy", "That's undone")
  run_board("h1\x03", "Switch the board off?")
  run_board("\x1a", "That key did nothing")  // Ctrl-Z

  write_list()
  check_ins = List.filled_by(100, reference => "a{reference}\r").join("")
  run_board(check_ins, "Number 401 is issued", has_list: true)
  run_board("a99\r", "already checked in, as number 401", has_list: true, quit: "\x03y")

  run_board("t4d", "Counter 4 is moved to Documents", has_list: true)
  run_board("t1s", "→ Signing", has_list: true)
  run_board("uyu", "Counter 4 is moved to Documents", has_list: true, quit: "\x03y")

  with_board(has_list: false, quit: "qy", work: double_key_while_held_up)
}
