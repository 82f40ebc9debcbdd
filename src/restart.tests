// These tests run the real main on a simulated machine, whose clock and power they control.
import extra/tui
import server/scenarios { HostProcess, becomes_true, move_clock, start_command }
import ./main

fn screen(board: HostProcess) -> Text {
  var pane = tui.Pane.new(80, 24, 0)
  _ = pane.push(board.terminal_output().bytes)
  pane.frame(0).text()
}

// Types the keys, and waits for the screen to show the text.
fn press(board: HostProcess, typed: Str, expected: Str) {
  board.type_text(typed)
  expect becomes_true(5s, () => screen(board).contains(expected))
}

fn switch_on(arguments: Str) -> HostProcess {
  board = start_command(arguments, has_terminal: true)
  press(board, "", "NOW SERVING")
  board
}

fn switch_off(board: HostProcess) -> Int? {
  board.type_text("qy")
  board.wait_for_exit(5s)
}

test "a board that's left on overnight starts again at number 1" with scenarios {
  scenarios.run(main.main, autostart: false, () => {
    board = switch_on("")
    press(board, "www", "Documents queue: 1")
    move_clock(24h)
    press(board, "", "Documents queue: 0")
    press(board, "w", "Number 1 is issued")
    expect switch_off(board) == 0
  })
}
