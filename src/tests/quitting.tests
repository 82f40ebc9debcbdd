// Only a yes to the question about quitting takes the board off the screen.
import tasks
import server/scenarios { move_clock }
import /src/main
import ./helpers/machine { drawn_tiles, press, screen, switch_on }
import ./helpers/room { Room }
import ./helpers/terminal_text { ctrl_c, escape }

// What a program sends to give the terminal back to the shell.
const leave_screen = "\x1b[?1049l"

test "q asks first" {
  var room = Room.new()
  _ = room.press("qny")
  expect not room.session.has_quit()
  _ = room.press("qy")
  expect room.session.has_quit()
}

test "whatever is being asked, only a yes to the question about quitting quits" {
  opener = each("", "h1", "c", "c1u", "t", "t1", "j", "q")
  for code in 0..128 {
    var room = Room.new()
    key = Char(u8(code))
    _ = room.press("w{opener}{key}{key}")
    expect room.session.has_quit() == (opener == "q" and key is 'y' | 'Y')
  }
}

test "Ctrl-C asks before it switches the board off" with scenarios {
  arguments = each("", "--save days")
  scenarios.run(main.main, autostart: false, () => {
    board = switch_on(arguments)
    press(board, "ww", "Number 2 is issued")
    serving = drawn_tiles(board)
    for key in [ctrl_c, ctrl_c, "1"] {
      board.type_text(key)
      expect board.wait_for_exit(3s) is none and screen(board).contains("Switch the board off?")
    }

    press(board, "n", "q quit")
    expect drawn_tiles(board) == serving
    board.type_text("h1{ctrl_c}y")
    expect board.wait_for_exit(5s) == 0
  })
}

test "no key stops the board as the day changes" with scenarios {
  key = Char(u8(each(0..128)))
  scenarios.run(main.main, autostart: false, () => {
    board = switch_on("")
    press(board, "w", "Number 1 is issued")
    move_clock(24h)
    board.type_text("{key}")
    expect board.wait_for_exit(3s) is none
    press(board, "a", "Number 1 is issued (appointment)")
  })
}

test "whenever it's typed, no key but a yes to quitting takes the board off the screen"
    with scenarios {
  (opener, clock_change) = each(("", 0h), ("h1", 0h), ("t1", 0h), ("q", 0h), ("", 24h))
  scenarios.run(main.main, autostart: false, () => {
    board = switch_on("--save days")
    for code in 0..128 {
      key = Char(u8(code))
      if opener == "q" and key is 'y' | 'Y' { continue }
      board.type_text("{escape}w{opener}")
      _ = tasks.sleep(100ms)
      move_clock(clock_change)
      board.type_text("{key}")
      expect board.wait_for_exit(100ms) is none
      expect not board.terminal_output().contains(leave_screen)
    }

    board.type_text("{ctrl_c}y")
    expect board.wait_for_exit(5s) == 0 and board.terminal_output().contains(leave_screen)
  })
}
