// What changes when the date does.
import server/scenarios { becomes_true, move_clock }
import /src/main
import ./helpers/machine { drawn_tiles, press, screen, switch_off, switch_on }

test "a board that's left on overnight starts again at number 1" with scenarios {
  scenarios.run(main.main, autostart: false, () => {
    board = switch_on("")
    press(board, "www", "Documents queue: 1")
    move_clock(24h)
    press(board, "", "Documents queue: 0")
    press(board, "w", "Number 1 is issued")
    expect switch_off(board) == 0
  })
}

test "new options wait for the next day" with scenarios {
  scenarios.run(main.main, autostart: false, () => {
    first = switch_on("--save days")
    press(first, "w", "Number 1 is issued")
    expect switch_off(first) == 0
    second = switch_on("--save days --clerks 3")
    press(second, "", "Today keeps the counters")
    press(second, "", "1-5 counter finished")
    move_clock(24h)
    press(second, "", "1-6 counter finished")
    expect switch_off(second) == 0
  })
}

test "a move is saved, and lasts until the date changes" with scenarios {
  scenarios.run(main.main, autostart: false, () => {
    before = switch_on("--save days")
    opening_tiles = drawn_tiles(before)
    press(before, "t4d", "Counter 4 is moved to Documents.")
    moved_tiles = drawn_tiles(before)
    expect moved_tiles != opening_tiles and switch_off(before) == 0
    after = switch_on("--save days")
    expect drawn_tiles(after) == moved_tiles and not screen(after).contains("Today keeps")
    press(after, "www", "Number 3 is issued")
    press(after, "t4s", "Counter 4 moves to Signing once number 3 finishes Documents.")
    move_clock(24h)
    expect becomes_true(5s, () => drawn_tiles(after) == opening_tiles)
    expect switch_off(after) == 0
  })
}
