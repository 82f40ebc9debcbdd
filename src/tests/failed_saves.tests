// What the board does when it can't save.
import tasks
import server/scenarios { becomes_true, move_clock, power_loss, set_disk_fault }
import /src/main
import ./helpers/machine { press, saved_so_far, screen, switch_off, switch_on }

test "on a full disk the board carries on, warns, and saves when it can" with scenarios {
  scenarios.run(main.main, autostart: false, () => {
    board = switch_on("--save days")
    set_disk_fault(:full)
    press(board, "w", "NOT SAVED")
    press(board, "w", "Number 2 is issued")
    set_disk_fault(:ok)
    expect becomes_true(5s, () => not screen(board).contains("NOT SAVED"))
    power_loss()
    press(switch_on("--save days"), "w", "Number 3 is issued")
  })
}

test "a save that failed partway isn't mistaken for another board's" with scenarios {
  good_syncs = each(0..3)
  scenarios.run(main.main, autostart: false, () => {
    board = switch_on("--save days")
    press(board, "w", "Number 1 is issued")
    set_disk_fault(:error_after(good_syncs))
    press(board, "ww", "NOT SAVED")
    press(board, "w", "Number 4 is issued")
    set_disk_fault(:ok)
    expect becomes_true(5s, () => not screen(board).contains("NOT SAVED"))
    power_loss()
    press(switch_on("--save days"), "w", "Number 5 is issued")
  })
}

test "quitting with changes that can't be saved is a failure" with scenarios {
  scenarios.run(main.main, autostart: false, () => {
    board = switch_on("--save days")
    set_disk_fault(:full)
    press(board, "w", "NOT SAVED")
    expect switch_off(board) == 1
  })
}

test "changes that can't be saved as the day ends are a failure too" with scenarios {
  scenarios.run(main.main, autostart: false, () => {
    board = switch_on("--save days")
    set_disk_fault(:full)
    press(board, "w", "NOT SAVED")
    move_clock(24h)
    expect board.wait_for_exit(5s) == 1 and board.stderr().contains("last changes weren't saved")
  })
}

test "a signal in the middle of a save loses nothing" with scenarios {
  scenarios.run(main.main, autostart: false, () => {
    board = switch_on("--save days")
    press(board, "w", "Number 1 is issued")
    set_disk_fault(:slow(500ms))
    board.type_text("w")
    _ = tasks.sleep(each(250ms, 750ms))
    board.signal(:term)
    expect board.wait_for_exit(5s) is not none and board.stderr().is_empty()
    expect saved_so_far().count("issue") == 2
  })
}
