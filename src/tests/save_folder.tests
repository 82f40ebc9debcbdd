// A save folder that's shared, replaced or removed while a board is using it.
import io
import random
import tasks
import server/scenarios {
  HostProcess, becomes_true, main_host, read_file, start_command, write_file,
}
import /src/main
import ./helpers/machine { press, saved_so_far, screen, switch_off, switch_on, todays_file }

// Moves the save folder aside, and puts one in its place that has this for today.
fn replace_folder(contents: Text?) {
  main_host()
    .run_function(
      () => {
        io.remove_tree("aside")
        io.rename("days", "aside")
        io.make_folders("days")
      } catch e {
        panic("the folder couldn't be replaced: {e}")
      }
    )

  if contents is some(text) { write_file(todays_file(), text) }
}

test "a second board can't share the folder" with scenarios {
  scenarios.run(main.main, autostart: false, () => {
    first = switch_on("--save days")
    second = start_command("--save days")
    expect second.wait_for_exit(5s) == 1 and second.stderr().contains("another board")
    expect switch_off(first) == 0
  })
}

test "of two boards on a replaced folder, the later to save says that it can't" with scenarios {
  is_first_sooner = each(true, false)
  scenarios.run(main.main, autostart: false, () => {
    first = switch_on("--save days")
    press(first, "www", "Number 3 is issued")
    replace_folder(read_file(todays_file()))
    second = switch_on("--save days")
    (sooner, later) = if is_first_sooner { (first, second) } else { (second, first) }
    press(sooner, "w", "Number 4 is issued")
    saved = read_file(todays_file())
    expect saved?.count("walk_in") == 4
    press(later, "a", "Number 4 is issued")
    expect screen(later).contains("NOT SAVED: another board")
    _ = tasks.sleep(10s)
    expect not sooner.terminal_output().contains("NOT SAVED") and switch_off(sooner) == 0
    _ = tasks.sleep(10s)
    press(later, "w", "Number 5 is issued")
    expect screen(later).contains("NOT SAVED") and switch_off(later) == 1
    expect read_file(todays_file()) == saved
  })
}

test "whatever becomes of their folder, boards lose no family, and only one goes unwarned"
    with scenarios {
  seed = each(0..30)
  scenarios.run(main.main, autostart: false, () => {
    var rng = random.new(seed), boards: List<HostProcess> = [switch_on("--save days")]
    var backups = List<Text?>()
    for _ in 0..12 {
      backups.push(read_file(todays_file()))
      if boards.size < 3 and rng.chance(0.3) {
        // It's an exact copy, an older one or an empty folder.
        replace_folder(
          backups[if rng.chance(0.5) { backups.size - 1 } else { rng.below(backups.size) }]
        )
        boards.push(switch_on("--save days"))
      }

      // Some of the boards are typed into, at the same moment.
      before = saved_so_far()
      for board in boards {
        if rng.chance(0.5) {
          board.type_text(if rng.chance(0.5) { "w" } else { "a" })
        }
      }

      _ = tasks.sleep(4s)
      expect saved_so_far().starts_with(before)
      issued = saved_so_far().count("issue")
      if issued == 0 { continue }
      unwarned = boards.map(screen).filter(text => not text.contains("NOT SAVED"))
      expect unwarned.all(text => text.contains("last number issued: {issued} "))
      expect 1 <= unwarned.size and (unwarned.size == 1 or saved_so_far() == before)
    }
  })
}

test "a lone board goes on saving in a copy of its folder, or an empty one" with scenarios {
  is_copy = each(true, false)
  scenarios.run(main.main, autostart: false, () => {
    before = switch_on("--save days")
    press(before, "www", "Number 3 is issued")
    replace_folder(if is_copy { read_file(todays_file()) } else { none })
    _ = tasks.sleep(3s)
    press(before, "w", "Number 4 is issued")
    expect switch_off(before) == 0 and not before.terminal_output().contains("NOT SAVED")
    after = switch_on("--save days")
    press(after, "w", "Number 5 is issued")
    expect switch_off(after) == 0
  })
}

test "a lone board catches up if a number is issued before the copy is in place" with scenarios {
  scenarios.run(main.main, autostart: false, () => {
    board = switch_on("--save days")
    press(board, "www", "Number 3 is issued")
    contents = read_file(todays_file()) else panic("the day was saved")
    main_host().run_function(() => io.rename("days", "aside") catch e { panic("{e}") })
    press(board, "ww", "NOT SAVED")
    _ = tasks.sleep(5s)
    write_file(todays_file(), contents)
    expect becomes_true(5s, () => not screen(board).contains("NOT SAVED"))
    expect saved_so_far().count("issue") == 5 and switch_off(board) == 0
  })
}

test "a board whose file was put back to an older one saves once that's moved away" with scenarios {
  scenarios.run(main.main, autostart: false, () => {
    board = switch_on("--save days")
    press(board, "w", "Number 1 is issued")
    older = read_file(todays_file())
    press(board, "w", "Number 2 is issued")
    replace_folder(older)
    press(board, "", "NOT SAVED: another board or program has changed the day's file")
    replace_folder(none)
    expect switch_off(board) == 0 and saved_so_far().count("issue") == 2
  })
}

test "a save folder that's been removed isn't made again" with scenarios {
  scenarios.run(main.main, autostart: false, () => {
    board = switch_on("--save days")
    press(board, "www", "Number 3 is issued")
    main_host().run_function(() => io.remove_tree("days") catch e { panic("{e}") })
    press(board, "w", "Number 4 is issued")
    _ = tasks.sleep(5s)
    expect screen(board).contains("NOT SAVED") and switch_off(board) == 1
    expect not main_host().run_function(() => io.exists("days") catch e { panic("{e}") })
  })
}
