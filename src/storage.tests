import random
import system { FakeDisk }
import ./tests/helpers/random_days { random_action, random_pause, random_setup }

with Fs, Disk, FileInfo, FileControl = FakeDisk.new()

test "a day is loaded just as it was saved, undos included" (seed: Int) {
  var rng = random.new(seed), now = Clock.now()
  var day = Day.new(random_setup(edit rng))
  date = time.date(now)
  var file = DayFile.new("days", date)
  for _ in 0..10 {
    for _ in 0..20 {
      now += random_pause(edit rng)
      if rng.chance(0.1) {
        day.undo(now) catch _ {}
      } else {
        day.apply(random_action(edit rng, day.board, now), now) catch _ {}
      }
    }

    _lock = lock("days")
    file.save(day)
    var reopened = DayFile.new("days", date)
    expect reopened.load() == day
  }
}

test "a file that can't be read doesn't start the day again at number 1" {
  var file = DayFile.new("days", time.date(Clock.now()))
  io.make_folders(file.path)
  expect file.load() fails Unreadable { .. }
}
