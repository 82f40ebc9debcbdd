// Keeps each day in a file of its own. The file holds the events and not the board, so that even
// one that's been edited by hand can only give a board that follows the rules.
import io
import json { Json }
import time { Date }
import ./day { Day, Event, Setup }

data SavedDay { setup: Setup, events: List<Event> }
SavedDay is Json { is_saved = true }

pub data Unreadable { reason: LogLine }

fn file_for(folder: Path, date: Date) -> Path { "{folder}/{date.text()}.json" }

// Two boards on one folder would issue the same numbers, so each holds this while it runs.
pub fn lock(folder: Path) -> io.Lock {
  io.make_folders(folder)
  io.lock("{folder}/", wait: 0s)
}

// Returns none if nothing has been saved for that date.
pub fn load(folder: Path, date: Date) -> Day? {
  bytes = io.read(file_for(folder, date)) catch e {
    if e.reason is :missing { return none }
    fail Unreadable { reason: "{e}" }
  }

  saved = json.decode_saved<SavedDay>(bytes) catch e { fail Unreadable { reason: "{e}" } }
  Day.replay(saved.setup, saved.events) catch refusal {
    fail Unreadable { reason: "one of its events is impossible: {refusal.message}" }
  }
}

pub fn save(folder: Path, date: Date, day: Day) {
  io.save(file_for(folder, date), json.encode(SavedDay { setup: day.setup, events: day.events }))
}
