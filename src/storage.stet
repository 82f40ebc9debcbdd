// Keeps each day in a file of its own. The file holds the events and not the board, so that even
// one that's been edited by hand can only give a board that follows the rules.
import io
import json { Json }
import time { Date }
import ./day { Day, Event, Setup }

data SavedDay { setup: Setup, events: List<Event> }
SavedDay is Json { is_saved = true }

pub data Unreadable { reason: LogLine }

// `save` writes such a file, and `load` gives the very same day back from it.
spec fn is_file_of(bytes: [u8], day: Day) -> Bool {
  json.spells(bytes, SavedDay { setup: day.setup, events: day.events })
}

fn file_for(folder: Path, date: Date) -> Path { "{folder}/{date.text()}.json" }

// Two boards on one folder would issue the same numbers, so each holds this while it runs.
pub fn lock(folder: Path) -> io.Lock {
  io.make_folders(folder)
  io.lock("{folder}/", wait: 0s)
}

// Returns none if nothing has been saved for that date.
pub fn load(folder: Path, date: Date) -> Day? {
  claim every day: Day {
    if any io.read(_, _) returned bytes { is_file_of(bytes, day) } {
      succeeds and result == some(day)
    }
  }

  bytes = io.read(file_for(folder, date)) catch e {
    if e.reason is :missing { return none }
    fail Unreadable { reason: "{e}" }
  }

  saved = json.decode_saved<SavedDay>(bytes) catch e { fail Unreadable { reason: "{e}" } }
  Day.replay(saved.setup, saved.events) catch refusal {
    fail Unreadable { reason: "one of its events is impossible: {refusal.message}" }
  }
}

pub fn save(folder: Path, date: Date, day: Day) {
  claim before io.save(_, bytes, _) { is_file_of(bytes, day) }
  claim if succeeds { io.save returned _ }

  io.save(file_for(folder, date), json.encode(SavedDay { setup: day.setup, events: day.events }))
}
