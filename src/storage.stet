// Keeps each day in a file of its own. The file holds the events and not the board, so that even
// one that's been edited by hand can only give a board that follows the rules.
import file_changes { Snapshot }
import io
import json { Json }
import time { Date }
import ./day { Day, Event, Setup }

data SavedDay { setup: Setup, events: List<Event> }
SavedDay is Json { is_saved = true }

pub data Unreadable { reason: LogLine }
pub data Changed {}

pub Changed is Shown {
  fn text(self) -> LogLine { "another board or program has changed the day's file" }
}

// One board's use of one day's file. The lock can't keep out a board that starts on a folder that's
// been put in this one's place, so a board only writes over what it has read or written itself.
pub type DayFile {
  path: Path,
  // The last of its own versions that the file is known to have had.
  known: List<u8>? = none,
  // What a failed save was writing, since that may still have gone through.
  attempted: List<u8>? = none,
}

spec fn DayFile.is_own(self, bytes: List<u8>) -> Bool { @known == bytes or @attempted == bytes }

// `save` writes such a file, and `load` gives the very same day back from it.
spec fn is_file_of(bytes: [u8], day: Day) -> Bool {
  json.spells(bytes, SavedDay { setup: day.setup, events: day.events })
}

pub fn DayFile.new(folder: Path, date: Date) -> DayFile {
  DayFile { path: "{folder}/{date.text()}.json" }
}

// Two boards on one folder would issue the same numbers, so each holds this while it runs.
pub fn lock(folder: Path) -> io.Lock {
  io.make_folders(folder)
  io.lock("{folder}/", wait: 0s)
}

// Returns none if nothing has been saved for that date.
pub fn DayFile.load(edit self) -> Day? {
  claim every day: Day {
    if any io.read(_, _) returned bytes { is_file_of(bytes, day) } {
      succeeds and result == some(day)
    }
  }

  claim every version: List<u8> {
    if @is_own(version) {
      (old self).is_own(version) or any io.read(_, _) returned bytes { bytes == version }
    }
  }

  bytes = io.read(@path) catch e {
    if e.reason is :missing { return none }
    fail Unreadable { reason: "{e}" }
  }

  @known = bytes
  saved = json.decode_saved<SavedDay>(bytes) catch e { fail Unreadable { reason: "{e}" } }
  Day.replay(saved.setup, saved.events) catch refusal {
    fail Unreadable { reason: "one of its events is impossible: {refusal.message}" }
  }
}

pub fn DayFile.save(edit self, day: Day) {
  claim before Snapshot.replace_if_unchanged(replaced, _, bytes, _) {
    is_file_of(bytes, day) and if replaced.bytes is some(lost) { (old self).is_own(lost) }
  }

  claim every version: List<u8> {
    if @is_own(version) { (old self).is_own(version) or is_file_of(version, day) }
  }

  claim if succeeds { Snapshot.replace_if_unchanged returned _ }
  claim never uses files except [files.read, Snapshot.replace_if_unchanged]

  found = @read_own()
  bytes = json.encode(SavedDay { setup: day.setup, events: day.events }).into_bytes()
  found.replace_if_unchanged(@path, bytes) catch e {
    if e.reason is :changed { fail Changed {} }
    (@known, @attempted) = (found.bytes else @known, bytes)
    fail e
  }

  (@known, @attempted) = (bytes, none)
}

// Fails if the file has something that this board didn't read or write. A missing one has nothing.
pub fn DayFile.read_own(self) -> Snapshot {
  found = file_changes.snapshot(@path)
  if found.bytes is some(bytes) and @known != bytes and @attempted != bytes { fail Changed {} }
  found
}
