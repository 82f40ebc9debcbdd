// Decides when the day is saved. Families can't wait for a full disk, so after a failure the board
// carries on, says so and keeps trying.
import extra/term_ui as ui
import ./day { Day }
import ./storage { DayFile }

// How often a failed save is tried again, or a saved day's file is looked at.
const check_period = 2s

// Frozen time isn't a gap between keys, so retries with no pause would keep the keys refused.
const min_pause_after_failure = 1s

// What became of the latest revision of the day. `problem` is none if the file has it.
type Status { revision: Size = 0, problem: Text? = none }

pub type Saver { file: DayFile, status: Status = Status {}, paused_until: MonotonicTime? = none }

// Revision 0 is the day as it was loaded from that file, or an empty day.
pub fn Saver.new(take file: DayFile) -> Saver { Saver { file } }

// Returns none if the day is saved.
pub fn Saver.problem(self) -> Text? { @status.problem }

// Call this in each pass of the view. A new revision is saved at once, even during a pause.
pub fn Saver.keep_up(edit self, day: Day, revision: Size) {
  is_paused = @paused_until is some(time) and Clock.monotonic() < time
  is_check_due = ui.every("check the save", check_period) and not is_paused
  if revision == @status.revision and not is_check_due { return }

  {
    // With nothing to save, it still looks at the file, since another board may be issuing numbers.
    if @has_saved(revision) { _ = @file.read_own() } else { @write(day, revision) }
  } catch e {
    @status = Status { revision, problem: "{e}" }
    @paused_until = Clock.monotonic() + min_pause_after_failure
  }
}

// Makes a last try as the day closes, and fails if that leaves it unsaved.
pub fn Saver.finish(edit self, day: Day, revision: Size) {
  if not @has_saved(revision) { @write(day, revision) }
}

fn Saver.has_saved(self, revision: Size) -> Bool { @status == Status { revision, problem: none } }

fn Saver.write(edit self, day: Day, revision: Size) {
  @file.save(day)
  @status = Status { revision, problem: none }
}
