// Decides when a counter's key is refused as "Too quick". A press that wasn't meant for the call
// that the counter now has would send that family past its step unseen.
//
// `is_too_quick` is the rule. The `note_` methods are told what's typed and what's drawn.
import ./board { Call, Counter }
import ./draws { Draw }
import ./keys { Key }
import ./prompt { Prompt, parse_step }
import ./ticket { CounterId }

// Nobody is served this quickly.
const min_service_time = 2s

// A key that's held down repeats at least this often.
const key_repeat_time = 700ms

// A call that's on the screen.
pub data ShownCall { call: Call, since: Moment }

pub type KeyGuard {
  // What each counter's tile has. This is behind the day while the screen is held up.
  pub readonly shown: List<ShownCall?>,
  last_presses: Map<CounterId, Moment> = Map(),
  // Digits that run on from this moment weren't typed to free a counter that's on the screen.
  stray_digits_at: Moment? = none,
}

// Any calls that these counters have were shown by an earlier run.
pub fn KeyGuard.new(counters: [Counter]) -> KeyGuard {
  KeyGuard {
    shown: counters.map(counter => {
      counter.call.map(call => ShownCall { call, since: call.announced })
    }),
  }
}

// Judges a counter's key, with no question open. `call` is the one that it would finish. Even a
// press that's refused is remembered, so that a run of them is refused to its end.
pub fn KeyGuard.admit(edit self, counter: CounterId, call: Call?, now: Moment) -> Bool {
  is_refused = @is_too_quick(counter, call, now)
  if @is_running_on(now) { @stray_digits_at = now }
  @last_presses[counter] = now
  not is_refused
}

fn KeyGuard.is_too_quick(self, counter: CounterId, call: Call?, now: Moment) -> Bool {
  (call is some(current) and @is_too_new(counter, current, now))
    or @is_held_down(counter, now)
    or @is_running_on(now)
}

// The call hasn't been on the screen for long enough to be served, or hasn't reached it at all.
fn KeyGuard.is_too_new(self, counter: CounterId, call: Call, now: Moment) -> Bool {
  since = @shown_since(counter, call) else return true
  is_within(min_service_time, call.announced, now) or is_within(min_service_time, since, now)
}

// A key that stays down would otherwise finish another family every two seconds.
fn KeyGuard.is_held_down(self, counter: CounterId, now: Moment) -> Bool {
  @last_presses.get(counter) is some(time) and is_within(key_repeat_time, time, now)
}

// The digit is left over from the answer to a question, or was typed during a slow change.
fn KeyGuard.is_running_on(self, now: Moment) -> Bool {
  @stray_digits_at is some(time) and is_within(key_repeat_time, time, now)
}

// Call this for each key that's typed while a question is open.
pub fn KeyGuard.note_answer(edit self, question: Prompt, key: Key, now: Moment) {
  // A key that's still down when the question closes mustn't seem new then.
  if key is :digit(digit) and digit > 0 {
    counter = digit - 1
    is_chosen_to_move = question is :counter_to_move and counter < @shown.size
    if is_chosen_to_move or @is_held_down(counter, now) { @last_presses[counter] = now }
  }

  if acts_without_enter(question, key) { @stray_digits_at = now }
}

// More digits may follow such an answer, as when c12 is typed for x12.
fn acts_without_enter(question: Prompt, key: Key) -> Bool {
  match (question, key) {
    (:counter_to_switch, :digit(digit)) => digit > 0
    (:step_for(_), :letter(letter)) => parse_step(letter) is not none
    else => false
  }
}

// Call this with the frames that have reached the screen, in order.
pub fn KeyGuard.note_draws(edit self, finished: [Draw]) {
  for draw in finished {
    @leave_out_freeze(draw.start, draw.end)
    @shown = List.filled_by(draw.counters.size, id => {
      call = try draw.counters[id].call
      some(ShownCall { call, since: @shown_since(id, call) else draw.end })
    })
  }
}

// Call this after each pass of the view. No key is read during one, and a save can make it long.
pub fn KeyGuard.note_pass(edit self, start: Moment, end: Moment, has_changed_day: Bool) {
  @leave_out_freeze(start, end)

  // A digit that was typed before a slow change could be drawn wasn't meant for the calls it made.
  if has_changed_day and end - start >= key_repeat_time { @stray_digits_at = end }
}

// Keys that pile up while the screen is frozen arrive late, so that time isn't a gap between them,
// or between a call and its key.
fn KeyGuard.leave_out_freeze(edit self, start: Moment, end: Moment) {
  for _, edit time in @last_presses { time = after_freeze(time, start, end) }
  if edit @stray_digits_at is some(time) { time = after_freeze(time, start, end) }
  for edit tile in @shown {
    if edit tile is some(shown) { shown.since = after_freeze(shown.since, start, end) }
  }
}

// A save can come in the middle of a hold-up, so a time may be within the freeze already.
fn after_freeze(time: Moment, start: Moment, end: Moment) -> Moment {
  if time <= start { time + (end - start) } else { max(time, end) }
}

// Returns none if the counter's tile doesn't have that call.
fn KeyGuard.shown_since(self, counter: CounterId, call: Call) -> Moment? {
  some(some(shown)) = @shown.get(counter) else return none
  if shown.call == call { shown.since } else { none }
}

// Either time may be the later, since the clock can be corrected between two keys.
fn is_within(limit: Duration, one: Moment, other: Moment) -> Bool {
  one - other < limit and other - one < limit
}
