// What each key does.
import extra/term_ui as ui
import extra/tui
import ./app { App }
import ./prompt { NumberCommand, parse_step }
import ./rules

pub type Digit = Int where 0 <= it <= 9

// A letter is in lower case, so that Caps Lock changes nothing.
pub type Key = digit(Digit) | letter(Char) | enter | backspace | escape | ctrl_c | other

pub fn listen(edit app: App, now: Moment) {
  ui.on_event(event => {
    key = key_of(event) else return false
    if app.prompt is some(:quit) and key is :letter('y') { ui.quit() }
    press(edit app, key, now)
    true
  })
}

// Returns none for what isn't a key, and for Ctrl-L, at which the library redraws the screen.
fn key_of(event: tui.Event) -> Key? {
  match event {
    :key(:char('c'), :ctrl) => :ctrl_c
    :key(:char('l'), :ctrl) => none
    :key(:char(typed), :plain) => if typed.to_digit(10) is some(digit) {
      :digit(digit)
    } else {
      :letter(typed.lower_ascii())
    }
    :key(:enter, _) => :enter
    :key(:backspace, _) => :backspace
    :key(:escape, _) => :escape
    :key(_, _) | :unknown(_) => :other
    :mouse(_) | :paste(_) | :focus_gained | :focus_lost | :answer(_, _) => none
  }
}

// The key of that family's own counter, with no question open, once its call is on the screen, and
// not within two seconds of the call or of its being shown.
spec fn is_key_to_finish(app: App, key: Key, now: Moment, id: Int) -> Bool {
  app.prompt is none
    and key is :digit(digit)
    and app.day.board.counters.get(digit - 1)?.call is some(call)
    and call.ticket == id
    and (now - call.announced >= 2s or call.announced - now >= 2s)
    and app.key_guard.shown.get(digit - 1) is some(some(shown))
    and shown.call == call
    and (now - shown.since >= 2s or shown.since - now >= 2s)
}

spec fn is_key_to_undo_send_back(app: App, key: Key, id: Int) -> Bool {
  app.prompt is some(:undo(_))
    and key is :letter('y')
    and rules.is_send_back_to_undo(app.day.events, id)
}

spec fn is_key_to_move(app: App, key: Key, counter: Int) -> Bool {
  app.prompt is some(:step_for(named)) and named == counter and key is :letter('d' | 'c' | 's')
}

spec fn is_key_to_undo_move(app: App, key: Key, counter: Int) -> Bool {
  app.prompt is some(:undo(_))
    and key is :letter('y')
    and rules.is_move_to_undo(app.day.events, counter)
}

pub fn press(edit app: App, key: Key, now: Moment) {
  claim every id in 0..app.day.board.tickets.size {
    before = rules.progress(old app.day.board.tickets, id)
    after = rules.progress(app.day.board.tickets, id)
    may_advance =
      is_key_to_finish(old app, key, now, id) or is_key_to_undo_send_back(old app, key, id)
    after <= before or (after == before + 1 and may_advance)
  }

  claim every id: Int {
    rules.step_of(app.day.board, id) == rules.step_of(old app.day.board, id)
      or is_key_to_move(old app, key, id)
      or is_key_to_undo_move(old app, key, id)
  }

  claim rules.new_calls_start_at(old app.day.board.counters, app.day.board.counters, now)
  claim rules.demotes_only_the_withdrawn(old app.day.board.tickets, app.day.board.tickets)
  claim if key is :ctrl_c { app.prompt is some(:quit) and app.day == old app.day }

  // Whatever letter was meant to start a command, the digits after it aren't counters' keys.
  claim if old app.prompt is none
      and key is not :digit(1..=9) | :letter('w' | 'a') | :enter | :escape {
    app.prompt is not none
  }

  claim if old app.prompt is some(:digits(_, _) | :stray_key) and key is not :enter | :escape {
    app.prompt is not none
  }

  claim if old app.prompt is some(:counter_to_move | :step_for(_)) and key is :digit(_) {
    app.prompt is some(:counter_to_move | :step_for(_)) and app.day == old app.day
  }

  if app.prompt is some(question) { app.key_guard.note_answer(question, key, now) }

  match (app.prompt, key) {
    (_, :ctrl_c) => app.ask(:quit)
    (_, :escape) | (none | some(:stray_key), :enter) => app.cancel()
    (none, :digit(digit)) if digit > 0 => app.free_counter(digit - 1, now)
    (none | some(:stray_key), :letter(letter)) => start_command(edit app, letter, now)
    (none, _) => app.ask(:stray_key)
    (some(:digits(_, _)), :digit(digit)) => app.type_digit(digit)
    (some(:digits(_, _)), :backspace) => app.erase_digit()
    (some(:digits(_, _)), :enter) => app.enter_digits(now)
    (some(:counter_to_switch), :digit(digit)) if digit > 0 => app.open_or_close(digit - 1, now)
    (some(:counter_to_move), :digit(digit)) => app.choose_counter_to_move(digit)
    (some(:step_for(counter)), :letter(letter)) if parse_step(letter) is some(step) =>
      app.move_counter(counter, step, now)
    (some(:undo(_)), :letter('y')) => app.undo(now)
    (some(:undo(_) | :quit), :letter('n')) => app.cancel()
    else => {}
  }
}

fn start_command(edit app: App, letter: Char, now: Moment) {
  match letter {
    'w' => app.issue(:walk_in, now)
    'a' if app.bookings is not none => app.ask(:digits(:reference, ""))
    'a' => app.issue(:appointment, now)
    'c' => app.ask(:counter_to_switch)
    't' => app.ask(:counter_to_move)
    'u' => app.ask_to_undo()
    'q' => app.ask(:quit)
    else => match NumberCommand.all.first_where(command => command.key == letter) {
      some(command) => app.ask(:digits(:number(command), ""))
      none => app.ask(:stray_key)
    }
  }
}
