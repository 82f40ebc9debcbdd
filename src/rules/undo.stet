// The terms of the claims about undo.
part of rules

spec fn is_permanent(event: Event) -> Bool {
  event.action is :issue(_) | :check_in(_) | :promote | :recall | :repeat_call(_)
}

pub spec fn is_event_to_undo(events: [Event], at: Int) -> Bool {
  0 <= at < events.size
    and not is_permanent(events[at])
    and every later in at + 1..events.size { is_permanent(events[later]) }
}

pub spec fn is_send_back_to_undo(events: [Event], id: Int) -> Bool {
  any at, event in events {
    is_event_to_undo(events, at) and event.action is :send_back(named) and named == id
  }
}

pub spec fn is_move_to_undo(events: [Event], counter: Int) -> Bool {
  any at, event in events {
    is_event_to_undo(events, at) and is_move_of(event.action, counter)
  }
}

// An undo moves a family on only if it takes back the sending back of that family, and by one step.
pub spec fn advances_only_the_sent_back(
  events: [Event],
  before: [Ticket],
  after: [Ticket],
) -> Bool {
  every id in 0..after.size {
    progress(after, id) <= progress(before, id)
      or (progress(after, id) == progress(before, id) + 1 and is_send_back_to_undo(events, id))
  }
}

pub spec fn only_adds_repeats(before: [Event], after: [Event]) -> Bool {
  before.is_prefix_of(after)
    and every at in before.size..after.size { after[at].action is :repeat_call(_) }
}

pub spec fn takes_back_one_event(before: [Event], after: [Event]) -> Bool {
  at = before.find_last_where(event => not is_permanent(event)) else return after == before
  only_adds_repeats(before[..at] + before[at + 1..], after)
}
