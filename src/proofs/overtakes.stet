// Why the counts of overtakes stay exact as the counters call, one after another.
part of rules

pub spec fn new_calls_are_below(was: [Ticket], now: [Ticket], counter: Int) -> Bool {
  every id, ticket in now {
    if is_newly_called(was, now, id) and ticket.status is :called(at) { at < counter }
  }
}

// Just `next` is called, and it overtakes each senior family in its line.
pub spec fn is_one_call(was: [Ticket], now: [Ticket], next: Int, counter: Int) -> Bool {
  now.size == was.size
    and 0 <= next < was.size
    and was[next].status is :waiting
    and now[next].status is :called(at)
    and at == counter
    and every id, ticket in was {
      is_ahead = id < next and ticket.status is :waiting and ticket.step == was[next].step
      now[id].step == ticket.step
        and now[id].kind == ticket.kind
        and (id == next or now[id].status == ticket.status)
        and now[id].overtaken == ticket.overtaken + (if is_ahead { 1 } else { 0 })
        and (not is_ahead or (ticket.kind is :walk_in and was[next].kind is :appointment))
    }
}

pub proof fn one_call_keeps_counts(
  was: [Ticket],
  middle: [Ticket],
  now: [Ticket],
  next: Int,
  counter: Int,
) {
  require only_calls(was, middle), new_calls_are_below(was, middle, counter)
  require counts_only_overtakes(was, middle), is_one_call(middle, now, next, counter)
  claim counts_only_overtakes(was, now)

  prove every senior in 0..now.size {
    range_list(0, now.size).count(junior => is_overtaken(was, now, senior, junior))
      == range_list(0, now.size).count(junior => is_overtaken(was, middle, senior, junior))
        + now[senior].overtaken
        - middle[senior].overtaken
  } by {
    one_call_adds_one(was, middle, now, next, counter, senior, now.size)
  }
}

proof fn one_call_adds_one(
  was: [Ticket],
  middle: [Ticket],
  now: [Ticket],
  next: Int,
  counter: Int,
  senior: Int,
  end: Int,
) {
  require only_calls(was, middle), new_calls_are_below(was, middle, counter)
  require is_one_call(middle, now, next, counter), 0 <= senior < now.size, 0 <= end <= now.size
  claim range_list(0, end).count(junior => is_overtaken(was, now, senior, junior))
    == range_list(0, end).count(junior => is_overtaken(was, middle, senior, junior))
      + (if next < end { now[senior].overtaken - middle[senior].overtaken } else { 0 })

  if end > 0 {
    one_call_adds_one(was, middle, now, next, counter, senior, end - 1)
  }
}

pub proof fn every_pass_is_counted(was: [Ticket], now: [Ticket]) {
  require calls_by_seniority(was, now), counts_only_overtakes(was, now)
  claim counts_overtakes(was, now)
}
