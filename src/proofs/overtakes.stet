// Why the counts of overtakes stay exact as the counters call, one after another.
part of rules

pub spec fn new_calls_are_below(before: [Ticket], after: [Ticket], counter: Int) -> Bool {
  every id, ticket in after {
    if is_newly_called(before, after, id) and ticket.status is :called(at) { at < counter }
  }
}

// Just `next` is called, and it overtakes each senior family in its line.
pub spec fn is_one_call(before: [Ticket], after: [Ticket], next: Int, counter: Int) -> Bool {
  after.size == before.size
    and 0 <= next < before.size
    and before[next].status is :waiting
    and after[next].status is :called(at)
    and at == counter
    and every id, ticket in before {
      is_ahead = id < next and ticket.status is :waiting and ticket.step == before[next].step
      after[id].step == ticket.step
        and after[id].kind == ticket.kind
        and (id == next or after[id].status == ticket.status)
        and after[id].overtaken == ticket.overtaken + (if is_ahead { 1 } else { 0 })
        and (not is_ahead or (ticket.kind is :walk_in and before[next].kind is :appointment))
    }
}

pub proof fn one_call_keeps_counts(
  before: [Ticket],
  middle: [Ticket],
  after: [Ticket],
  next: Int,
  counter: Int,
) {
  require only_calls(before, middle), new_calls_are_below(before, middle, counter)
  require counts_only_overtakes(before, middle), is_one_call(middle, after, next, counter)
  claim counts_only_overtakes(before, after)

  prove every senior in 0..after.size {
    range_list(0, after.size).count(junior => is_overtaken(before, after, senior, junior))
      == range_list(0, after.size).count(junior => is_overtaken(before, middle, senior, junior))
        + after[senior].overtaken
        - middle[senior].overtaken
  } by {
    one_call_adds_one(before, middle, after, next, counter, senior, after.size)
  }
}

proof fn one_call_adds_one(
  before: [Ticket],
  middle: [Ticket],
  after: [Ticket],
  next: Int,
  counter: Int,
  senior: Int,
  end: Int,
) {
  require only_calls(before, middle), new_calls_are_below(before, middle, counter)
  require is_one_call(middle, after, next, counter),
    0 <= senior < after.size,
    0 <= end <= after.size
  claim range_list(0, end).count(junior => is_overtaken(before, after, senior, junior))
    == range_list(0, end).count(junior => is_overtaken(before, middle, senior, junior))
      + (if next < end { after[senior].overtaken - middle[senior].overtaken } else { 0 })

  if end > 0 {
    one_call_adds_one(before, middle, after, next, counter, senior, end - 1)
  }
}

pub proof fn every_pass_is_counted(before: [Ticket], after: [Ticket]) {
  require calls_by_seniority(before, after), counts_only_overtakes(before, after)
  claim counts_overtakes(before, after)
}
