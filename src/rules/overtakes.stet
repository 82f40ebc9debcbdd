// The terms of the claims about seniority, and about appointments overtaking walk-ins.
part of rules

// Nobody is called ahead of a more senior family that's waiting for the same step, except an
// appointment ahead of a walk-in.
pub spec fn calls_by_seniority(before: [Ticket], after: [Ticket]) -> Bool {
  every junior in 0..after.size {
    every senior in 0..junior {
      if is_passed(before, after, senior, junior) {
        after[senior].kind is :walk_in and after[junior].kind is :appointment
      }
    }
  }
}

// A family's count goes up by at least the number of later families that were called ahead of it.
// So the limit on that count is a limit on what really happens.
//
// This follows from `calls_by_seniority` and `counts_only_overtakes`. It stays because it's the one
// that protects a walk-in. It doesn't ask who is an appointment, or use `is_overtaken`, so it would
// still have to hold if those two were mistaken or were loosened.
pub spec fn counts_overtakes(before: [Ticket], after: [Ticket]) -> Bool {
  every senior, ticket in after {
    earlier = if senior < before.size { before[senior].overtaken } else { 0 }
    ticket.overtaken
      >= earlier
        + range_list(0, after.size).count(junior => is_passed(before, after, senior, junior))
  }
}

// A count rises by one for each later appointment that was called before that walk-in, and for no
// other reason. So its allowance can't be used up, and appointments held back, without cause.
pub spec fn counts_only_overtakes(before: [Ticket], after: [Ticket]) -> Bool {
  every senior, ticket in after {
    earlier = if senior < before.size { before[senior].overtaken } else { 0 }
    ticket.overtaken
      == earlier
        + range_list(0, after.size).count(junior => is_overtaken(before, after, senior, junior))
  }
}

// If a walk-in is called while an appointment is left waiting for that step, then some walk-in
// ahead of the appointment has been overtaken as often as it may be.
pub spec fn appointments_go_first(before: [Ticket], after: [Ticket], limit: Int) -> Bool {
  every called, walk_in in after {
    every waiting, appointment in after {
      if walk_in.kind is :walk_in
          and is_newly_called(before, after, called)
          and appointment.kind is :appointment
          and appointment.status is :waiting
          and appointment.step == walk_in.step {
        any ahead in 0..waiting {
          after[ahead].kind is :walk_in
            and after[ahead].step == walk_in.step
            and after[ahead].overtaken == limit
            and (after[ahead].status is :waiting or is_newly_called(before, after, ahead))
        }
      }
    }
  }
}

// A counter that's been moved can call the family that it has just had, for another step.
spec fn is_newly_called(before: [Ticket], after: [Ticket], id: Int) -> Bool {
  0 <= id < after.size
    and after[id].status is :called(_)
    and (id >= before.size
      or before[id].status != after[id].status
      or before[id].step != after[id].step)
}

// The junior family is called while the senior one is left waiting for the same step.
spec fn is_passed(before: [Ticket], after: [Ticket], senior: Int, junior: Int) -> Bool {
  0 <= senior < junior < after.size
    and is_newly_called(before, after, junior)
    and after[senior].status is :waiting
    and after[senior].step == after[junior].step
}

// Counters that call at the same moment do so in the order of their numbers.
spec fn is_overtaken(before: [Ticket], after: [Ticket], senior: Int, junior: Int) -> Bool {
  0 <= senior < junior < after.size
    and after[senior].kind is :walk_in
    and after[junior].kind is :appointment
    and after[senior].step == after[junior].step
    and is_newly_called(before, after, junior)
    and (after[senior].status is :waiting
      or (is_newly_called(before, after, senior)
        and after[junior].status is :called(first)
        and after[senior].status is :called(second)
        and first < second))
}
