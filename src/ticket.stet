// One family's visit: the steps that it takes, and where it has got to.

pub table Step | title: Str {
  documents    | "Documents"
  clerk        | "Clerk"
  signing      | "Signing"
}

// Positions in the board's lists, from 0. People see them counted from 1. Tickets are listed in the
// order that they were issued, so a lower id is more senior.
pub type TicketId = Size
pub type CounterId = Size

pub table Kind | title: Str {
  walk_in      | "walk-in"
  appointment  | "appointment"
}

pub type Status =
  | waiting
  | called(CounterId)
  | held  // out of the room, with its place kept
  | registered
  | withdrawn  // gone for the day, without finishing

pub data Ticket {
  kind: Kind,
  // The first step that the family hasn't finished, or the last one once it's registered.
  step: Step = :documents,
  status: Status = :waiting,
  // How often a later appointment has been called ahead of this family, over its whole visit.
  overtaken: Size = 0,
}

pub fn Ticket.is_waiting_for(self, step: Step) -> Bool { @status is :waiting and @step == step }

pub fn Ticket.is_over(self) -> Bool { @status is :registered | :withdrawn }

pub fn Ticket.finish_step(edit self) {
  @status = :waiting
  match @step {
    :documents => @step = :clerk
    :clerk => @step = :signing
    :signing => @status = :registered
  }
}
