// One family's visit: the steps that it takes, and where it has got to.
import ./booking { Booking, Reference }

// A missed number sits out this long, so that the next free counter doesn't just call it again.
pub const recall_delay = 2m
const max_recalls = 2

pub table Step | title: Str {
  documents    | "Documents"
  clerk        | "Clerk"
  signing      | "Signing"
}

// Positions in the board's lists, from 0. People see them counted from 1. Tickets are listed in the
// order that they were issued, so a lower id is more senior.
pub type TicketId = Size
pub type CounterId = Size

pub table Kind | title: Str {
  walk_in      | "walk-in"
  appointment  | "appointment"
}

pub type Status =
  | waiting
  | called(CounterId)
  | missed(since: Moment)  // it didn't answer, and will be called again
  | held                   // out of the room, with its place kept
  | registered
  | withdrawn  // gone home without finishing, and off the screen

pub data CheckIn { booking: Booking, time: Moment }

pub data Ticket {
  kind: Kind,
  // Is none if the family came with no booking, or another number has taken its booking over.
  check_in: CheckIn? = none,
  // The first step that the family hasn't finished, or the last one once it's registered.
  step: Step = :documents,
  status: Status = :waiting,
  // How often a later appointment has been called ahead of this family, over its whole visit.
  overtaken: Size = 0,
  // The calls that it has missed since it was last seen or sent back.
  misses: Size = 0,
}

pub fn Ticket.for_booking(booking: Booking, now: Moment) -> Ticket {
  Ticket {
    kind: if booking.timing(now) is :on_time { :appointment } else { :walk_in },
    check_in: CheckIn { booking, time: now },
  }
}

pub fn Ticket.has_booking(self, reference: Reference) -> Bool {
  @check_in is some(check_in) and check_in.booking.reference == reference
}

// It came early for its booking, and hasn't become an appointment yet.
pub fn Ticket.is_early(self) -> Bool {
  @kind is :walk_in
    and @check_in is some(check_in)
    and check_in.booking.timing(check_in.time) is :early
}

// It's due however long ago its moment passed, since the board may have been off.
pub fn Ticket.is_due_for_promotion(self, now: Moment) -> Bool {
  @is_early() and @check_in is some(check_in) and check_in.booking.timing(now) is not :early
}

pub fn Ticket.is_waiting_for(self, step: Step) -> Bool { @status is :waiting and @step == step }

pub fn Ticket.is_over(self) -> Bool { @status is :registered | :withdrawn }

pub fn Ticket.finish_step(edit self) {
  @status = :waiting
  @misses = 0
  match @step {
    :documents => @step = :clerk
    :clerk => @step = :signing
    :signing => @status = :registered
  }
}

pub fn Ticket.last_finished_step(self) -> Step? {
  if @status is :registered { return :signing }
  match @step {
    :documents => none
    :clerk => :documents
    :signing => :clerk
  }
}

pub fn Ticket.status_after_miss(self, now: Moment) -> Status {
  if @misses < max_recalls { :missed(now) } else { :held }
}

// A miss is in the future if the clock has been set back, and that mustn't delay its recall.
pub fn Ticket.is_due_for_recall(self, now: Moment) -> Bool {
  @status is :missed(since) and (now < since or now - since >= recall_delay)
}
