// What the status line says.
import zone { Zone }
import ./attendance { Unavailable }
import ./board { Board }
import ./day { Event }

pub type Notice = quiet | done(Text) | refused(Text) | warning(Text)

// Says what an event did, once it's on the board.
pub fn describe(event: Event, board: Board, local: Zone) -> Text {
  match event.action {
    :issue(kind) => "Number {board.tickets.size} is issued ({kind.title})."
    :check_in(booking) => {
      number = board.tickets.size
      "Number {number} is issued ({board.tickets[number - 1].kind.title}). "
        + "It's {booking.timing(event.time).title} for its booking at {clock(local, booking.time)}."
    }
    :promote => "Early families are now appointments."
    :finish(counter) => "Counter {counter + 1} has finished."
    :miss(id) if board.tickets[id].status is :held =>
      "Number {id + 1} keeps missing its call, so its place is held."
    :miss(id) => "Number {id + 1} missed its call, and will be called again."
    :recall => "Missed numbers are back in line."
    :hold(id) => "Number {id + 1}'s place is held."
    :come_back(id) => "Number {id + 1} is back in its place."
    :withdraw(id) => "Number {id + 1} has gone home."
    :open_or_close(counter) if board.counters[counter].is_open => "Counter {counter + 1} is open."
    :open_or_close(counter) => "Counter {counter + 1} will call nobody else."
    :repeat_call(counter) => "Counter {counter + 1} is calling again."
    :send_back(id) => "Number {id + 1} is sent back to {board.tickets[id].step.title}."
    :move_counter(counter, step) => match board.counters[counter].call {
      some(call) if call.step != step => "Counter {counter + 1} moves to {step.title} "
        + "once number {call.ticket + 1} finishes {call.step.title}."
      else => "Counter {counter + 1} is moved to {step.title}."
    }
  }
}

// Says why a reference can't be checked in.
pub fn explain(reason: Unavailable) -> Text {
  match reason {
    :too_long => "That reference isn't booked today. It's too long."
    :not_booked => "That reference isn't booked today."
    :checked_in(id) => "That booking is already checked in, as number {id + 1}."
  }
}

pub fn clock(local: Zone, time: Moment) -> Text { local.format("%H:%M", time) }
