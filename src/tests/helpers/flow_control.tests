// Lets a test hold up the output of a board that runs on a simulated machine.
import system { Stdout }
import tasks
import /src/main

// Holds up the terminal's output, as flow control does.
pub shared port Flow = FlowControl { pause_after, resume, take_turn }

pub data FlowControl { writes_left: Size? = none }

const flow_changed = tasks.Notify.new()

pub fn FlowControl.pause_after(edit self, writes: Size) {
  @writes_left = writes
  flow_changed.wake_all()
}

pub fn FlowControl.resume(edit self) {
  @writes_left = none
  flow_changed.wake_all()
}

fn FlowControl.take_turn(edit self) -> Bool {
  left = @writes_left else return true
  @writes_left = max(left - 1, 0)
  left > 0
}

type ControlledOutput {}

ControlledOutput is Stdout {
  forward write, flush

  fn write_unbuffered(self, data: [u8], more_ms: Int) -> Stdout.write_unbuffered {
    _ = flow_changed.wait_until(forever, () => Flow.take_turn())
    Stdout.write_unbuffered(data, more_ms)
  }
}

pub fn main_with_flow_control() -> u8 {
  with Stdout = ControlledOutput {} { main.main() }
}
