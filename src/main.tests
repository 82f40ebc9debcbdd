// These tests run the real main on a fake terminal. Time is simulated, so waiting takes no time.
import sockets { FakeSignals }
import system { FakeDisk, FakeEnv, FakeLog, FakeStdin, FakeStdout }
import unix { FakeTerminal, SignalKind }

with Env = FakeEnv.new(),
  Fs, Disk, FileInfo, FileControl = FakeDisk.new(),
  Log = FakeLog.new(),
  Signals = FakeSignals.new(),
  Stdin = FakeStdin { input: [], stays_open: true },
  Stdout, Console = FakeStdout.new(),
  Terminal = FakeTerminal.new()

test "q quits, and the terminal is put back" {
  // If the q were lost, the program would rightly keep running.
  run_as_written()
  Stdin.after(1s, "w")
  Stdin.after(2s, "qy")
  expect main() == 0 and Terminal.mode is :normal
  expect Stdout.out.contains("NOW SERVING")
}

test "the end of the input isn't a success" {
  run_as_written()
  Stdin.stays_open = false
  expect main() == 130
}

test "a signal stops the board without asking, and the terminal is put back" {
  run_as_written()  // If the signal were lost, the program would rightly keep running.
  signal: SignalKind = each(:term, :int, :hup)
  Signals.after(1s, signal)
  _ = main()
  expect Terminal.mode is :normal and Signals.exit_signal == signal
}

test "it says so if there's no terminal" {
  Terminal.attached = false
  expect main() == 1 and Log.lines.any(line => line.contains("can't use the terminal"))
}

test "the options set the counters" {
  run_as_written()
  Env.arguments = ["--clerks", "4"]
  Stdin.after(1s, "qy")
  expect main() == 0 and Stdout.out.contains("1-7")
}

test "a step with no counter, a tenth counter and a negative limit are refused" {
  Env.arguments = [each("--officers=0", "--clerks=7", "--overtakes=-1")]
  expect main() == 2
}

test "the closing time is local" {
  run_as_written()
  Env.vars["TZ"] = "IST-5:30"
  Env.arguments = ["--closes", "17:45"]
  Stdin.after(1s, "qy")
  expect main() == 0 and Stdout.out.contains("closes at 17:45")
}

test "a booking's date and time are local" {
  run_as_written()
  Env.vars["TZ"] = "IST-5:30"
  local = zone.local(system.time_zone())
  Fs.files["list.csv"] = local.format("%Y-%m-%d,%H:%M,7", Clock.now()).into_bytes()
  expected = local.format("1 to come, the earliest at %H:%M", Clock.now())
  Env.arguments = ["--bookings", "list.csv"]
  Stdin.after(1s, "qy")
  expect main() == 0 and Stdout.out.contains(expected)
}
