// These tests run the real main on a fake terminal. Time is simulated, so waiting takes no time.
import sockets { FakeSignals }
import system { FakeEnv, FakeLog, FakeStdin, FakeStdout }
import tasks
import unix { FakeTerminal }
import extra/tui

with Env = FakeEnv.new(),
  Log = FakeLog.new(),
  Signals = FakeSignals.new(),
  Stdin = FakeStdin { input: [], stays_open: true },
  Stdout, Console = FakeStdout.new(),
  Terminal = FakeTerminal.new()

// A terminal that takes no output between two times, as when a connection stalls.
type StalledTerminal { from: MonotonicTime, until: MonotonicTime }

StalledTerminal is Stdout {
  forward write, flush

  fn write_unbuffered(self, data: [u8], more_ms: Int) -> Stdout.write_unbuffered {
    now = Clock.monotonic()
    if @from <= now < @until and tasks.sleep(@until - now) is not :woke { return :canceled }
    Stdout.write_unbuffered(data, more_ms)
  }
}

fn stall(from: Duration, until: Duration) -> StalledTerminal {
  StalledTerminal { from: Clock.monotonic() + from, until: Clock.monotonic() + until }
}

// What was on the screen just before the program left it.
fn last_screen() -> Text {
  (drawn, _) = Stdout.out.cut_bytes("\x1b[?1049l")
  var pane = tui.Pane.new(80, 24, 0)
  _ = pane.push(drawn)
  pane.frame(0).text()
}

test "q quits, and the terminal is put back" {
  // If the q were lost, the program would rightly keep running.
  run_as_written()
  Stdin.after(1s, " ")
  Stdin.after(2s, "q")
  expect main() == 0 and Terminal.mode is :normal
  expect Stdout.out.contains("The Porch")
}

test "the clock counts the real time that's spent flying, and not a pause or a small terminal" {
  run_as_written()
  Stdin.after(100ms, "  ")
  Stdin.after(1100ms, " ")
  Stdin.after(1500ms, " ")
  Terminal.after(2020ms, 60, 20)
  Signals.after(2020ms, :winch)
  Terminal.after(3s, 80, 24)
  Signals.after(3s, :winch)
  Stdin.after(3500ms, " ")
  Stdin.after(4s, "q")
  expect main() == 0 and last_screen().contains("0:02.0")
}

test "a flyer doesn't miss while the terminal is stalled" {
  run_as_written()

  // Wisp glides off to the right, and has 2.7 seconds before it hits the ground.
  Stdin.after(100ms, " l")
  Stdin.after(5100ms, " ")
  Stdin.after(6s, "q")
  with Stdout = stall(from: 590ms, until: 4590ms) { expect main() == 0 }
  expect last_screen().contains("0:01.0") and last_screen().contains("Heading for the ground")
}

test "Ctrl-C isn't a success" {
  run_as_written()
  Stdin.after(1s, "\x03")
  expect main() == 130
}

test "the terminal is put back after SIGTERM" {
  run_as_written()  // If the signal were lost, the program would rightly keep running.
  Signals.after(1s, :term)
  _ = main()
  expect Terminal.mode is :normal and Signals.exit_signal == :term
}

test "it says so if there's no terminal" {
  Terminal.attached = false
  expect main() == 1 and Log.lines.any(line => line.contains("can't use the terminal"))
}
