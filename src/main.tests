// These tests run the real main on a fake terminal. Time is simulated, so waiting takes no time.
import sockets { FakeSignals }
import system { FakeEnv, FakeLog, FakeStdin, FakeStdout }
import unix { FakeTerminal }
import extra/tui

with Env = FakeEnv.new(),
  Log = FakeLog.new(),
  Signals = FakeSignals.new(),
  Stdin = FakeStdin { input: [], stays_open: true },
  Stdout, Console = FakeStdout.new(),
  Terminal = FakeTerminal.new()

test "q quits, and the terminal is put back" {
  // If the q were lost, the program would rightly keep running.
  run_as_written()
  Stdin.after(1s, " ")
  Stdin.after(2s, "q")
  expect main() == 0 and Terminal.mode is :normal
  expect Stdout.out.contains("The Porch")
}

test "the clock counts the real time that's spent flying, and not a pause or a small terminal" {
  run_as_written()
  Stdin.after(100ms, "  ")
  Stdin.after(1100ms, " ")
  Stdin.after(1500ms, " ")
  Terminal.after(2020ms, 60, 20)
  Signals.after(2020ms, :winch)
  Terminal.after(3s, 80, 24)
  Signals.after(3s, :winch)
  Stdin.after(3500ms, " ")
  Stdin.after(4s, "q")
  expect main() == 0

  // The last screen is read before the program leaves it.
  (drawn, _) = Stdout.out.cut_bytes("\x1b[?1049l")
  var pane = tui.Pane.new(80, 24, 0)
  _ = pane.push(drawn)
  expect pane.frame(0).text().contains("0:02.0")
}

test "Ctrl-C isn't a success" {
  run_as_written()
  Stdin.after(1s, "\x03")
  expect main() == 130
}

test "the terminal is put back after SIGTERM" {
  run_as_written()  // If the signal were lost, the program would rightly keep running.
  Signals.after(1s, :term)
  _ = main()
  expect Terminal.mode is :normal and Signals.exit_signal == :term
}

test "it says so if there's no terminal" {
  Terminal.attached = false
  expect main() == 1 and Log.lines.any(line => line.contains("can't use the terminal"))
}
