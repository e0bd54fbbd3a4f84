// These tests run the real main on a fake terminal. Time is simulated, so waiting takes no time.
import sockets { FakeSignals }
import system { FakeEnv, FakeLog, FakeStdin, FakeStdout }
import tasks
import unix { FakeTerminal }
import extra/tui

with Env = FakeEnv.new(),
  Log = FakeLog.new(),
  Signals = FakeSignals.new(),
  Stdin = FakeStdin { input: [], stays_open: true },
  Stdout, Console = FakeStdout.new(),
  Terminal = FakeTerminal.new()

// A terminal that takes so long over each of its first writes, and then keeps up.
type SlowTerminal { delays: List<Duration> }

SlowTerminal is Stdout {
  forward write, flush

  fn write_unbuffered(self, data: [u8], more_ms: Int) -> Stdout.write_unbuffered {
    delay = @delays.get(Stdout.write_unbuffered.calls.size)
    if delay is some(time) and tasks.sleep(time) is not :woke { return :canceled }
    Stdout.write_unbuffered(data, more_ms)
  }
}

// A terminal that takes no output from one time until another, counted from when it's made.
type StalledTerminal { start: MonotonicTime, end: MonotonicTime }

fn StalledTerminal.new(start: Duration, end: Duration) -> StalledTerminal {
  StalledTerminal { start: Clock.monotonic() + start, end: Clock.monotonic() + end }
}

StalledTerminal is Stdout {
  forward write, flush

  fn write_unbuffered(self, data: [u8], more_ms: Int) -> Stdout.write_unbuffered {
    now = Clock.monotonic()
    if @start <= now < @end and tasks.sleep(@end - now) is not :woke { return :canceled }
    Stdout.write_unbuffered(data, more_ms)
  }
}

fn resize_after(time: Duration, columns: Int, rows: Int) {
  Terminal.after(time, columns, rows)
  Signals.after(time, :winch)
}

// Begins the first night with a glide to the right. At 580 ms the clock reads 0:00.5.
fn glide_and_quit_after(time: Duration) {
  run_as_written()
  Stdin.after(100ms, " \x1b[C")
  Stdin.after(time, "q")
}

// Whether the last screen has that glide, with its three wingbeats.
fn ends_gliding(clock: Str, is_paused: Bool) -> Bool {
  screen = last_screen()
  [clock, "2>", "◆ ◆ ◆ ◇", if is_paused { "PAUSED" } else { "space: pause" }].all(
    text => screen.contains(text)
  )
}

// What was on the screen just before the program left it for the last time.
fn last_screen() -> Text {
  output = Stdout.out.utf8() else panic("the output isn't UTF-8")
  drawn = output.split_text("\x1b[?1049l").reversed()[1]
  var pane = tui.Pane.new(100, 30, 0)
  _ = pane.push(drawn)
  pane.frame(0).text()
}

// Each time that the heading's clock has shown, in tenths of a second. They're all under a minute.
fn times_shown() -> List<Int> {
  var pane = tui.Pane.new(80, 24, 0), times = List<Int>()
  for call in Stdout.write_unbuffered.calls {
    _ = pane.push(call.args.data)
    (_, some(clock)) = pane.frame(0).text().cut_text(" 0:") else continue
    times.push(clock[..4].replace(".", "").to_int() else panic("the clock reads {clock}"))
  }

  times.dedup()
  times
}

test "q quits, and the terminal is put back" {
  // If the q were lost, the program would rightly keep running.
  run_as_written()
  Stdin.after(1s, " ")
  Stdin.after(2s, "q")
  expect main() == 0 and Terminal.mode is :normal
  expect Stdout.out.contains("The Porch")
}

test "the clock counts the real time that's spent flying, and not a pause or a small terminal" {
  run_as_written()
  Stdin.after(100ms, "  ")
  Stdin.after(1100ms, " ")
  Stdin.after(1500ms, " ")
  Terminal.after(2020ms, 60, 20)
  Signals.after(2020ms, :winch)
  Terminal.after(3s, 80, 24)
  Signals.after(3s, :winch)
  Stdin.after(3500ms, " ")
  Stdin.after(4s, "q")
  expect main() == 0 and last_screen().contains("0:02.0")
}

test "a flyer doesn't miss while the terminal is stalled" {
  run_as_written()

  // Wisp glides off to the right, and has 2.7 seconds before it hits the ground.
  Stdin.after(100ms, " l")
  Stdin.after(5090ms, " ")
  Stdin.after(6s, "q")
  with Stdout = SlowTerminal { delays: List.filled(8, 0s) + [4s] } { expect main() == 0 }
  expect last_screen().contains("0:01.0") and last_screen().contains("Heading for the ground")
}

type DelayMs = Int where 0 <= it <= 1500

test "however slow the terminal is, the game waits for it, and for no longer" (
  delays_ms: [DelayMs; 4],
  is_key_held: Bool,
) {
  run_as_written()
  delays = List.filled(3, 0s) + delays_ms.map(ms => Duration.from_ms(ms))
  end = 1100ms + Duration.from_ms(delays_ms.sum(ms => Int(ms)))

  // With no glide there's no miss, so only ticks move the clock.
  Stdin.after(100ms, "  ")
  if is_key_held {
    for ms in 130..end.ms() by 30 { Stdin.after(Duration.from_ms(ms), "k") }
  }

  Stdin.after(end, "q")
  with Stdout = SlowTerminal { delays } { expect main() == 0 }

  // No tenth of a second went unseen. The terminal was free for a second, and each delay may have
  // gained or lost part of a tick.
  times = times_shown()
  expect times == List.filled_by(times.size, tenths => tenths)
  expect 9 <= times.size - 1 <= 12
}

test "a flight comes back paused after the terminal was too small" {
  glide_and_quit_after(6s)
  resize_after(580ms, 40, 10)
  resize_after(1s, 80, 24)
  expect main() == 0 and ends_gliding("0:00.5", is_paused: true)
}

test "space then goes on with the same glide" {
  glide_and_quit_after(6500ms)
  resize_after(580ms, 40, 10)
  resize_after(1s, 80, 24)
  Stdin.after(6020ms, " ")
  expect main() == 0 and ends_gliding("0:01.0", is_paused: false)
}

test "a resize that leaves enough room pauses nothing" {
  (columns, rows) = each((100, 30), (72, 23), (80, 24))
  glide_and_quit_after(1060ms)
  resize_after(580ms, columns, rows)
  expect main() == 0 and ends_gliding("0:01.0", is_paused: false)
}

test "a flight comes back paused after a stall of two seconds or more, and ↑ in it is lost" {
  // The terminal stalls on the frame of the next tick, at 600 ms.
  end = 600ms + each(2s, 4s)
  glide_and_quit_after(end + 1s)
  Stdin.after(end - 500ms, "\x1b[A")
  with Stdout = StalledTerminal(580ms, end) { expect main() == 0 }
  expect ends_gliding("0:00.6", is_paused: true)
}

test "a flight goes on by itself after a shorter stall" {
  end = 600ms + each(1s, 1960ms)
  glide_and_quit_after(end + 460ms)
  with Stdout = StalledTerminal(580ms, end) { expect main() == 0 }
  expect ends_gliding("0:01.0", is_paused: false)
}

test "a flight comes back paused after Ctrl-Z" {
  glide_and_quit_after(2s)
  Stdin.after(580ms, "\x1a")
  Signals.after(1s, :cont)
  expect main() == 0 and ends_gliding("0:00.5", is_paused: true)
}

test "Ctrl-C isn't a success" {
  run_as_written()
  Stdin.after(1s, "\x03")
  expect main() == 130
}

test "the terminal is put back after SIGTERM" {
  run_as_written()  // If the signal were lost, the program would rightly keep running.
  Signals.after(1s, :term)
  _ = main()
  expect Terminal.mode is :normal and Signals.exit_signal == :term
}

test "it says so if there's no terminal" {
  Terminal.attached = false
  expect main() == 1 and Log.lines.any(line => line.contains("can't use the terminal"))
}
