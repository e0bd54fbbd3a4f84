// A .tests file that says `with main` runs the real program on a fake terminal and a fake disk.
// Time is simulated, so waiting takes no time.
import sockets { FakeSignals }
import system { FakeDisk, FakeEnv, FakeLog, FakeStdin, FakeStdout }
import tasks
import unix { FakeTerminal }
import extra/tui
import ./keyboard { arrow }

with Env = FakeEnv.new(),
  Fs, Disk, FileInfo, FileControl = FakeDisk.new(),
  Log = FakeLog.new(),
  Signals = FakeSignals.new(),
  Stdin = FakeStdin { input: [], stays_open: true },
  Stdout, Console = FakeStdout.new(),
  Terminal = FakeTerminal.new()

// Runs the game as main does, but from any state.
pub fn run_game(edit app: App) -> ui.Ending { run_on_screen(edit app) }

// A terminal that takes no output from one time until another, counted from when it's made.
pub type StalledTerminal { start: MonotonicTime, end: MonotonicTime }

pub fn StalledTerminal.new(start: Duration, end: Duration) -> StalledTerminal {
  StalledTerminal { start: Clock.monotonic() + start, end: Clock.monotonic() + end }
}

pub StalledTerminal is Stdout {
  forward write, flush

  fn write_unbuffered(self, data: [u8], more_ms: Int) -> Stdout.write_unbuffered {
    now = Clock.monotonic()
    if @start <= now < @end and tasks.sleep(@end - now) is not :woke { return :canceled }
    Stdout.write_unbuffered(data, more_ms)
  }
}

pub fn resize_after(time: Duration, columns: Int, rows: Int) {
  Terminal.after(time, columns, rows)
  Signals.after(time, :winch)
}

// Begins the first night with a glide to the right. At 580 ms the clock reads 0:00.5.
pub fn glide_and_quit_after(time: Duration) {
  run_as_written()
  Stdin.after(100ms, " {arrow(:right)}")
  Stdin.after(time, "q")
}

// Whether the last screen has that glide, with its three wingbeats.
pub fn ends_gliding(clock: Str, is_paused: Bool) -> Bool {
  screen = last_screen()
  [clock, "2>", "◆ ◆ ◆ ◇", if is_paused { "PAUSED" } else { "space: pause" }].all(
    text => screen.contains(text)
  )
}

// What was on the screen just before the program left it for the last time.
pub fn last_screen() -> Text {
  output = Stdout.out.utf8() else panic("the output isn't UTF-8")
  drawn = output.split_text("\x1b[?1049l").reversed()[1]
  var pane = tui.Pane.new(100, 30, 0)
  _ = pane.push(drawn)
  pane.frame(0).text()
}
