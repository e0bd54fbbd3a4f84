// These tests run the real main on a fake terminal. Time is simulated, so waiting takes no time.
import file_details
import sockets { FakeSignals }
import system { FakeDisk, FakeEnv, FakeLog, FakeStdin, FakeStdout }
import tasks
import unix { FakeTerminal }
import extra/tui
import ./app { Mode, app_at_dusk, app_in, fly_route, landing_in_a_tick }
import ./keyboard { arrow, ctrl_c, ctrl_z, enter, esc, f2, paste, unused_keys }
import ./night_id { NightId, NightNumber }
import ./pilot { routes, slow_route }
import ./score { stopwatch }

with main

test "q quits, and the terminal is put back" {
  // If the q were lost, the program would rightly keep running.
  run_as_written()
  Stdin.after(1s, " ")
  Stdin.after(2s, "q")
  expect main() == 0 and Terminal.mode is :normal
  expect Stdout.out.contains("The Porch")
}

test "a flight comes back paused after the terminal was too small" {
  glide_and_quit_after(6s)
  resize_after(580ms, 40, 10)
  resize_after(1s, 80, 24)
  expect main() == 0 and ends_gliding("0:00.5", is_paused: true)
}

test "space then goes on with the same glide" {
  glide_and_quit_after(6500ms)
  resize_after(580ms, 40, 10)
  resize_after(1s, 80, 24)
  Stdin.after(6020ms, " ")
  expect main() == 0 and ends_gliding("0:01.0", is_paused: false)
}

test "a resize that leaves enough room pauses nothing" {
  (columns, rows) = each((100, 30), (72, 23), (80, 24))
  glide_and_quit_after(1060ms)
  resize_after(580ms, columns, rows)
  expect main() == 0 and ends_gliding("0:01.0", is_paused: false)
}

test "a flight comes back paused after a stall of two seconds or more, and ↑ in it is lost" {
  // The terminal stalls on the frame of the next tick, at 600 ms.
  end = 600ms + each(2s, 4s)
  glide_and_quit_after(end + 1s)
  Stdin.after(end - 500ms, arrow(:up))
  with Stdout = StalledTerminal(580ms, end) { expect main() == 0 }
  expect ends_gliding("0:00.6", is_paused: true)
}

test "a flight comes back paused after Ctrl-Z" {
  glide_and_quit_after(2s)
  Stdin.after(580ms, ctrl_z)
  Signals.after(1s, :cont)
  expect main() == 0 and ends_gliding("0:00.5", is_paused: true)
}

table Interruption | least_time: Duration {
  too_small        | 100ms
  ctrl_z           | 100ms
  stall            | 2020ms
}

// Interrupts the game from `start` until `end`. Returns the terminal to use, which then takes no
// output until `redrawn`.
fn interrupt(
  interruption: Interruption,
  start: Duration,
  end: Duration,
  redrawn: Duration,
) -> StalledTerminal {
  match interruption {
    :too_small => {
      resize_after(start, 71, 24)
      resize_after(end, 80, 24)
    }
    :ctrl_z => {
      Stdin.after(start, ctrl_z)
      Signals.after(end, :cont)
    }
    // A paused game draws nothing, so this gives the terminal a frame to stall on.
    :stall => resize_after(start, 80, 24)
  }

  StalledTerminal(if interruption == :stall { start } else { end }, redrawn)
}

const keys_to_lose: List<Text> = [arrow(:up), "j", "h", " ", esc, "r", "x", f2, paste]

type KeyIndex = Int where 0 <= it < keys_to_lose.size
type Keys = List<KeyIndex> where it.size <= 6
type RedrawMs = Int where 0 <= it <= 1500
type Ticks = Int where 0 <= it <= 12

fn expect_no_harm(
  interruption: Interruption,
  night: NightNumber,
  mode: Mode,
  ticks: Ticks,
  extra_ms: u8,
  redraw_ms: RedrawMs,
  keys: Keys,
) {
  run_as_written()
  start = 40ms * ticks + 30ms
  end = start + interruption.least_time + Duration.from_ms(extra_ms)
  redrawn = end + Duration.from_ms(redraw_ms)
  terminal = interrupt(interruption, start, end, redrawn)

  // The keys are spread out, with the last just before the screen is back.
  for index, key in keys {
    Stdin.after(start + (redrawn - 5ms - start) * (index + 1) / keys.size, keys_to_lose[key])
  }

  Stdin.after(redrawn + 400ms, "q")
  var app = app_in(night, mode, glide_ticks: 0)
  var expected = copy app
  with Stdout = terminal { expect run_game(edit app) == :quit }

  for _ in 0..ticks { expected.tick() }
  if mode == :flying { expected.proceed() }
  expect app.game == expected.game and app.mode == expected.mode and app.night_id == :named(night)
  expect Stdin.scheduled.is_empty() and Stdin.input.is_empty()
}

test "after any interruption, with any keys in it, all is as it was and a flight is paused" (
  night: NightNumber,
  mode: Mode,
  ticks: Ticks,
  extra_ms: u8,
  redraw_ms: RedrawMs,
  keys: Keys,
) {
  set_time_limit(120s)
  expect_no_harm(each(Interruption.all), night, mode, ticks, extra_ms, redraw_ms, keys)
}

test "a key that only just beats the screen back is lost too, in every mode" {
  (interruption, mode) = (each(Interruption.all), each(Mode.all))
  key = keys_to_lose.find(each("h", esc)) else panic("it isn't listed")
  expect_no_harm(interruption, 0, mode, 0, 0, each(0, 11), [key])
}

test "the keys that quit work in any interruption" {
  run_as_written()
  interruption = each(Interruption.all)
  (key, ending) =
    each(("q", ui.Ending.quit), ("Q", ui.Ending.quit), (ctrl_c, ui.Ending.interrupted))
  end = 30ms + interruption.least_time
  terminal = interrupt(interruption, 30ms, end, end)
  Stdin.after(50ms, esc)
  Stdin.after(110ms, key)
  Stdin.after(end + 1s, "q")  // This is only read if that key was lost.
  var app = app_in(0, :flying)
  with Stdout = terminal { expect run_game(edit app) == ending }
  expect Stdin.scheduled.size == 1
}

// A player who presses ↑ the instant that the terminal is given the word PAUSED.
type QuickPlayer {}

QuickPlayer is Stdout {
  forward write, flush

  fn write_unbuffered(self, data: [u8], more_ms: Int) -> Stdout.write_unbuffered {
    ending = Stdout.write_unbuffered(data, more_ms)
    if data.contains("PAUSED") { Stdin.input.extend(arrow(:up)) }
    ending
  }
}

test "once the screen is back it's an ordinary pause, from the very first key" {
  run_as_written()
  interruption = each(Interruption.all)
  end = 30ms + interruption.least_time
  terminal = interrupt(interruption, 30ms, end, end)
  Stdin.after(end + 200ms, "q")
  var app = app_in(0, :flying)
  with Stdout = terminal, Stdout = QuickPlayer {} { expect run_game(edit app) == :quit }
  expect app.mode == :flying and app.game.flight.beats == 2
}

test "a terminal that was too small only during a short stall still pauses the flight" {
  glide_and_quit_after(2500ms)
  resize_after(700ms, 40, 10)
  resize_after(900ms, 80, 24)
  with Stdout = StalledTerminal(580ms, 1600ms) { expect main() == 0 }
  expect ends_gliding("0:00.6", is_paused: true)
}

test "keys stay lost until the paused frame is taken, and not just the one that stalled" {
  glide_and_quit_after(3s)
  resize_after(700ms, 40, 10)
  resize_after(900ms, 80, 24)
  Stdin.after(1900ms, "k")
  with Stdout = StalledTerminal(1604ms, 2200ms), Stdout = StalledTerminal(580ms, 1600ms) {
    expect main() == 0
  }

  expect ends_gliding("0:00.6", is_paused: true)
}

// To the program, being stopped from outside is a wait for keys that overruns.
type StoppedInput { time: MonotonicTime }

StoppedInput is Stdin {
  forward read_into, open_file, stat_file

  fn read(self, max_bytes: Int) -> Stdin.read {
    if @time <= Clock.monotonic() < @time + 2s { _ = tasks.uncanceled(1m, () => tasks.sleep(2s)) }
    Stdin.read(max_bytes)
  }
}

test "a program that was stopped from outside for two seconds comes back paused" {
  glide_and_quit_after(3500ms)
  Stdin.after(2s, "k")
  with Stdin = StoppedInput { time: Clock.monotonic() + 560ms } { expect main() == 0 }
  expect ends_gliding("0:00.5", is_paused: true)
}

test "Q quits too" {
  run_as_written()
  Stdin.after(100ms, " ")
  Stdin.after(200ms, "Q")
  Stdin.after(1s, ctrl_c)  // This is only read if Q did nothing.
  expect main() == 0
}

test "Ctrl-C isn't a success" {
  run_as_written()
  Stdin.after(1s, ctrl_c)
  expect main() == 130
}

test "the terminal is put back after SIGTERM" {
  run_as_written()  // If the signal were lost, the program would rightly keep running.
  Signals.after(1s, :term)
  _ = main()
  expect Terminal.mode is :normal and Signals.exit_signal == :term
}

test "it says so if there's no terminal" {
  Terminal.attached = false
  expect main() == 1 and Log.lines.any(line => line.contains("can't use the terminal"))
}

test "any interruption pauses the watching, and an Esc or a t in it is lost" {
  run_as_written()
  interruption = each(Interruption.all)
  end = 430ms + interruption.least_time
  terminal = interrupt(interruption, 430ms, end, end)
  Stdin.after(450ms, each(esc, "t"))
  Stdin.after(end + 1s, "q")
  var app = app_in(0, :paused)
  app.begin_watching()
  with Stdout = terminal { expect run_game(edit app) == :quit }
  expect app.watch is some(watch) and watch.is_paused and watch.game.time == 400ms
}

// A terminal that expects a win to have been saved, or else to say so, before it's shown.
type WinInspector {}

WinInspector is Stdout {
  forward write, flush

  fn write_unbuffered(self, data: [u8], more_ms: Int) -> Stdout.write_unbuffered {
    // Later frames only have the rows that changed.
    words = "Everyone is home!"
    is_first = not Stdout.write_unbuffered.calls.any(call => call.args.data.contains(words))
    if is_first and data.contains(words) {
      expect data.contains("Not saved") != (record_file.load()?.best.size == 1)
    }

    Stdout.write_unbuffered(data, more_ms)
  }
}

test "the very first frame of a win comes after the save, and says if that failed" {
  run_as_written()
  Env.vars["HOME"] = "/home/ann"
  is_full = each(false, true)
  if is_full { Fs.free_bytes = 0 }
  var app = app_at_dusk(0)
  fly_route(edit app, routes[0])
  Stdin.after(1s, "q")
  with Stdout = WinInspector {} { expect run_game(edit app) == :quit }
  expect last_screen().contains("Everyone is home!")
  expect last_screen().contains("Not saved") == is_full
}

const records_folder = "/state/one-ledge-too-few"

// A game that has just started on the smallest terminal.
fn start_small_game() -> App {
  run_as_written()
  Env.vars["XDG_STATE_HOME"] = "/state"
  (Terminal.columns, Terminal.rows) = (72, 23)
  App.new(record_file.load())
}

// Runs the game for long enough to press these keys, and for a tick after them.
fn screen_after(edit app: App, keys: Str) -> Text {
  Stdin.after(0ms, keys)
  Stdin.after(60ms, "q")
  expect run_game(edit app) == :quit
  last_screen()
}

// Flies a route to the roof, and returns the win's screen. Only the last tick runs on the terminal.
fn win_by(edit app: App, route: Str) -> Text {
  fly_route(edit app, route)
  expect landing_in_a_tick(app.game) == some(:perched)
  screen_after(edit app, "")
}

// This and the next start from the list.
fn win_the_porch(edit app: App, route: Str) -> Text {
  app.proceed()
  win_by(edit app, route)
}

fn take_over_and_win(edit app: App) -> Text {
  app.begin_watching()
  for _ in 0..150 { app.tick() }
  app.take_over()
  win_by(edit app, "3^ 3^")
}

test "the list says that a time isn't saved, until a later win saves it" {
  io.make_folders("/state")
  file_details.make_symlink("/nowhere/at/all", records_folder)
  var app = start_small_game()
  expect win_the_porch(edit app, routes[0]).contains("Not saved")
  row = "★★★ {stopwatch(app.game.time)}"
  for keys in ["x", "w{esc}", " l x"] {
    screen = screen_after(edit app, keys)
    expect [row, "Not saved", "Land on a ledge", "stop gliding, then drop"].all(
      text => screen.contains(text)
    )
  }

  io.remove(records_folder)
  expect not win_the_porch(edit app, slow_route).contains("Not saved")
  expect not screen_after(edit app, "x").contains("Not saved")
  var next = start_small_game()
  expect screen_after(edit next, "").contains(row)
}

test "nothing says Not saved until I have a best time, and then the list has both warnings" {
  Fs.files[records_folder] = []
  var app = start_small_game()
  win = take_over_and_win(edit app)
  expect win.contains("Taken over, so not recorded.") and not win.contains("Not saved")
  expect not screen_after(edit app, "x").contains("Not saved")
  expect win_the_porch(edit app, routes[0]).contains("Not saved")
  list = screen_after(edit app, "x")
  expect list.contains("Not saved") and list.contains("Records can't be read")
}

type RecordStep =
  | fast_win
  | slow_win
  | win_taken_over
  | watch
  | begin_and_leave
  | fill_disk
  | deny_records
  | mend_disk

test "whatever the disk does, Not saved is shown just when the last win left a time unsaved" (
  steps: [RecordStep; 6],
) {
  set_time_limit(120s)
  var app = start_small_game(), is_unsaved = false
  for step in steps {
    var win: Text? = none
    match step {
      :fast_win => win = win_the_porch(edit app, routes[0])
      :slow_win => win = win_the_porch(edit app, slow_route)
      :win_taken_over => win = take_over_and_win(edit app)
      :watch => _ = screen_after(edit app, "w{esc}")
      :begin_and_leave => _ = screen_after(edit app, " l ")
      :fill_disk => Fs.free_bytes = 0
      :deny_records => Fs.denied = ["{records_folder}/records"]
      :mend_disk => (Fs.free_bytes, Fs.denied) = (1_000_000, [])
    }

    if win is some(screen) {
      // A time is saved if a new copy of the game would show it.
      is_unsaved = start_small_game().records != app.records
      expect screen.contains("Not saved") == is_unsaved
    }

    expect screen_after(edit app, "x").contains("Not saved") == is_unsaved
  }
}
