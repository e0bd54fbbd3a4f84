// Rule 8: an interruption pauses a flight as it was, and keys in it can only quit or suspend.
import extra/term_ui as ui
import ./app { app_in }
import ./keyboard { all_keys, arrow, ctrl_c, ctrl_z, esc, f2, paste }
import ./main { StalledTerminal, ends_gliding, glide_and_quit_after, resize_after, run_game }
import ./night_id { NightNumber }
import ./own_night { Mode }
import ./player { Player }

with main

// A terminal that's too small

test "the game stands still while the terminal is too small" {
  var player = Player.new()
  player.press(" ")
  player.resize((60, 20))
  expect player.screen().contains("at least 72 by 23")
  player.wait(10)
  expect player.game().time == 0s
  player.press("q")
  expect player.session.has_quit()
}

test "keys do nothing while the terminal is too small, then or later" {
  var player = Player.in_mode(1, each(Mode.all))
  var before = copy player.app
  if before.own.mode == :flying { before.act(:proceed) }
  player.resize(each((71, 23), (72, 22)))
  expect player.screen().contains("at least 72 by 23")
  for key in all_keys {
    player.press(key)
    player.wait(2)
    expect player.app == before
  }

  player.resize((72, 23))
  expect not player.screen().contains("at least 72 by 23") and player.app == before
  player.wait(1)
  expect player.game() == before.own.play.game

  // The time that passed isn't made up for either.
  if before.own.mode == :paused {
    player.press(" ")
    player.wait(1)
    expect player.game().time == before.own.play.game.time + 40ms
  }
}

test "a flight comes back paused after the terminal was too small" {
  glide_and_quit_after(6s)
  resize_after(580ms, 40, 10)
  resize_after(1s, 80, 24)
  expect main.main() == 0 and ends_gliding("0:00.5", is_paused: true)
}

test "once there's room again, space goes on with the same glide" {
  glide_and_quit_after(6500ms)
  resize_after(580ms, 40, 10)
  resize_after(1s, 80, 24)
  Stdin.after(6020ms, " ")
  expect main.main() == 0 and ends_gliding("0:01.0", is_paused: false)
}

test "a resize that leaves enough room pauses nothing" {
  (columns, rows) = each((100, 30), (72, 23), (80, 24))
  glide_and_quit_after(1060ms)
  resize_after(580ms, columns, rows)
  expect main.main() == 0 and ends_gliding("0:01.0", is_paused: false)
}

test "a terminal that was too small only during a short stall still pauses the flight" {
  glide_and_quit_after(2500ms)
  resize_after(700ms, 40, 10)
  resize_after(900ms, 80, 24)
  with Stdout = StalledTerminal(580ms, 1600ms) { expect main.main() == 0 }
  expect ends_gliding("0:00.6", is_paused: true)
}

// A long stall, Ctrl-Z, and being stopped from outside

test "a flight comes back paused after a stall of two seconds or more, and ↑ in it is lost" {
  // The terminal stalls on the frame of the next tick, at 600 ms.
  end = 600ms + each(2s, 4s)
  glide_and_quit_after(end + 1s)
  Stdin.after(end - 500ms, arrow(:up))
  with Stdout = StalledTerminal(580ms, end) { expect main.main() == 0 }
  expect ends_gliding("0:00.6", is_paused: true)
}

test "keys stay lost until the paused frame is taken, and not just the one that stalled" {
  glide_and_quit_after(3s)
  resize_after(700ms, 40, 10)
  resize_after(900ms, 80, 24)
  Stdin.after(1900ms, "k")
  with Stdout = StalledTerminal(1604ms, 2200ms), Stdout = StalledTerminal(580ms, 1600ms) {
    expect main.main() == 0
  }

  expect ends_gliding("0:00.6", is_paused: true)
}

test "a flight comes back paused after Ctrl-Z" {
  glide_and_quit_after(2s)
  Stdin.after(580ms, ctrl_z)
  Signals.after(1s, :cont)
  expect main.main() == 0 and ends_gliding("0:00.5", is_paused: true)
}

// To the program, being stopped from outside is a wait for keys that overruns.
type StoppedInput { time: MonotonicTime }

StoppedInput is Stdin {
  forward read_into, open_file, stat_file

  fn read(self, max_bytes: Int) -> Stdin.read {
    if @time <= Clock.monotonic() < @time + 2s { _ = tasks.uncanceled(1m, () => tasks.sleep(2s)) }
    Stdin.read(max_bytes)
  }
}

test "a program that was stopped from outside for two seconds comes back paused" {
  glide_and_quit_after(3500ms)
  Stdin.after(2s, "k")
  with Stdin = StoppedInput { time: Clock.monotonic() + 560ms } { expect main.main() == 0 }
  expect ends_gliding("0:00.5", is_paused: true)
}

test "an Esc that the event loop was holding when the program was stopped is lost" {
  run_as_written()
  Stdin.after(100ms, esc)
  Stdin.after(3s, "q")
  var app = app_in(0, :paused)
  app.act(:watch)
  with Stdin = StoppedInput { time: Clock.monotonic() + 110ms } {
    expect run_game(edit app) == :quit
  }

  expect app.watch is some(watch) and watch.is_paused
}

// Every kind of interruption

table Cause | least_time: Duration {
  too_small | 100ms
  ctrl_z    | 100ms
  stall     | 2020ms
}

// Interrupts the game from `start` until `end`. Returns the terminal to use, which then takes no
// output until `redrawn`.
fn interrupt(cause: Cause, start: Duration, end: Duration, redrawn: Duration) -> StalledTerminal {
  match cause {
    :too_small => {
      resize_after(start, 71, 24)
      resize_after(end, 80, 24)
    }
    :ctrl_z => {
      Stdin.after(start, ctrl_z)
      Signals.after(end, :cont)
    }
    // A paused game draws nothing, so this gives the terminal a frame to stall on.
    :stall => resize_after(start, 80, 24)
  }

  StalledTerminal(if cause == :stall { start } else { end }, redrawn)
}

const keys_to_lose: List<Text> = [arrow(:up), "j", "h", " ", esc, "r", "x", f2, paste]

type KeyIndex = Int where 0 <= it < keys_to_lose.size
type Keys = List<KeyIndex> where it.size <= 6
type RedrawMs = Int where 0 <= it <= 1500
type Ticks = Int where 0 <= it <= 12

fn expect_no_harm(
  cause: Cause,
  night: NightNumber,
  mode: Mode,
  ticks: Ticks,
  extra_ms: u8,
  redraw_ms: RedrawMs,
  keys: Keys,
) {
  run_as_written()
  start = 40ms * ticks + 30ms
  end = start + cause.least_time + Duration.from_ms(extra_ms)
  redrawn = end + Duration.from_ms(redraw_ms)
  terminal = interrupt(cause, start, end, redrawn)

  // The keys are spread out, with the last just before the screen is back.
  for index, key in keys {
    Stdin.after(start + (redrawn - 5ms - start) * (index + 1) / keys.size, keys_to_lose[key])
  }

  Stdin.after(redrawn + 400ms, "q")
  var app = app_in(night, mode, glide_ticks: 0)
  var expected = copy app
  with Stdout = terminal { expect run_game(edit app) == :quit }

  for _ in 0..ticks { expected.tick() }
  if mode == :flying { expected.act(:proceed) }
  expect app.own.play.game == expected.own.play.game
    and app.own.mode == expected.own.mode
    and app.own.id == :named(night)
  expect Stdin.scheduled.is_empty() and Stdin.input.is_empty()
}

test "after any interruption, with any keys in it, all is as it was and a flight is paused" (
  night: NightNumber,
  mode: Mode,
  ticks: Ticks,
  extra_ms: u8,
  redraw_ms: RedrawMs,
  keys: Keys,
) {
  set_time_limit(120s)
  expect_no_harm(each(Cause.all), night, mode, ticks, extra_ms, redraw_ms, keys)
}

test "a key that only just beats the screen back is lost too, in every mode" {
  (cause, mode) = (each(Cause.all), each(Mode.all))
  key = keys_to_lose.find(each("h", esc)) else panic("it isn't listed")
  expect_no_harm(cause, 0, mode, 0, 0, each(0, 11), [key])
}

test "any interruption pauses the watching, and an Esc or a t in it is lost" {
  run_as_written()
  cause = each(Cause.all)
  end = 430ms + cause.least_time
  terminal = interrupt(cause, 430ms, end, end)
  Stdin.after(450ms, each(esc, "t"))
  Stdin.after(end + 1s, "q")
  var app = app_in(0, :paused)
  app.act(:watch)
  with Stdout = terminal { expect run_game(edit app) == :quit }
  expect app.watch is some(watch) and watch.is_paused and watch.play.game.time == 400ms
}

test "the keys that quit work in any interruption" {
  run_as_written()
  cause = each(Cause.all)
  (key, ending) =
    each(("q", ui.Ending.quit), ("Q", ui.Ending.quit), (ctrl_c, ui.Ending.interrupted))
  end = 30ms + cause.least_time
  terminal = interrupt(cause, 30ms, end, end)
  Stdin.after(50ms, esc)
  Stdin.after(110ms, key)
  Stdin.after(end + 1s, "q")  // This is only read if that key was lost.
  var app = app_in(0, :flying)
  with Stdout = terminal { expect run_game(edit app) == ending }
  expect Stdin.scheduled.size == 1
}

// A player who presses ↑ the instant that the terminal is given the word PAUSED.
type QuickPlayer {}

QuickPlayer is Stdout {
  forward write, flush

  fn write_unbuffered(self, data: [u8], more_ms: Int) -> Stdout.write_unbuffered {
    ending = Stdout.write_unbuffered(data, more_ms)
    if data.contains("PAUSED") { Stdin.input.extend(arrow(:up)) }
    ending
  }
}

test "once the screen is back it's an ordinary pause, from the very first key" {
  run_as_written()
  cause = each(Cause.all)
  end = 30ms + cause.least_time
  terminal = interrupt(cause, 30ms, end, end)
  Stdin.after(end + 200ms, "q")
  var app = app_in(0, :flying)
  with Stdout = terminal, Stdout = QuickPlayer {} { expect run_game(edit app) == :quit }
  expect app.own.mode == :flying and app.own.play.game.flight.beats == 2
}
