// What Esc does, and how it's told from the keys whose bytes begin with it.
import sockets { FakeSignals }
import system { FakeStdin, FakeStdout }
import ./app { App, app_in }
import ./flight { Glide, Steer }
import ./keyboard { arrow, ctrl_c, ctrl_z, enter, esc, f2, unused_keys }
import ./main { StalledTerminal, ends_gliding, glide_and_quit_after, last_screen, run_game }
import ./night_id { NightId, NightNumber }
import ./pilot { routes }
import ./player { Player }

with main

// What Esc does

test "Esc pauses a flight, and a second does nothing" {
  var player = Player.new()
  player.press(arrow(:right))
  player.wait(12)
  flying = player.app
  player.press(esc)
  expect player.screen().contains("PAUSED")
  player.press(" ")
  expect player.app == flying
  player.press(esc)
  paused = player.app
  player.press(esc)
  expect player.app == paused
}

test "x goes to the list from my own pause or a win, and Esc only from a win" {
  var player = Player.new((72, 23))
  player.press(arrow(:right))
  player.wait(10)
  gliding = player.app
  player.press("x")
  expect player.app == gliding
  player.press(" ")
  player.expect_x_offered()
  player.press("wx")
  player.wait(5)
  expect player.watched_game().time == 200ms
  player.press(esc)
  player.press("X")
  expect player.screen().contains("choose a night")
  player.press(" {esc}")
  player.expect_paused(["0:00.0"])
  for key in ["x", esc] {
    player.fly(routes[0])
    player.expect_x_offered()
    player.press(key)
    expect player.screen().contains("choose a night")
    player.press(" ")
  }
}

test "Esc stops the clock as it's pressed, wherever that falls between two ticks" {
  run_as_written()
  delay = each(5ms, 20ms, 35ms)
  Stdin.after(delay, esc)
  Stdin.after(1s, "q")
  var app = app_in(0, :flying)
  expect run_game(edit app) == :quit
    and app.own.mode == :paused
    and app.own.play.game == app_in(0, :flying).own.play.game
}

// Telling Esc from other keys

test "a whole ↑ climbs once, and F1, F5 and Home change nothing" {
  run_as_written()
  key = each([arrow(:up), arrow(:up, is_keypad: true)] + unused_keys)
  Stdin.after(0ms, key)
  Stdin.after(100ms, "q")
  var app = app_in(0, :flying), expected = app_in(0, :flying)
  if not unused_keys.has(key) { expected.act(:arrow(:up)) }
  for _ in 0..2 { expected.tick() }
  expect run_game(edit app) == :quit and app == expected
}

test "F2 is no Esc, but its first two bytes alone are, and so are an arrow's" {
  run_as_written()
  (Terminal.columns, Terminal.rows) = (72, 23)
  key = each(f2, "{esc}O", "{esc}[")
  Stdin.after(100ms, " {arrow(:right)}")
  Stdin.after(580ms, key)
  Stdin.after(1060ms, "q")
  expect main.main() == 0 and Stdin.scheduled.is_empty()

  // The flight only waits for an Esc that's the latest byte, so the pause comes a tick later.
  expect ends_gliding(if key == f2 { "0:01.0" } else { "0:00.6" }, is_paused: key != f2)
}

test "an arrow whose bytes arrive 20 ms apart climbs, and the flight waits only for those" {
  run_as_written()
  Stdin.after(10ms, esc)
  Stdin.after(30ms, arrow(:up)[1..])
  Stdin.after(420ms, "q")
  var app = app_in(0, :flying)
  expect run_game(edit app) == :quit and app.own.mode == :flying
  expect app.own.play.game.flight.beats == 2 and app.own.play.game.time == 880ms
}

// Rule 15: Esc never gives up a night

test "a pause outlasts a held Esc, an arrow in pieces, and more Escs than watching needs" {
  run_as_written()
  Stdin.after(0ms, esc)
  for repeat in 0..30 { Stdin.after(500ms + 33ms * repeat, esc) }
  stage = each(0..=3)
  if stage >= 1 {
    Stdin.after(2s, esc)
    Stdin.after(2100ms, arrow(:up)[1..])
  }

  if stage >= 2 {
    Stdin.after(2500ms, "w")
    for repeat in 0..5 { Stdin.after(3500ms + 100ms * repeat, esc) }
  }

  if stage == 3 { Stdin.after(4400ms, arrow(:up)) }
  Stdin.after(4500ms, "q")
  var app = app_in(0, :flying)
  expect run_game(edit app) == :quit and app.watch is none
  if stage < 3 {
    expect ends_gliding("0:00.5", is_paused: true)
  } else {
    expect app.own.mode == :flying and app.own.play.game.flight.beats == 2
  }
}

// An arrow, or else Esc, each of whose bytes waits for its own gap.
type SlowKey { arrow: (Bool, Steer)?, gaps_ms: [GapMs; 3] }
type GapMs = Int where 0 <= it <= 120

fn SlowKey.bytes(self) -> Text {
  (is_keypad, steer) = @arrow else return esc
  arrow(steer, is_keypad)
}

test "Esc and the arrows, however they arrive, never give up a night that I haven't won" (
  night: NightNumber,
  is_paused: Bool,
  is_watching: Bool,
  keys: [SlowKey; 4],
) {
  set_time_limit(120s)
  run_as_written()
  var time = 0ms
  for key in keys {
    for index, byte in key.bytes().bytes {
      time += Duration.from_ms(key.gaps_ms[index])
      Stdin.after(time, [byte])
    }
  }

  Stdin.after(time + 100ms, "q")
  var app = app_in(night, if is_paused { :paused } else { :flying })
  start = app.own.play.game.time
  if is_watching { app.act(:watch) }
  expect run_game(edit app) == :quit
  expect app.own.mode is :paused | :flying
    and app.own.id == :named(night)
    and app.own.play.game.time >= start
}

// Rule 16: Esc never swallows the next key

test "Esc and then ↑ or q both act, 30 ms apart or in one write" {
  run_as_written()
  key = each(arrow(:up), "q")
  if each(false, true) {
    Stdin.after(0ms, esc + key)
  } else {
    Stdin.after(0ms, esc)
    Stdin.after(30ms, key)
  }

  Stdin.after(200ms, ctrl_c)  // This is only read if q didn't quit.
  var app = app_in(0, :flying)
  expect (run_game(edit app) == :quit) == (key == "q")
  if key != "q" {
    expect app.own.mode == :flying and app.own.play.game.flight.beats == 2
  }
}

// Presses Esc and then a key in a stall, which begins with the first frame.
fn press_in_a_stall(edit app: App, stall: Duration, key: Str) -> ui.Ending {
  run_as_written()
  Stdin.after(300ms, esc)
  Stdin.after(900ms, key)
  Stdin.after(stall + 100ms, "q")
  with Stdout = StalledTerminal(0ms, stall) { run_game(edit app) }
}

test "Esc and then q or Ctrl-C in a short stall end the game" {
  (key, ending) = each(("q", ui.Ending.quit), (ctrl_c, ui.Ending.interrupted))
  var app = app_in(0, :flying)
  expect press_in_a_stall(edit app, 1200ms, key) == ending and Stdin.scheduled.size == 1
}

test "Esc and then any other key in a short stall both act" {
  (key, texts) = each(
    (arrow(:up), ["space: pause", "◆ ◆ ◇ ◇"]),
    (" ", ["space: pause", "◆ ◆ ◆ ◇"]),
    ("r", ["PAUSED", "◆ ◆ ◆ ◆"]),
    ("w", ["WATCHING", "Keys:"]),
  )

  var app = app_in(0, :flying)
  expect press_in_a_stall(edit app, 1200ms, key) == :quit
  expect texts.all(text => last_screen().contains(text))
  if key == "r" { expect last_screen().contains("0:00.0") }
}

// Every key of the game, and some that it doesn't use. After Esc, the last four could also begin a
// longer sequence.
const keys_after_escape: List<Text> = [
  arrow(:up),
  arrow(:down),
  arrow(:right, is_keypad: true),
  arrow(:left, is_keypad: true),
  "h",
  "j",
  "K",
  "L",
  " ",
  enter,
  esc,
  "r",
  "w",
  "t",
  "x",
  "X",
  "7",
  "q",
  "Q",
  ctrl_c,
  ctrl_z,
  "y",
  "é",
  "[",
  "O",
  "P",
  "]",
]

// What keys can change, and a few ticks can't.
data Outcome {
  ending: ui.Ending,
  has_read_all: Bool,
  suspensions: Int,
  mode: Mode,
  night_id: NightId,
  is_watching: Bool,
  beats: Int,
  glide: Glide,
}

// Presses Esc, and the key after a gap. If the terminal is stalled, it reads them both at once.
fn after_escape_and_key(start: App, key: Str, gap: Duration, is_stalled: Bool) -> Outcome {
  var app = copy start
  end = gap + 20ms
  with Stdin = FakeStdin { input: [], stays_open: true },
      Stdout, Console = FakeStdout.new(),
      Signals = FakeSignals.new() {
    Stdin.after(10ms, esc)
    Stdin.after(10ms + gap, key)
    if key == ctrl_z { Signals.after(end + 20ms, :cont) }
    Stdin.after(end + 60ms, "q")
    ending = with Stdout = StalledTerminal(0ms, if is_stalled { end } else { 0ms }) {
      run_game(edit app)
    }

    Outcome {
      ending,
      has_read_all: Stdin.scheduled.is_empty(),
      suspensions: (Stdout.out.utf8() else "").count("\x1b[?1049l") - 1,
      mode: app.own.mode,
      night_id: app.own.id,
      is_watching: app.watch is not none,
      beats: app.own.play.game.flight.beats,
      glide: app.own.play.game.flight.glide,
    }
  }
}

test "Esc and any key do just the same close together, or in a short stall, as they do apart" {
  set_time_limit(120s)
  run_as_written()
  (mode, is_watching) = each(
    (Mode.choosing, false),
    (Mode.flying, false),
    (Mode.paused, false),
    (Mode.won, false),
    (Mode.paused, true),
  )

  var app = app_in(0, mode)
  if is_watching { app.act(:watch) }
  key = each(keys_after_escape)
  apart = after_escape_and_key(app, key, 60ms, is_stalled: false)
  for (gap, is_stalled) in [(0ms, false), (30ms, false), (600ms, true)] {
    expect after_escape_and_key(app, key, gap, is_stalled) == apart
  }
}

// Esc and a long stall, which is an interruption

test "Esc and r in a long stall are both lost" {
  var app = app_in(0, :flying)
  expect press_in_a_stall(edit app, 3s, "r") == :quit and ends_gliding("0:00.5", is_paused: true)
}

test "a flight is paused where Esc was pressed, even if a long stall begins at once" {
  glide_and_quit_after(4s)
  Stdin.after(590ms, esc)
  with Stdout = StalledTerminal(580ms, 3s) { expect main.main() == 0 }
  expect ends_gliding("0:00.5", is_paused: true)
}
