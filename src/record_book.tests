// Which wins become best times, and what the screen says about saving them. record_file.tests has
// the file itself, and whole_games.tests has what outlasts a copy of the game.
import codec
import file_details
import io
import ./app { App, app_at_dusk, fly_route, landing_in_a_tick }
import ./display { min_columns, min_rows }
import ./keyboard { esc }
import ./main { last_screen, run_game }
import ./pilot { routes, slow_route }
import ./player { Player }
import ./record_file
import ./score { stopwatch }

with main

const records_folder = "/state/one-ledge-too-few"
const records_file = "/state/one-ledge-too-few/records"

// A game that has just started on the smallest terminal.
fn start_small_game() -> App {
  run_as_written()
  Env.vars["XDG_STATE_HOME"] = "/state"
  (Terminal.columns, Terminal.rows) = (72, 23)
  App.new(record_file.load())
}

// Runs the game for long enough to press these keys, and for a tick after them.
fn screen_after(edit app: App, keys: Str) -> Text {
  Stdin.after(0ms, keys)
  Stdin.after(60ms, "q")
  expect run_game(edit app) == :quit
  last_screen()
}

// The warnings that were on the last screen.
fn warnings() -> List<Text> {
  all: List<Text> = ["Not saved", "Records can't be read"]
  all.filter(warning => last_screen().contains(warning))
}

// Flies a route to the roof, and returns the win's screen. Only the last tick runs on the terminal.
fn win_by(edit app: App, route: Str) -> Text {
  fly_route(edit app, route)
  expect landing_in_a_tick(app.own.play.game) == some(:perched)
  screen_after(edit app, "")
}

// This and the next start from the list.
fn win_the_porch(edit app: App, route: Str) -> Text {
  app.act(:proceed)
  win_by(edit app, route)
}

fn take_over_and_win(edit app: App) -> Text {
  app.act(:watch)
  for _ in 0..150 { app.tick() }
  app.act(:take_over)
  win_by(edit app, "3^ 3^")
}

// Best times

test "only a faster win replaces the best time" {
  var player = Player.new(), times = List<Duration>()
  for route in [slow_route, routes[0], "2^ 4 3^ 3^"] {
    player.fly(route)
    times.push(player.game().time)
    expect player.app.book.records.best.get(:named(0))?.time == times.min()
    player.press("r")
  }

  expect times[1] < times[2] < times[0]
}

// A terminal that expects a win to have been saved, or else to say so, before it's shown.
type WinInspector {}

WinInspector is Stdout {
  forward write, flush

  fn write_unbuffered(self, data: [u8], more_ms: Int) -> Stdout.write_unbuffered {
    // Later frames only have the rows that changed.
    words = "Everyone is home!"
    is_first = not Stdout.write_unbuffered.calls.any(call => call.args.data.contains(words))
    if is_first and data.contains(words) {
      expect data.contains("Not saved") != (record_file.load()?.best.size == 1)
    }

    Stdout.write_unbuffered(data, more_ms)
  }
}

test "the very first frame of a win comes after the save, and says if that failed" {
  run_as_written()
  Env.vars["HOME"] = "/home/ann"
  is_full = each(false, true)
  if is_full { Fs.free_bytes = 0 }
  var app = app_at_dusk(0)
  fly_route(edit app, routes[0])
  Stdin.after(1s, "q")
  with Stdout = WinInspector {} { expect run_game(edit app) == :quit }
  expect last_screen().contains("Everyone is home!")
  expect last_screen().contains("Not saved") == is_full
}

// Rule 17: "Not saved"

test "the list says that a time isn't saved, until a later win saves it" {
  io.make_folders("/state")
  file_details.make_symlink("/nowhere/at/all", records_folder)
  var app = start_small_game()
  expect win_the_porch(edit app, routes[0]).contains("Not saved")
  row = "★★★ {stopwatch(app.own.play.game.time)}"
  for keys in ["x", "w{esc}", " l x"] {
    screen = screen_after(edit app, keys)
    expect [row, "Not saved", "Land on a ledge", "stop gliding, then drop"].all(
      text => screen.contains(text)
    )
  }

  io.remove(records_folder)
  expect not win_the_porch(edit app, slow_route).contains("Not saved")
  expect not screen_after(edit app, "x").contains("Not saved")
  var next = start_small_game()
  expect screen_after(edit next, "").contains(row)
}

test "nothing says Not saved until I have a best time, and then the list has both warnings" {
  Fs.files[records_folder] = []
  var app = start_small_game()
  win = take_over_and_win(edit app)
  expect win.contains("Taken over, so not recorded.") and not win.contains("Not saved")
  expect not screen_after(edit app, "x").contains("Not saved")
  expect win_the_porch(edit app, routes[0]).contains("Not saved")
  list = screen_after(edit app, "x")
  expect list.contains("Not saved") and list.contains("Records can't be read")
}

test "the warnings about the records can be read on the smallest screen" {
  var player = Player.at_menu((min_columns, min_rows))
  player.app = App.new(none)
  expect player.screen().contains("Records can't be read")
  player.expect_readable()
  player.press(" ")
  player.fly(routes[0])
  player.app.note_save(none)
  expect player.screen().contains("Not saved") and player.screen().contains("with 0 misses")
  player.expect_readable()
  player.press("x")
  expect ["Total: 3 stars", "Not saved", "Records can't be read", "stop gliding, then drop"].all(
    text => player.screen().contains(text)
  )

  player.expect_readable()
}

test "records that are damaged during play are noticed at the next win, and so is their removal" {
  var app = start_small_game()
  _ = win_the_porch(edit app, routes[0])
  row = "★★★ {stopwatch(app.own.play.game.time)}"
  stump = copy Fs.files[records_file][..5]
  Fs.files[records_file] = stump
  expect screen_after(edit app, "x").contains(row) and warnings().is_empty()

  expect win_the_porch(edit app, routes[0]).contains("Not saved")
  _ = screen_after(edit app, "x")
  expect warnings() == ["Not saved", "Records can't be read"] and Fs.files[records_file] == stump

  io.remove(records_file)
  expect win_the_porch(edit app, routes[0]).contains("Everyone is home!") and warnings().is_empty()
  expect screen_after(edit app, "x").contains(row) and warnings().is_empty()
  var next = start_small_game()
  expect screen_after(edit next, "").contains(row)
}

type RecordStep =
  | fast_win
  | slow_win
  | win_taken_over
  | watch
  | begin_and_leave
  | fill_disk
  | deny_records
  | mend_disk

test "whatever the disk does, Not saved is shown just when the last win left a time unsaved" (
  steps: [RecordStep; 6],
) {
  set_time_limit(120s)
  var app = start_small_game(), is_unsaved = false
  for step in steps {
    var win: Text? = none
    match step {
      :fast_win => win = win_the_porch(edit app, routes[0])
      :slow_win => win = win_the_porch(edit app, slow_route)
      :win_taken_over => win = take_over_and_win(edit app)
      :watch => _ = screen_after(edit app, "w{esc}")
      :begin_and_leave => _ = screen_after(edit app, " l ")
      :fill_disk => Fs.free_bytes = 0
      :deny_records => Fs.denied = [records_file]
      :mend_disk => (Fs.free_bytes, Fs.denied) = (1_000_000, [])
    }

    if win is some(screen) {
      // A time is saved if a new copy of the game would show it.
      is_unsaved = start_small_game().book.records != app.book.records
      expect screen.contains("Not saved") == is_unsaved
    }

    expect screen_after(edit app, "x").contains("Not saved") == is_unsaved
  }
}

// Where the records are kept

// Players have files like this one. If this fails, mend the code and not the bytes.
test "records that an earlier version wrote still open" {
  Fs.files[records_file] = try codec.from_hex("81381462c1438000820d62d8c6031a005e978f0490f2")
  var app = start_small_game()
  list = screen_after(edit app, "")
  expect list.contains("{"The Porch".pad_end(20)}★★★ 0:10.0") and list.contains("Total: 3 stars")
  expect warnings().is_empty()
}
