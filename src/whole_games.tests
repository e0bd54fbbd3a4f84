// These tests run whole copies of the game, on a simulated machine with one disk.
import file_details
import io
import sim
import extra/tui
import server/scenarios { HostProcess, main_host, read_file_bytes, start_command, write_file }
import ./flight { Steer }
import ./game { Game }
import ./keyboard { esc, letter }
import ./main
import ./night_id { NightId }
import ./nights { nights }
import ./route { Script, watched_script }
import ./score { stopwatch }

const folder = "/state/one-ledge-too-few"
const file = "/state/one-ledge-too-few/records"

fn on_a_machine(scene: fn()) {
  // The keys are typed blind, each for its own tick, so the fakes mustn't make the game late.
  sim.set_max_delay(0ms)
  scenarios.run(main.main, autostart: false, settings: ["XDG_STATE_HOME=/state"], () => scene())
}

fn start_game() -> HostProcess {
  process = start_command("", has_terminal: true)

  // From here on, keys come halfway between two ticks.
  scenarios.wait(100ms)
  process
}

// Whether the screen has all of these, if any run of spaces counts as one.
fn shows(process: HostProcess, texts: [Text]) -> Bool {
  var pane = tui.Pane.new(80, 24, 0)
  _ = pane.push(process.terminal_output().bytes)
  screen = pane.frame(0).text().words().list().join(" ")
  texts.all(text => screen.contains(text))
}

fn press(process: HostProcess, keys: Str) {
  process.type_text(keys)
  scenarios.wait(80ms)
}

// The game after a script, which may end before the roof.
fn after_script(night: NightId, script: [Steer?]) -> Game {
  var game = Game.new(night.night().tower)
  for step in script {
    if step is some(key) { game.steer(key) }
    _ = game.tick()
  }

  game
}

// Wins The Porch in exactly so long. For a slow win Wisp and Fenn first bump each other once, and
// the rest of the time comes from spacing out Pip's wingbeats.
fn porch_script(time: Duration) -> Script {
  var opening = List<Steer?>()
  if time >= 14s { opening.grow_by(102, none) }
  opening.extend(watched_script(nights[0].tower))
  while after_script(:named(0), opening[..opening.size - 1]).is_roof_open() { _ = opening.pop() }
  for first in 0..40 {
    for gap in 1..40 {
      var script = copy opening
      for ticks in 0..time.ms() / 40 - opening.size {
        script.push(if ticks >= first and (ticks - first) % gap == 0 { :up } else { none })
      }

      game = after_script(:named(0), script)
      if game.is_won and game.time == time { return script }
    }
  }

  panic("no flight takes {time}")
}

// Flies a night that's paused at dusk, and returns as soon as it's won.
fn play(process: HostProcess, script: [Steer?]) {
  process.type_text(" ")
  for step in script {
    if step is some(key) { process.type_text(letter(key)) }
    scenarios.wait(40ms)
  }

  expect shows(process, ["Everyone is home!"])
}

// Begins the night that's chosen in the list, and wins it. Returns its row as that should then be.
fn win(process: HostProcess, night: NightId) -> Text {
  script = watched_script(night.night().tower)
  press(process, " ")
  play(process, script)
  "{night.title()} ★★★ {stopwatch(40ms * script.size)}"
}

fn quit(process: HostProcess) {
  process.type_text("q")
  expect process.wait_for_exit(1s) == 0
}

test "nothing is written without a win, even after watching one" with scenarios {
  on_a_machine(() => {
    changes = main_host().edit_disk(disk => disk.changes_tried)
    game = start_game()
    press(game, "w")
    scenarios.wait(11s)
    expect shows(game, ["That flight took"])
    press(game, " ")
    expect shows(game, ["The Porch ☆☆☆", "Total: 0 stars"]) and not shows(game, ["can't be read"])
    press(game, " l")
    quit(game)
    expect main_host().edit_disk(disk => disk.changes_tried) == changes
  })
}

test "wins outlast a kill on the win's screen, and a slower one changes nothing" with scenarios {
  set_time_limit(120s)
  on_a_machine(() => {
    first = start_game()
    porch = win(first, :named(0))
    for key in [esc, "k"] { press(first, key) }
    wild = win(first, :wild(1))
    expect not shows(first, ["Not saved"])
    first.signal(:kill)

    second = start_game()
    expect shows(second, [porch, "Total: 6 stars", "Wild night 2 ☆☆☆"])
    press(second, " ")
    play(second, porch_script(12s))
    expect not shows(second, ["Not saved"])
    quit(second)

    third = start_game()
    press(third, "kh")
    expect shows(third, [porch, wild, "Total: 6 stars"])
    quit(third)
  })
}

test "two copies at once keep the better time for each night" with scenarios {
  set_time_limit(120s)
  on_a_machine(() => {
    first = start_game()
    scenarios.wait(20ms)  // This puts their ticks in step.
    second = start_game()
    for (process, time) in [(first, 12s), (second, 15s)] {
      press(process, " ")
      play(process, porch_script(time))
    }

    for key in [esc, "k"] { press(second, key) }
    wild = win(second, :wild(1))
    third = start_game()
    press(third, "kh")
    expect shows(third, ["The Porch ★★★ 0:12.0", wild])
    for process in [first, second, third] { quit(process) }
  })
}

test "damaged records are reported and left untouched, and a win lasts meanwhile" with scenarios {
  set_time_limit(120s)
  on_a_machine(() => {
    first = start_game()
    _ = win(first, :named(0))
    quit(first)
    whole = read_file_bytes(file) else panic("nothing was saved")
    write_file(file, whole[..whole.size / 2])

    second = start_game()
    expect shows(second, ["Records can't be read", "Total: 0 stars"])
    porch = win(second, :named(0))
    expect shows(second, ["Not saved"])
    press(second, esc)
    expect shows(second, [porch, "Records can't be read"])
    quit(second)
    expect read_file_bytes(file) == whole[..whole.size / 2]
  })
}

test "a time that couldn't be saved is saved at the next win, even a slower one" with scenarios {
  set_time_limit(120s)
  is_next_slower = each(false, true)
  on_a_machine(() => {
    first = start_game()
    main_host().edit_disk(disk => { disk.free_bytes = 0 })
    var rows: List<Text> = [win(first, :named(0))]
    expect shows(first, ["Not saved"])
    main_host().edit_disk(disk => { disk.free_bytes = 1_000_000 })
    if is_next_slower {
      press(first, "r")
      play(first, porch_script(12s))
    } else {
      for key in [esc, "j"] { press(first, key) }
      rows.push(win(first, :named(1)))
    }

    expect not shows(first, ["Not saved"])
    quit(first)
    second = start_game()
    expect shows(second, rows)
    quit(second)
  })
}

test "a faster win that I took over isn't saved, but saves my own slower time" with scenarios {
  set_time_limit(120s)
  on_a_machine(() => {
    first = start_game()
    main_host().edit_disk(disk => { disk.free_bytes = 0 })
    press(first, " ")
    play(first, porch_script(12s))
    expect shows(first, ["Not saved"])
    main_host().edit_disk(disk => { disk.free_bytes = 1_000_000 })

    // By now Pip is dropping to the roof, and needs no more keys.
    press(first, "w")
    scenarios.wait(9600ms)
    press(first, "t ")
    scenarios.wait(1s)
    expect shows(first, ["0:10.0, with 0 misses", "not recorded"])
    expect not shows(first, ["Not saved"])
    quit(first)

    second = start_game()
    expect shows(second, ["The Porch ★★★ 0:12.0", "Total: 3 stars"])
    quit(second)
  })
}

// It's the limits in package.stet that refuse the second link, and only a machine applies those.
test "the records' folder can be a link, but their file can't be a link out of it" with scenarios {
  set_time_limit(120s)
  on_a_machine(() => {
    main_host().run_function(() => {
      io.make_folders("/state")
      io.make_folders("/elsewhere")
      file_details.make_symlink("/elsewhere", folder)
    })

    first = start_game()
    porch = win(first, :named(0))
    quit(first)
    saved = read_file_bytes("/elsewhere/records") else panic("nothing was saved")
    second = start_game()
    expect shows(second, [porch])
    quit(second)

    main_host().run_function(() => {
      io.remove(folder)
      io.make_folders(folder)
      file_details.make_symlink("/elsewhere/records", file)
    })

    third = start_game()
    expect shows(third, ["Records can't be read", "Total: 0 stars"])
    press(third, "k")
    _ = win(third, :wild(1))
    expect shows(third, ["Not saved"])
    quit(third)
    expect read_file_bytes("/elsewhere/records") == saved
    target = main_host().run_function(() => file_details.link_target(file))
    expect target == "/elsewhere/records"
  })
}
