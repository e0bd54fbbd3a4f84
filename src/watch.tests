import ./display { min_columns, min_rows }
import ./keyboard { all_keys, arrow, enter, esc }
import ./nights { nights }
import ./own_night { Mode }
import ./player { Player }
import ./score { stopwatch }

// The watched flight

test "a player who copies the keys that are shown flies the same flight, and wins within par" {
  night = nights[each(0..nights.size)]
  var watch = Watch.new(night.tower), copied = Game.new(night.tower)
  while not watch.play.game.is_won {
    shown = if watch.ticks_flown == ticks_per_key { 0 } else { watch.keys.size }
    watch.tick()
    for key in watch.keys[shown..] { copied.steer(key) }
    _ = copied.tick()
    expect copied == watch.play.game
  }

  expect copied.misses == 0 and copied.time <= night.par
  expect copied.time == find_route(night.tower)?.time
}

test "each leap ends as it said that it would, from its first tick to its last" {
  var watch = Watch.new(nights[each(0..nights.size)].tower)
  while watch.next_landing() is some(promised) {
    watch.tick()
    if watch.ticks_flown == 0 {
      expect watch.play.news?.landing == promised.0 and watch.play.game.flight == promised.1
    } else {
      expect watch.next_landing() == promised
    }
  }

  expect watch.play.game.is_won
}

test "a pause at any moment makes no difference to the flight" (moment: u8) {
  var plain = Watch.new(nights[0].tower)
  var paused = copy plain
  for ticks in 0..300 {
    if ticks == moment {
      paused.set_paused(true)
      for _ in 0..7 { paused.tick() }
      paused.set_paused(false)
    }

    plain.tick()
    paused.tick()
    expect paused.play.game == plain.play.game and paused.keys == plain.keys
  }
}

// Watching it on the screen

test "w flies the night from dusk in real time, anywhere but in flight" {
  mode = each(Mode.all)
  var player = Player.in_mode(1, mode)
  before = player.app
  player.press("w")
  if mode == :flying {
    expect player.app == before
    return
  }

  expect player.line_of_keys().starts_with("WATCHING")
  expect ["The Spire", "home 0/5", "0:00.0"].all(text => player.screen().contains(text))
  player.wait(25)
  expect player.screen().contains("0:01.0")
}

test "watching shows each key as it's pressed" {
  var player = Player.at_menu()
  player.press("w")
  for ticks in 1..=30 {
    player.wait(1)
    (_, keys) = player.screen().lines()[22].cut_text("Keys:")
    expect keys?.trim() == if ticks <= 5 { "" } else if ticks <= 25 { "→" } else { "→  ↓" }
    expect (player.watched_game().flight.glide == :right) == (5 < ticks <= 25)
  }
}

test "space pauses the watching and goes on, and steering, r and w do nothing" {
  var player = Player.new()
  player.press("w")
  player.wait(12)
  is_paused = each(false, true)
  if is_paused { player.press(" ") }
  expect player.line_of_keys().starts_with("WATCHING")
  expect player.line_of_keys().contains("PAUSED") == is_paused
  before = player.app
  for key in all_keys.filter(key => key is not " " | keyboard.enter | keyboard.esc | "t") {
    player.press(key)
    expect player.app == before
  }

  player.wait(5)
  expect player.watched_game().time == if is_paused { 480ms } else { 680ms }
  player.press(" ")
  player.wait(5)
  expect player.watched_game().time == 680ms
}

test "a watched flight can be read, and is never called a mistake or told where ↓ lands" {
  var player = Player.at_menu((min_columns, min_rows))
  player.press(arrow(:down).repeat(3) + "w")
  while not player.watched_game().is_won {
    for _ in 0..20 { player.app.tick() }
    player.expect_readable()
    screen = player.screen()
    expect not ["was home", "undo", "Missed", "the ground", "↓ now"].any(
      text => screen.contains(text)
    )
  }
}

test "after the perch it waits with no stars, and space or Esc returns to where w was pressed" {
  var player = Player.in_mode(0, each(Mode.choosing, :paused, :won))
  screen = player.screen()
  before = player.app
  player.press("w")
  player.watch_to_the_end()
  player.wait(30)
  expect player.screen().contains("That flight took 0:10.0")
  expect not player.screen().contains("★") and not player.screen().contains("☆")
  expect player.line_of_keys().starts_with("WATCHING")
  player.press(each(" ", esc))
  expect player.app == before and player.screen() == screen
}

test "watching wild night 21 from the list shows a time that fits the par, and earns nothing" {
  var player = Player.at_wild_row(21)
  player.press("w")
  player.watch_to_the_end()
  game = player.watched_game()
  par = 5s * (game.time.ms() * 3 / 2).ceil_div(5000)
  expect game.misses == 0 and player.screen().contains("par {stopwatch(par)}")
  expect player.screen().contains("That flight took {stopwatch(game.time)}")
  player.press(" ")
  player.expect_wild_row(21)
  expect player.screen().contains("Total: 0 stars") and not player.screen().contains("★")
}

// Rule 11: watching changes nothing in my own night

test "whatever but t is pressed while watching, and for however long, my night is as it was" (
  mode: Mode,
  choices: List<(u8, u8)>,
) {
  var player = Player.in_mode(0, mode)
  if mode == :flying { player.press(" ") }
  before = player.app
  player.press("w")
  keys = all_keys.filter(key => key != "t")
  for (choice, wait) in choices.first_items(10) {
    for _ in 0..wait { player.app.tick() }
    player.press(keys[choice % keys.size])
    if player.app.watch is none { break }
  }

  if player.app.watch is not none { player.press(esc) }
  expect player.app == before
}

test "a glide that's paused to watch goes on afterward, despite an interruption" {
  var player = Player.new()
  player.press(arrow(:right))
  player.wait(10)
  var undisturbed = copy player
  player.press(" w")
  player.wait(3)
  watching = player.app
  player.press(arrow(:left) + "r")
  expect player.app == watching
  for size in [(40, 10), (80, 24)] {
    player.resize(size)
    player.wait(2)
  }

  expect player.line_of_keys().starts_with("WATCHING   PAUSED")
  expect player.watched_game().time == 120ms
  player.press(esc)
  expect player.line_of_keys().starts_with("PAUSED")
  expect player.screen().contains("0:00.4") and player.screen().contains("◆ ◆ ◆ ◇")
  player.press(" ")
  player.wait(9)
  undisturbed.wait(9)
  expect player.game() == undisturbed.app.own.play.game and player.game().flight.glide == :right
}
