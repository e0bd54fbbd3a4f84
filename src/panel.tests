// What the panel says. Most of these compare its words with what really happens in the game.
import random
import ./app { app_at_dusk }
import ./flight { Steer, windup_ticks }
import ./keyboard { arrow }
import ./nights { nights }
import ./pilot { Aim, keys_for, read_route, routes }
import ./player { Player }

fn lines_of(app: App) -> List<Text> {
  draw_panel(app, 22).text().lines().map(line => Text(line.trim()))
}

fn is_over_home(game: Game) -> Bool {
  game.tower.ledges.any(ledge => {
    ledge.bearing() == game.flight.bearing and ledge.owner == game.flight.flyer
  })
}

fn after_landing(start: Game) -> Game {
  var game = copy start
  while game.tick() is none {}
  game
}

// Flies on with no key, and with one ↓, to see what the forecast should have said.
fn true_forecast(start: Game) -> List<Text> {
  flyer = start.flight.flyer
  var dropping = copy start
  dropping.steer(:down)
  (left_alone, dropped) = (after_landing(start), after_landing(dropping))
  is_time_to_drop = start.flight.glide != :still
    and dropped.sitters.has(flyer)
    and dropped.sitters != left_alone.sitters
  game = if is_time_to_drop { dropped } else { left_alone }
  if game.is_won { return ["Heading for the roof", ""] }
  if game.misses > start.misses { return ["Heading for the ground", ""] }

  ledge = game.tower.ledges[game.sitters.find(flyer) else panic("it didn't land")]
  first_line = match (is_time_to_drop, ledge.owner == flyer) {
    (true, true) => "↓ now lands at home"
    (true, false) => "↓ now lands on ledge {ledge.owner.weight}"
    (false, true) => "Heading for home"
    (false, false) => "Heading for ledge {ledge.owner.weight}"
  }

  // The next flyer is left alone too.
  var next = copy game.flight, top = ledge.height()
  while next.climb > 0 {
    next.tick()
    top = max(top, next.height)
  }

  storeys = (F64(top - ledge.height()) / 10_000.0).to_fixed(1)
  [first_line, "to send {next.flyer.title} up {storeys} storeys"]
}

// What should be said of the landing that came between these two.
fn true_news(before: Game, after: Game) -> Text {
  (lander, sitter) = (before.flight.flyer, after.flight.flyer)
  if sitter == lander {
    return "Missed! Back to the lowest ledge, and 5s on the clock."
  }

  owners = after.tower.ledges.map(ledge => ledge.owner)
  if after.sitters == owners { return "The roof is open. Get Pip above it!" }
  if after.sitters.find(lander) == owners.find(lander) { return "{lander.title} is home." }
  if is_over_home(after) {
    return "{sitter.title} was home! Drop straight back to undo that."
  }

  "{lander.title} bumped {sitter.title}."
}

fn expect_true_status(app: App) {
  flight = app.own.play.game.flight
  lines = lines_of(app)
  expect lines[0].starts_with("{flight.flyer.weight} {flight.flyer.title} ")
  expect lines[0].count("◆") == flight.beats and lines[0].count("◇") == 4 - flight.beats
  expect lines[1..3] == true_forecast(app.own.play.game)
}

// Flies a leap, and reads the panel every second, before each key, and after the landing.
fn fly_and_read(edit app: App, aim: Aim) {
  if app.own.mode == :paused { app.act(:proceed) }
  var ticks = 0
  loop {
    for key in keys_for(app.own.play.game, aim) {
      expect_true_status(app)
      app.act(:arrow(key))
    }

    if ticks % 25 == 0 { expect_true_status(app) }
    before = app.own.play.game
    app.tick()
    ticks += 1
    if app.own.play.game.is_won { return }
    if app.own.play.game.sitters != before.sitters or app.own.play.game.misses > before.misses {
      expect lines_of(app)[18..].join(" ").trim() == true_news(before, app.own.play.game)
      return
    }
  }
}

test "the panel tells the truth all along each night's route" {
  number = each(0..nights.size)
  var app = app_at_dusk(number)
  for aim in read_route(app.own.play.game, routes[number]) { fly_and_read(edit app, aim) }
  expect app.own.play.game.is_won and not lines_of(app).any(line => line.contains("Heading"))
}

test "the panel tells the truth in a muddle" (seed: u64) {
  var rng = random.new(seed)
  var app = app_at_dusk(rng.below(nights.size))
  for _ in 0..6 {
    if app.own.play.game.is_won { break }
    fly_and_read(edit app, Aim {
      ledge: rng.below(app.own.play.game.sitters.size),
      climbs: rng.below(2) == 0,
    })
  }
}

test "the panel tells the truth after any keys, at any times" (seed: u64) {
  var rng = random.new(seed)
  var app = app_at_dusk(rng.below(nights.size))
  for _ in 0..20 {
    app.act(:arrow(Steer.all[rng.below(Steer.all.size)]))
    for _ in 0..rng.below(30) { app.tick() }
    if app.own.play.game.is_won { break }
    expect_true_status(app)
  }
}

test "home means the flyer's own ledge, and not the sitter's" {
  var app = app_at_dusk(0)
  app.act(:arrow(:right))
  for _ in 0..25 { app.tick() }
  app.act(:arrow(:down))
  expect lines_of(app)[1] == "Heading for home"

  // Wisp lands at home, and Moss is about to bump it out again.
  while app.own.play.news is none { app.tick() }
  expect lines_of(app)[1..3] == ["Heading for ledge 2", "to send Wisp up 0.6 storeys"]
}

test "a glide says when ↓ would land, tick by tick, in flight or in a pause" {
  is_paused = each(false, true)
  var app = app_at_dusk(0)
  app.act(:arrow(:right))
  for ticks in 0..40 {
    if is_paused { app.act(:proceed) }
    expect lines_of(app)[1..3] == match ticks {
      0..=16 => ["↓ now lands on ledge 4", "to send Fenn up 0.4 storeys"]
      19..=31 => ["↓ now lands at home", "to send Moss up 0.4 storeys"]
      else => ["Heading for the ground", ""]
    }

    // The chart is still about the flight with no key pressed.
    expect lines_of(app).any(line => line.contains("✗"))
    if is_paused { app.act(:proceed) }
    app.tick()
  }
}

test "a drop is gold at home, and never in the color of a crash" {
  (ticks, color) = each((0, bright), (17, alarm), (25, gold))
  var app = app_at_dusk(0)
  app.act(:arrow(:right))
  for _ in 0..ticks { app.tick() }
  expect draw_panel(app, 22).runs()[1].all(run => run.text.is_blank() or run.style == ink(color))
}

test "if the screen says where ↓ lands, that key lands there, with the launch shown" (seed: u64) {
  var rng = random.new(seed)
  var player = Player.at_menu()
  for _ in 0..rng.below(nights.size) { player.app.act(:arrow(:down)) }
  player.app.act(:proceed)
  for step in 0..200 {
    player.app.act(:arrow(Steer.all[rng.below(Steer.all.size)]))
    for _ in 0..rng.below(30) { player.app.tick() }
    if step >= 5 and draw_panel(player.app, 22).text().contains("↓ now") { break }
  }

  expect player.screen().contains("↓ now")
  if rng.below(2) == 0 { player.press(" ") }
  (screen, lander) = (player.screen(), player.game().flight.flyer)
  player.press(arrow(:down))
  player.app.tick()
  while player.game().flight.windup < windup_ticks { player.app.tick() }

  game = player.game()
  owner = game.tower.ledges[game.sitters.find(lander) else panic("it missed")].owner
  place = if owner == lander { "at home" } else { "on ledge {owner.weight}" }
  storeys = (F64(game.flight.rise()) / 10_000.0).to_fixed(1)
  expect screen.contains("↓ now lands {place}")
  expect screen.contains("to send {game.flight.flyer.title} up {storeys} storeys")
}

test "the panel counts the wingbeats that are left" {
  var player = Player.new()
  player.press(arrow(:up))
  expect player.screen().contains("2 Wisp") and player.screen().contains("◆ ◆ ◆ ◇")
}

test "the panel says where the flyer is heading, and what came of it" {
  var player = Player.new()
  expect player.screen().contains("Heading for ledge 4")
  expect player.screen().contains("to send Fenn up 0.4 storeys")
  player.press(arrow(:right))
  player.wait(17)
  expect player.screen().contains("Heading for the ground")
  player.wait(53)
  expect player.screen().contains("Missed!")
  player.fly("2")
  expect player.screen().contains("Wisp is home.")
  player.fly("2")
  expect player.screen().contains("Wisp was home!")
  player.fly("2 4 3^")
  expect player.screen().contains("The roof is open")
}

test "misses can cost a star" {
  var player = Player.new()
  for _ in 0..2 {
    player.press(arrow(:right))
    player.wait(70)
  }

  player.fly(routes[0])
  expect player.screen().contains("★★☆") and player.screen().contains("with 2 misses")
}

test "the verdict counts a single miss" {
  var player = Player.new()
  player.press(arrow(:right))
  player.wait(70)
  player.fly(routes[0])
  expect player.screen().contains("with 1 miss.")
}

test "the first leap goes as README.md says" {
  var player = Player.at_menu((72, 23))
  player.press(" " + arrow(:right))
  while not player.screen().contains("↓ now lands at home") { player.wait(1) }
  player.press(arrow(:down))
  while player.app.own.play.news is none { player.wait(1) }
  expect ["Wisp is home.", "home 1/3", "4 Moss"].all(text => player.screen().contains(text))
  player.press(" ")
  expect player.news_text().starts_with("Each gargoyle's home is the ledge")
  expect not player.screen().contains("Wisp is home.")
  player.press(" ")
  expect player.news_text() == "Wisp is home."
}
