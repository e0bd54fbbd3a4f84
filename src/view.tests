// A Session runs the view with no terminal.
import random
import ./app { Mode, landing_in_a_tick }
import ./flight { Steer, windup_ticks }
import ./game { Game }
import ./keyboard { all_keys, arrow, enter, esc, letter }
import ./nights { nights }
import ./pilot { routes, slow_route }
import ./player { Player }

test "h, j, k and l do what the arrows do" {
  steer = each(Steer.all)
  var by_letter = Player.new(), by_arrow = Player.new()
  by_letter.press("h{letter(steer)}")
  by_arrow.press("h{arrow(steer)}")
  expect by_letter.app == by_arrow.app and by_letter.app.mode == :flying
}

test "with Caps Lock on, K climbs and R restarts" {
  var player = Player.new()
  player.press("K")
  expect player.screen().contains("◆ ◆ ◆ ◇")
  player.press("R")
  expect player.screen().contains("◆ ◆ ◆ ◆")
}

test "every letter does the same in either case, in every mode and on a small terminal" {
  var lower = Player.in_mode(1, each(Mode.all))
  lower.session.resize(each((80, 24), (40, 10)))
  _ = lower.screen()
  var upper = copy lower
  start = lower.app

  // Nothing follows a quit, so q comes last.
  for key in "abcdefghijklmnoprstuvwxyzq".chars {
    (lower.app, upper.app) = (start, start)
    lower.press("{key}")
    upper.press("{key}".upper_ascii())
    expect upper.app == lower.app and upper.session.has_quit() == lower.session.has_quit()
  }
}

test "the panel counts the wingbeats that are left" {
  var player = Player.new()
  player.press(arrow(:up))
  expect player.screen().contains("2 Wisp") and player.screen().contains("◆ ◆ ◆ ◇")
}

test "the panel says where the flyer is heading, and what came of it" {
  var player = Player.new()
  expect player.screen().contains("Heading for ledge 4")
  expect player.screen().contains("to send Fenn up 0.4 storeys")
  player.press(arrow(:right))
  player.wait(17)
  expect player.screen().contains("Heading for the ground")
  player.wait(53)
  expect player.screen().contains("Missed!")
  player.fly("2")
  expect player.screen().contains("Wisp is home.")
  player.fly("2")
  expect player.screen().contains("Wisp was home!")
  player.fly("2 4 3^")
  expect player.screen().contains("The roof is open")
}

test "if the screen says where ↓ lands, that key lands there, with the launch shown" (seed: u64) {
  var rng = random.new(seed)
  var player = Player.at_menu()
  for _ in 0..rng.below(nights.size) { player.app.press_arrow(:down) }
  player.app.proceed()
  for step in 0..200 {
    player.app.press_arrow(Steer.all[rng.below(Steer.all.size)])
    for _ in 0..rng.below(30) { player.app.tick() }
    if step >= 5 and draw_panel(player.app, 22).text().contains("↓ now") { break }
  }

  expect player.screen().contains("↓ now")
  if rng.below(2) == 0 { player.press(" ") }
  (screen, lander) = (player.screen(), player.app.game.flight.flyer)
  player.press(arrow(:down))
  player.app.tick()
  while player.app.game.flight.windup < windup_ticks { player.app.tick() }

  game = player.app.game
  owner = game.tower.ledges[game.sitters.find(lander) else panic("it missed")].owner
  place = if owner == lander { "at home" } else { "on ledge {owner.weight}" }
  storeys = (F64(game.flight.rise()) / 10_000.0).to_fixed(1)
  expect screen.contains("↓ now lands {place}")
  expect screen.contains("to send {game.flight.flyer.title} up {storeys} storeys")
}

test "the first night can be won with the arrow keys, and r begins it again" {
  var player = Player.new()
  player.fly(routes[0])
  expect player.screen().contains("home 3/3") and player.screen().contains("Everyone is home!  ★★★")
  player.press("r")
  expect player.screen().contains("home 0/3") and player.app.game.time == 0s
}

test "r restarts the night that's being played, in flight, in a pause or after the win" {
  number = each(0..nights.size)
  var player = Player.in_mode(number, each(Mode.flying, :paused, :won))
  player.press("r")
  expect player.app.game == Game.new(nights[number].tower) and player.app.mode == :paused
  expect player.screen().contains("Night {number + 1}: {nights[number].title}")
}

test "each key does its own job and no other, in every mode" {
  var player = Player.in_mode(1, each(Mode.all))
  start = player.app
  for key in all_keys {
    var expected = copy start
    for steer in Steer.all {
      if key == arrow(steer) or key == letter(steer) { expected.press_arrow(steer) }
    }

    match key {
      " " | keyboard.enter => expected.proceed()
      keyboard.esc => expected.go_back()
      "x" => expected.leave_night()
      "r" => expected.restart()
      "w" => expected.begin_watching()
      else => {}
    }

    player.app = start
    player.press(key)
    expect player.app == expected and not player.session.has_quit()
  }

  player.press("q")
  expect player.session.has_quit()
}

test "in flight, no one key but r loses what's been played" {
  var player = Player.in_mode(each(0..nights.size), :flying)
  start = player.app
  for key in all_keys.filter(key => key != "r") {
    player.app = start
    player.press(key)
    expect player.app.mode is :flying | :paused and player.app.game.time == start.game.time
  }
}

test "misses can cost a star" {
  var player = Player.new()
  for _ in 0..2 {
    player.press(arrow(:right))
    player.wait(70)
  }

  player.fly(routes[0])
  expect player.screen().contains("★★☆") and player.screen().contains("with 2 misses")
}

test "the verdict counts a single miss" {
  var player = Player.new()
  player.press(arrow(:right))
  player.wait(70)
  player.fly(routes[0])
  expect player.screen().contains("with 1 miss.")
}

test "each hint can be read to its end on the smallest screen" {
  number = each(0..nights.size)
  var player = Player.at_menu((min_columns, min_rows))
  player.press(arrow(:down).repeat(number) + " ")
  lines = draw_panel(player.app, min_rows - 2).text().lines().map(line => Text(line.trim()))
  expect lines.join(" ").contains(nights[number].hint)
}

test "all text can be read against its background, all through each night" {
  number = each(0..nights.size)
  var player = Player.in_mode(number, :choosing)
  player.expect_readable()
  player.press(" ")
  player.expect_readable()
  for leap in routes[number].words() {
    player.fly(leap)
    player.expect_readable()
  }

  // The list now has a best time, which is looked at both chosen and not.
  expect player.app.mode == :won
  for key in [esc, "j"] {
    player.press(key)
    player.expect_readable()
  }
}

test "so can each forecast of a glide, and the news of a miss or a mistake" {
  var player = Player.new()
  player.press(arrow(each(Steer.left, :right)))
  while player.app.game.misses == 0 {
    player.expect_readable()
    for _ in 0..6 { player.app.tick() }
  }

  player.expect_readable()
  player.fly("2 2")
  expect player.screen().contains("Wisp was home!")
  player.expect_readable()
}

test "any keys can be pressed, at any time" (choices: List<(u8, u8)>) {
  var player = Player.at_menu()
  for (choice, wait) in choices.first_items(30) {
    events = player.session.active_events()
    player.session.send_event(events[choice % events.size])
    _ = player.screen()
    for _ in 0..wait { player.app.tick() }
    expect (player.app.mode == :won) == player.app.game.is_won
  }
}

test "a screen of any size can be drawn" (columns: u8, rows: u8) {
  set_time_limit(120s)
  var player = Player.new((Int(columns), Int(rows)))
  player.press(" ")
  player.wait(1)
}

test "each line of keys can be read to its end on the smallest screen" {
  var player = Player.in_mode(0, each(Mode.all))
  player.session.resize((min_columns, min_rows))
  for key in ["", "w", " "] {
    player.press(key)
    expect player.line_of_keys() == key_help(player.app)
  }
}

test "a wild night's row, hint and chart fit the smallest screen, and can be read" {
  var player = Player.at_wild_row(each(1, 6, 21, 999), (min_columns, min_rows))
  player.expect_readable()
  expect player.line_of_keys() == key_help(player.app)
  expect player.screen().contains("stop gliding, then drop")
  player.press(" ")
  player.expect_readable()
  lines = draw_panel(player.app, min_rows - 2).text().lines().map(line => Text(line.trim()))
  expect lines.join(" ").contains(player.app.night.hint)
  expect player.app.game.tower.ledges.all(
    ledge => lines.any(line => line.contains("━{ledge.owner.weight}━"))
  )
}
