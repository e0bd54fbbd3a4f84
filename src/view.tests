// A Session runs the view with no terminal.
import random
import ./app { Mode, landing_in_a_tick }
import ./flight { Steer, windup_ticks }
import ./game { Game }
import ./keyboard { all_keys, arrow, enter, esc, letter }
import ./nights { nights }
import ./pilot { routes, slow_route }
import ./player { Player }
import ./route { find_route }

test "h, j, k and l do what the arrows do" {
  steer = each(Steer.all)
  var by_letter = Player.new(), by_arrow = Player.new()
  by_letter.press("h{letter(steer)}")
  by_arrow.press("h{arrow(steer)}")
  expect by_letter.app == by_arrow.app and by_letter.app.mode == :flying
}

test "with Caps Lock on, K climbs and R restarts" {
  var player = Player.new()
  player.press("K")
  expect player.screen().contains("◆ ◆ ◆ ◇")
  player.press("R")
  expect player.screen().contains("◆ ◆ ◆ ◆")
}

test "every letter does the same in either case, in every mode and on a small terminal" {
  var lower = Player.in_mode(1, each(Mode.all))
  lower.session.resize(each((80, 24), (40, 10)))
  _ = lower.screen()
  var upper = copy lower
  start = lower.app

  // Nothing follows a quit, so q comes last.
  for key in "abcdefghijklmnoprstuvwxyzq".chars {
    (lower.app, upper.app) = (start, start)
    lower.press("{key}")
    upper.press("{key}".upper_ascii())
    expect upper.app == lower.app and upper.session.has_quit() == lower.session.has_quit()
  }
}

test "the panel counts the wingbeats that are left" {
  var player = Player.new()
  player.press(arrow(:up))
  expect player.screen().contains("2 Wisp") and player.screen().contains("◆ ◆ ◆ ◇")
}

test "the panel says where the flyer is heading, and what came of it" {
  var player = Player.new()
  expect player.screen().contains("Heading for ledge 4")
  expect player.screen().contains("to send Fenn up 0.4 storeys")
  player.press(arrow(:right))
  player.wait(17)
  expect player.screen().contains("Heading for the ground")
  player.wait(53)
  expect player.screen().contains("Missed!")
  player.fly("2")
  expect player.screen().contains("Wisp is home.")
  player.fly("2")
  expect player.screen().contains("Wisp was home!")
  player.fly("2 4 3^")
  expect player.screen().contains("The roof is open")
}

test "if the screen says where ↓ lands, that key lands there, with the launch shown" (seed: u64) {
  var rng = random.new(seed)
  var player = Player.at_menu()
  for _ in 0..rng.below(nights.size) { player.app.press_arrow(:down) }
  player.app.proceed()
  for step in 0..200 {
    player.app.press_arrow(Steer.all[rng.below(Steer.all.size)])
    for _ in 0..rng.below(30) { player.app.tick() }
    if step >= 5 and draw_panel(player.app, 22).text().contains("↓ now") { break }
  }

  expect player.screen().contains("↓ now")
  if rng.below(2) == 0 { player.press(" ") }
  (screen, lander) = (player.screen(), player.app.game.flight.flyer)
  player.press(arrow(:down))
  player.app.tick()
  while player.app.game.flight.windup < windup_ticks { player.app.tick() }

  game = player.app.game
  owner = game.tower.ledges[game.sitters.find(lander) else panic("it missed")].owner
  place = if owner == lander { "at home" } else { "on ledge {owner.weight}" }
  storeys = (F64(game.flight.rise()) / 10_000.0).to_fixed(1)
  expect screen.contains("↓ now lands {place}")
  expect screen.contains("to send {game.flight.flyer.title} up {storeys} storeys")
}

test "the first night can be won with the arrow keys, and r begins it again" {
  var player = Player.new()
  player.fly(routes[0])
  expect player.screen().contains("home 3/3") and player.screen().contains("Everyone is home!  ★★★")
  player.press("r")
  expect player.screen().contains("home 0/3") and player.app.game.time == 0s
}

test "r restarts the night that's being played, in flight, in a pause or after the win" {
  number = each(0..nights.size)
  var player = Player.in_mode(number, each(Mode.flying, :paused, :won))
  player.press("r")
  expect player.app.game == Game.new(nights[number].tower) and player.app.mode == :paused
  expect player.screen().contains("Night {number + 1}: {nights[number].title}")
}

test "each key does its own job and no other, in every mode" {
  var player = Player.in_mode(1, each(Mode.all))
  start = player.app
  for key in all_keys {
    var expected = copy start
    for steer in Steer.all {
      if key == arrow(steer) or key == letter(steer) { expected.press_arrow(steer) }
    }

    match key {
      " " | keyboard.enter => expected.proceed()
      keyboard.esc => expected.go_back()
      "x" => expected.leave_night()
      "r" => expected.restart()
      "w" => expected.begin_watching()
      else => {}
    }

    player.app = start
    player.press(key)
    expect player.app == expected and not player.session.has_quit()
  }

  player.press("q")
  expect player.session.has_quit()
}

test "in flight, no one key but r loses what's been played" {
  var player = Player.in_mode(each(0..nights.size), :flying)
  start = player.app
  for key in all_keys.filter(key => key != "r") {
    player.app = start
    player.press(key)
    expect player.app.mode is :flying | :paused and player.app.game.time == start.game.time
  }
}

test "misses can cost a star" {
  var player = Player.new()
  for _ in 0..2 {
    player.press(arrow(:right))
    player.wait(70)
  }

  player.fly(routes[0])
  expect player.screen().contains("★★☆") and player.screen().contains("with 2 misses")
}

test "the verdict counts a single miss" {
  var player = Player.new()
  player.press(arrow(:right))
  player.wait(70)
  player.fly(routes[0])
  expect player.screen().contains("with 1 miss.")
}

test "the arrows choose a night, and x goes back to the list" {
  var player = Player.at_menu()
  player.press(arrow(:up).repeat(2) + enter)
  expect player.screen().contains("Night 6: Full House")
  player.press("x")
  player.press(arrow(:down).repeat(3) + " ")
  expect player.screen().contains("Night 2: The Spire")
}

test "each win leads to the next night, and the last to the list of best times" {
  var player = Player.new()
  for route in routes {
    player.fly(route)
    player.press(" ")
  }

  expect player.app.mode == :choosing and player.screen().count("★★★") == nights.size
  expect player.screen().contains("Total: 18 stars")
}

test "the heading counts those at home, and the list shows each night's own best time" {
  var player = Player.new()
  player.fly("2")
  expect player.screen().contains("home 1/3") and player.screen().contains("par 0:20.0")

  // A slow win on the third night, which is over twice the first night's par.
  player.press(" x")
  player.press(arrow(:down).repeat(2) + " ")
  for _ in 0..4 {
    player.press(arrow(:right))
    player.wait(17)
    player.press(arrow(:down))
    while player.app.game.flight.windup == 0 { player.app.tick() }
  }

  player.fly(routes[2])
  time = player.app.game.time
  expect 40s < time <= 70s and player.screen().contains("{stopwatch(time)}, with 4 misses")
  expect player.screen().contains("★★☆") and player.screen().contains("par 0:35.0")
  player.press(esc)
  expect player.screen().contains("The Long Way Round  ★★☆ {stopwatch(time)}")
  expect player.screen().count("☆☆☆") == 6 and player.screen().contains("Total: 2 stars")
}

test "each hint can be read to its end on the smallest screen" {
  number = each(0..nights.size)
  var player = Player.at_menu((min_columns, min_rows))
  player.press(arrow(:down).repeat(number) + " ")
  lines = draw_panel(player.app, min_rows - 2).text().lines().map(line => Text(line.trim()))
  expect lines.join(" ").contains(nights[number].hint)
}

test "all text can be read against its background, all through each night" {
  number = each(0..nights.size)
  var player = Player.in_mode(number, :choosing)
  player.expect_readable()
  player.press(" ")
  player.expect_readable()
  for leap in routes[number].words() {
    player.fly(leap)
    player.expect_readable()
  }

  // The list now has a best time, which is looked at both chosen and not.
  expect player.app.mode == :won
  for key in [esc, "j"] {
    player.press(key)
    player.expect_readable()
  }
}

test "so can each forecast of a glide, and the news of a miss or a mistake" {
  var player = Player.new()
  player.press(arrow(each(Steer.left, :right)))
  while player.app.game.misses == 0 {
    player.expect_readable()
    for _ in 0..6 { player.app.tick() }
  }

  player.expect_readable()
  player.fly("2 2")
  expect player.screen().contains("Wisp was home!")
  player.expect_readable()
}

test "any keys can be pressed, at any time" (choices: List<(u8, u8)>) {
  var player = Player.at_menu()
  for (choice, wait) in choices.first_items(30) {
    events = player.session.active_events()
    player.session.send_event(events[choice % events.size])
    _ = player.screen()
    for _ in 0..wait { player.app.tick() }
    expect (player.app.mode == :won) == player.app.game.is_won
  }
}

test "a screen of any size can be drawn" (columns: u8, rows: u8) {
  set_time_limit(120s)
  var player = Player.new((Int(columns), Int(rows)))
  player.press(" ")
  player.wait(1)
}

test "each line of keys can be read to its end on the smallest screen" {
  var player = Player.in_mode(0, each(Mode.all))
  player.session.resize((min_columns, min_rows))
  for key in ["", "w", " "] {
    player.press(key)
    expect player.line_of_keys() == key_help(player.app)
  }
}

test "the last row's number is chosen by ← and →, or by digits" {
  var player = Player.at_menu()
  steps = [
    (arrow(:up), 1),
    (arrow(:left), 999),
    (arrow(:right), 1),
    ("0", 1),
    ("42", 42),
    ("7", 427),
    ("5", 5),
  ]
  for (keys, number) in steps {
    player.press(keys)
    player.wait(30)
    player.expect_wild_row(number)
  }

  expect player.line_of_keys().contains("←→ or 0-9: choose a number")
  player.press(" ")
  expect player.screen().starts_with(" Wild night 5 ") and player.screen().contains("home 0/4")
  expect player.line_of_keys().starts_with("PAUSED")
}

test "only digits in a row make a number, and a leading 0 never counts" {
  (keys, number) = each(
    ("100", 100),
    ("0000999", 999),
    ("1230", 123),
    ("123045", 45),
    ("1l2", 2),
    ("1h", 999),
    ("1x2", 2),
    ("1kj2", 2),
    ("12kjjk", 12),
    ("12k34j", 12),
  )

  var player = Player.at_menu()
  player.press("k" + keys)
  player.expect_wild_row(number)
}

test "digits do nothing once a wild night has begun, or while it's watched" {
  var player = Player.at_wild_row(4)
  player.press(each(" ", "  ", "w"))
  before = player.app
  player.press("12")
  expect player.app == before
}

test "every five wild nights add a ledge, up to eight" {
  (number, ledges) = each((6, 5), (11, 6), (16, 7), (20, 7), (21, 8), (999, 8))
  var player = Player.at_wild_row(number)
  player.press(" ")
  expect player.screen().contains("home 0/{ledges}")
}

test "a wild night is the same whichever were looked at first" {
  var first = Player.at_wild_row(500), second = Player.at_wild_row(777)
  second.press("hh500")
  first.press(" ")
  second.press(" ")
  expect first.app == second.app
  expect draw_panel(first.app, 22).text() == draw_panel(second.app, 22).text()
}

test "a wild night's win leads to the next number, and 999's to the list" {
  number = each(5, 999)
  var player = Player.at_wild_row(number)
  player.press(" ")
  player.copy_the_watched_flight()
  time = player.app.game.time
  expect player.screen().contains("Everyone is home!  ★★★")
  player.press(" ")
  if number == 5 {
    expect player.app.night_id == :wild(6) and player.app.mode == :paused
    player.press("x")
    player.expect_wild_row(6)
    player.press("h")
  }

  // The row keeps its stars when it isn't the chosen one.
  player.expect_wild_row(number)
  player.press("j")
  expect player.screen().contains("{"Wild night {number}".pad_end(20)}★★★ {stopwatch(time)}")
}

test "a wild night's row, hint and chart fit the smallest screen, and can be read" {
  var player = Player.at_wild_row(each(1, 6, 21, 999), (min_columns, min_rows))
  player.expect_readable()
  expect player.line_of_keys() == key_help(player.app)
  expect player.screen().contains("stop gliding, then drop")
  player.press(" ")
  player.expect_readable()
  lines = draw_panel(player.app, min_rows - 2).text().lines().map(line => Text(line.trim()))
  expect lines.join(" ").contains(player.app.night.hint)
  expect player.app.game.tower.ledges.all(
    ledge => lines.any(line => line.contains("━{ledge.owner.weight}━"))
  )
}

// A player who has taken over The Porch, just as Wisp sets off to the right.
fn after_taking_over() -> Player {
  var player = Player.at_menu()
  player.press("w")
  player.wait(10)
  player.press("t")
  player
}

test "t hands me the watched flight, which waits for me, and I can land it" {
  var player = after_taking_over()
  game = player.app.game
  expect game.flight.glide == :right
  for ticks in [0, 125] {
    player.wait(ticks)
    player.expect_paused(["0:00.4", "2 Wisp", "◆ ◆ ◆ ◇"])
    expect player.app.game == game
  }

  player.press(" ")
  player.wait(15)
  expect player.screen().contains("↓ now lands at home")
  player.press(arrow(:down))
  while player.app.last_landing is none { player.wait(1) }
  expect ["Wisp is home.", "4 Moss", "home 1/3"].all(text => player.screen().contains(text))
}

test "after t the game presses no more keys, so Wisp glides past its home and misses" {
  var player = after_taking_over()
  player.press(" ")
  while player.app.last_landing is none { player.wait(1) }
  expect player.app.game.flight == Game.new(nights[0].tower).flight
  expect ["Missed!", "2 Wisp", "◆ ◆ ◆ ◆", "0:07.8", "home 0/3"].all(
    text => player.screen().contains(text)
  )
}

fn halfway_through_wild_night_21() -> Player {
  var player = Player.at_wild_row(21)
  player.watch_for(750)
  player.press(" T")
  player
}

test "T takes over a wild night whose watching is paused, and an arrow goes on" {
  var player = halfway_through_wild_night_21()
  player.expect_paused(["0:30.0", "home 5/8", "par 1:30.0", "6 Husk", "◆ ◆ ◆ ◇"])
  player.press(arrow(:up))
  expect player.app.mode == :flying and player.screen().contains("◆ ◆ ◇ ◇")
}

test "w returns me to the flight that I took over, and r restarts it from dusk" {
  var player = halfway_through_wild_night_21()
  taken = player.app
  player.press("w")
  player.wait(50)
  expect player.screen().contains("0:02.0")
  player.press(esc)
  player.expect_paused(["0:30.0", "6 Husk"])
  expect player.app == taken
  player.press("r")
  player.expect_paused(["0:00.0", "home 0/8", "4 Moss", "◆ ◆ ◆ ◆"])
}

test "t gives up my own paused night, and x then shows the list" {
  var player = Player.new()
  player.press(arrow(:up).repeat(2) + " w")
  player.wait(75)
  player.press("t")
  player.expect_paused(["0:03.0", "home 1/3", "4 Moss", "◆ ◆ ◆ ◇"])
  expect player.app.game.flight.glide == :left
  player.press("x")
  expect player.screen().contains("choose a night")
}

test "t does nothing unless I'm watching, or once Pip has perched" {
  (mode, has_perched) = each(
    (Mode.choosing, false),
    (Mode.flying, false),
    (Mode.paused, false),
    (Mode.won, false),
    (Mode.choosing, true),
    (Mode.paused, true),
  )

  var player = Player.in_mode(0, mode)
  if has_perched {
    player.press("w")
    player.watch_to_the_end()
  }

  before = player.app
  player.press("tT")
  expect player.app == before
}

test "a win that I took over is no best time, however little was watched, until I restart" {
  var player = Player.new()
  if each(false, true) { player.fly(slow_route) }  // This leaves a slow time to beat.
  before = player.app.records
  player.watch_for(each(1, 247))  // The watched Pip perches on tick 248.
  player.press("t")
  player.expect_paused([])

  // Nor does watching again make it my own.
  player.press("w")
  player.press(esc)
  player.fly(if player.app.game.is_roof_open() { "3" } else { routes[0] })
  expect player.app.mode == :won and player.app.records == before
  expect before.best.all((_, best) => player.app.game.time < best.time)
  player.press("r")
  player.fly(routes[0])
  expect player.app.records.best.get(:named(0))?.time == player.app.game.time
}

test "a flight that I take over before its clock has moved is all my own" {
  var player = after_taking_over()
  player.press("wt")
  player.fly(routes[0])
  expect player.app.records.best.get(:named(0))?.time == player.app.game.time
}

test "the line of keys offers t for just as long as it works" {
  var player = Player.at_menu((min_columns, min_rows))
  for (keys, is_offered) in [("", false), ("w", true), (" ", true), ("t", false), (" ", false)] {
    player.press(keys)
    expect player.line_of_keys().contains("t: take over") == is_offered
  }

  player.press(" ")
  player.watch_for(247)
  expect player.line_of_keys().contains("t: take over")
  player.wait(1)
  expect player.watched_game().is_won and not player.line_of_keys().contains("t: take over")
}

test "t is lost while the terminal is too small, and the paused watching still offers it" {
  var player = Player.at_menu()
  player.watch_for(10)
  player.session.resize((40, 10))
  _ = player.screen()
  player.press("t")
  player.session.resize((72, 23))
  expect player.line_of_keys()
    == "WATCHING   PAUSED   space: go on   t: take over   esc: back   q: quit"
  player.wait(5)
  expect player.watched_game().time == 400ms
}

test "only a win that I took over says that it isn't recorded, and that fits the smallest screen" {
  var player = Player.new((min_columns, min_rows))
  player.fly(routes[0])  // This leaves a best time for the save to fail on.
  player.watch_for(247)
  player.press("t ")
  player.wait(1)
  player.app.note_save(none)
  texts = ["Everyone is home!  ★★★", "0:10.0, with 0 misses.", "Taken over, so not recorded."]
  expect texts.all(text => player.screen().contains(text)) and player.screen().contains("Not saved")
  player.expect_readable()
  player.press(" ")
  player.fly(routes[1])
  expect player.app.mode == :won and not player.screen().contains("not recorded")
}

test "on any night and at any moment, t leaves me as if I'd flown there myself" (seed: u64) {
  set_time_limit(120s)
  var rng = random.new(seed)
  var taker = if rng.below(2) == 0 {
    Player.in_mode(rng.below(nights.size), :choosing)
  } else {
    Player.at_wild_row(1 + rng.below(999))
  }

  var flier = copy taker
  flier.press("  ")
  taker.press("w")
  route = find_route(taker.app.night.tower) else panic("it has no route")
  for _ in 0..rng.below(route.time.ms() / 40) {
    taker.app.tick()
    flier.catch_up_with(taker.watched_game())
  }

  if rng.below(2) == 0 { taker.press(" ") }
  taker.press("t")
  flier.press(" ")
  for _ in 0..5 {
    expect taker.app.game == flier.app.game and taker.app.mode == flier.app.mode
    if taker.app.mode == :won { break }

    // The news of a watched landing has its own test.
    rows = if taker.app.mode == :flying and taker.app.is_landing_watched { 18 } else { 22 }
    expect draw_panel(taker.app, 22).runs()[..rows] == draw_panel(flier.app, 22).runs()[..rows]
    expect key_help(taker.app) == key_help(flier.app)
    key = all_keys[rng.below(all_keys.size)]
    taker.press(key)
    flier.press(key)
    for _ in 0..rng.below(60) {
      taker.app.tick()
      flier.app.tick()
    }
  }
}

test "after t, Ogg's bump on purpose is no mistake, but my own is" {
  var player = Player.in_mode(3, :choosing)
  player.watch_for(635)
  watched = player.news()
  player.press("t")
  player.expect_paused(["Ogg's Stairs", "0:25.4", "6 Husk", "◆ ◆ ◆ ◆"])
  player.press(arrow(:up).repeat(4))
  expect player.screen().contains("Ogg bumped Husk.") and player.news() == watched
  while player.news() == watched { player.app.tick() }
  expect player.screen().contains("0:28.8") and player.news_text() == "Husk is home."
  while player.news_text() == "Husk is home." { player.app.tick() }
  expect player.news_text() == "Husk was home! Drop straight back to undo that."
}

test "the news of any watched landing keeps its words and color after t, until I land or miss" {
  set_time_limit(120s)
  var watcher = Player.at_menu()
  watcher.press(each("", "j", "jj", "jjj", "jjjj", "jjjjj", "k6", "k21", "k999"))
  is_gliding = each(false, true)
  var flier = copy watcher
  flier.press("  ")
  watcher.press("w")
  while not watcher.watched_game().is_won {
    before = watcher.watched_game()
    watcher.app.tick()
    flier.catch_up_with(watcher.watched_game())
    if watcher.watched_game().sitters == before.sitters { continue }

    var taker = copy watcher, own = copy flier
    taker.press("t ")
    expect taker.news() == watcher.news()

    // With no key the flyer bumps the lander straight back, and with a glide it often misses.
    if is_gliding {
      taker.app.press_arrow(:left)
      own.app.press_arrow(:left)
    }

    while landing_in_a_tick(taker.app.game) is none {
      taker.app.tick()
      own.app.tick()
    }

    expect taker.news() == watcher.news()
    taker.app.tick()
    own.app.tick()
    if taker.app.mode != :won { expect taker.news() == own.news() }
  }
}
