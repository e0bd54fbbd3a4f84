// Taking over a watched flight with t.
import random
import ./app { landing_in_a_tick }
import ./display { min_columns, min_rows }
import ./game { Game }
import ./keyboard { all_keys, arrow, esc }
import ./nights { nights }
import ./own_night { Mode }
import ./panel { draw_panel }
import ./pilot { routes, slow_route }
import ./player { Player }
import ./route { find_route }
import ./view { page_for }

// A player who has taken over The Porch, just as Wisp sets off to the right.
fn after_taking_over() -> Player {
  var player = Player.at_menu()
  player.press("w")
  player.wait(10)
  player.press("t")
  player
}

fn halfway_through_wild_night_21() -> Player {
  var player = Player.at_wild_row(21)
  player.watch_for(750)
  player.press(" T")
  player
}

// When t works

test "t does nothing unless I'm watching, or once Pip has perched" {
  (mode, has_perched) = each(
    (Mode.choosing, false),
    (Mode.flying, false),
    (Mode.paused, false),
    (Mode.won, false),
    (Mode.choosing, true),
    (Mode.paused, true),
  )

  var player = Player.in_mode(0, mode)
  if has_perched {
    player.press("w")
    player.watch_to_the_end()
  }

  before = player.app
  player.press("tT")
  expect player.app == before
}

test "the line of keys offers t for just as long as it works" {
  var player = Player.at_menu((min_columns, min_rows))
  for (keys, is_offered) in [("", false), ("w", true), (" ", true), ("t", false), (" ", false)] {
    player.press(keys)
    expect player.line_of_keys().contains("t: take over") == is_offered
  }

  player.press(" ")
  player.watch_for(247)
  expect player.line_of_keys().contains("t: take over")
  player.wait(1)
  expect player.watched_game().is_won and not player.line_of_keys().contains("t: take over")
}

test "t is lost while the terminal is too small, and the paused watching still offers it" {
  var player = Player.at_menu()
  player.watch_for(10)
  player.resize((40, 10))
  player.press("t")
  player.resize((72, 23))
  expect player.line_of_keys()
    == "WATCHING   PAUSED   space: go on   t: take over   esc: back   q: quit"
  player.wait(5)
  expect player.watched_game().time == 400ms
}

// Rules 13 and 14: the flight is mine, exactly as it was

test "t hands me the watched flight, which waits for me, and I can land it" {
  var player = after_taking_over()
  game = player.game()
  expect game.flight.glide == :right
  for ticks in [0, 125] {
    player.wait(ticks)
    player.expect_paused(["0:00.4", "2 Wisp", "◆ ◆ ◆ ◇"])
    expect player.game() == game
  }

  player.press(" ")
  player.wait(15)
  expect player.screen().contains("↓ now lands at home")
  player.press(arrow(:down))
  while player.app.own.play.news is none { player.wait(1) }
  expect ["Wisp is home.", "4 Moss", "home 1/3"].all(text => player.screen().contains(text))
}

test "after t the game presses no more keys, so Wisp glides past its home and misses" {
  var player = after_taking_over()
  player.press(" ")
  while player.app.own.play.news is none { player.wait(1) }
  expect player.game().flight == Game.new(nights[0].tower).flight
  expect ["Missed!", "2 Wisp", "◆ ◆ ◆ ◆", "0:07.8", "home 0/3"].all(
    text => player.screen().contains(text)
  )
}

test "T takes over a wild night whose watching is paused, and an arrow goes on" {
  var player = halfway_through_wild_night_21()
  player.expect_paused(["0:30.0", "home 5/8", "par 1:30.0", "6 Husk", "◆ ◆ ◆ ◇"])
  player.press(arrow(:up))
  expect player.mode() == :flying and player.screen().contains("◆ ◆ ◇ ◇")
}

test "w returns me to the flight that I took over, and r restarts it from dusk" {
  var player = halfway_through_wild_night_21()
  taken = player.app
  player.press("w")
  player.wait(50)
  expect player.screen().contains("0:02.0")
  player.press(esc)
  player.expect_paused(["0:30.0", "6 Husk"])
  expect player.app == taken
  player.press("r")
  player.expect_paused(["0:00.0", "home 0/8", "4 Moss", "◆ ◆ ◆ ◆"])
}

test "t gives up my own paused night, and x then shows the list" {
  var player = Player.new()
  player.press(arrow(:up).repeat(2) + " w")
  player.wait(75)
  player.press("t")
  player.expect_paused(["0:03.0", "home 1/3", "4 Moss", "◆ ◆ ◆ ◇"])
  expect player.game().flight.glide == :left
  player.press("x")
  expect player.screen().contains("choose a night")
}

test "on any night and at any moment, t leaves me as if I'd flown there myself" (seed: u64) {
  set_time_limit(120s)
  var rng = random.new(seed)
  var taker = if rng.below(2) == 0 {
    Player.in_mode(rng.below(nights.size), :choosing)
  } else {
    Player.at_wild_row(1 + rng.below(999))
  }

  var flier = copy taker
  flier.press("  ")
  taker.press("w")
  route = find_route(taker.app.own.night.tower) else panic("it has no route")
  for _ in 0..rng.below(route.time.ms() / 40) {
    taker.app.tick()
    flier.catch_up_with(taker.watched_game())
  }

  if rng.below(2) == 0 { taker.press(" ") }
  taker.press("t")
  flier.press(" ")
  for _ in 0..5 {
    expect taker.game() == flier.game() and taker.mode() == flier.mode()
    if taker.mode() == :won { break }

    // The news of a watched landing has its own test.
    rows = if taker.mode() == :flying and taker.app.own.play.news?.is_watched == true {
      18
    } else {
      22
    }

    expect draw_panel(taker.app, 22).runs()[..rows] == draw_panel(flier.app, 22).runs()[..rows]
    expect page_for(taker.app, 22).key_help == page_for(flier.app, 22).key_help
    key = all_keys[rng.below(all_keys.size)]
    taker.press(key)
    flier.press(key)
    for _ in 0..rng.below(60) {
      taker.app.tick()
      flier.app.tick()
    }
  }
}

// The news of a watched landing

test "after t, Ogg's bump on purpose is no mistake, but my own is" {
  var player = Player.in_mode(3, :choosing)
  player.watch_for(635)
  watched = player.news()
  player.press("t")
  player.expect_paused(["Ogg's Stairs", "0:25.4", "6 Husk", "◆ ◆ ◆ ◆"])
  player.press(arrow(:up).repeat(4))
  expect player.screen().contains("Ogg bumped Husk.") and player.news() == watched
  while player.news() == watched { player.app.tick() }
  expect player.screen().contains("0:28.8") and player.news_text() == "Husk is home."
  while player.news_text() == "Husk is home." { player.app.tick() }
  expect player.news_text() == "Husk was home! Drop straight back to undo that."
}

test "the news of any watched landing keeps its words and color after t, until I land or miss" {
  set_time_limit(120s)
  var watcher = Player.at_menu()
  watcher.press(each("", "j", "jj", "jjj", "jjjj", "jjjjj", "k6", "k21", "k999"))
  is_gliding = each(false, true)
  var flier = copy watcher
  flier.press("  ")
  watcher.press("w")
  while not watcher.watched_game().is_won {
    before = watcher.watched_game()
    watcher.app.tick()
    flier.catch_up_with(watcher.watched_game())
    if watcher.watched_game().sitters == before.sitters { continue }

    var taker = copy watcher, own = copy flier
    taker.press("t ")
    expect taker.news() == watcher.news()

    // With no key the flyer bumps the lander straight back, and with a glide it often misses.
    if is_gliding {
      taker.app.act(:arrow(:left))
      own.app.act(:arrow(:left))
    }

    while landing_in_a_tick(taker.game()) is none {
      taker.app.tick()
      own.app.tick()
    }

    expect taker.news() == watcher.news()
    taker.app.tick()
    own.app.tick()
    if taker.mode() != :won { expect taker.news() == own.news() }
  }
}

// Rule 12: a best time is one that I flew myself

test "a win that I took over is no best time, however little was watched, until I restart" {
  var player = Player.new()
  if each(false, true) { player.fly(slow_route) }  // This leaves a slow time to beat.
  before = player.app.book.records
  player.watch_for(each(1, 247))  // The watched Pip perches on tick 248.
  player.press("t")
  player.expect_paused([])

  // Nor does watching again make it my own.
  player.press("w")
  player.press(esc)
  player.fly(if player.game().is_roof_open() { "3" } else { routes[0] })
  expect player.mode() == :won and player.app.book.records == before
  expect before.best.all((_, best) => player.game().time < best.time)
  player.press("r")
  player.fly(routes[0])
  expect player.app.book.records.best.get(:named(0))?.time == player.game().time
}

test "a flight that I take over before its clock has moved is all my own" {
  var player = after_taking_over()
  player.press("wt")
  player.fly(routes[0])
  expect player.app.book.records.best.get(:named(0))?.time == player.game().time
}

test "only a win that I took over says that it isn't recorded, and that fits the smallest screen" {
  var player = Player.new((min_columns, min_rows))
  player.fly(routes[0])  // This leaves a best time for the save to fail on.
  player.watch_for(247)
  player.press("t ")
  player.wait(1)
  player.app.note_save(none)
  texts = ["Everyone is home!  ★★★", "0:10.0, with 0 misses.", "Taken over, so not recorded."]
  expect texts.all(text => player.screen().contains(text)) and player.screen().contains("Not saved")
  player.expect_readable()
  player.press(" ")
  player.fly(routes[1])
  expect player.mode() == :won and not player.screen().contains("not recorded")
}
