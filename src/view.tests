// What each key does.
import ./flight { Steer }
import ./game { Game }
import ./keyboard { all_keys, arrow, enter, esc, letter }
import ./nights { nights }
import ./own_night { Mode }
import ./pilot { routes }
import ./player { Player }

test "each key does its own job and no other, in every mode" {
  var player = Player.in_mode(1, each(Mode.all))
  start = player.app
  for key in all_keys {
    var expected = copy start
    for steer in Steer.all {
      if key == arrow(steer) or key == letter(steer) { expected.act(:arrow(steer)) }
    }

    match key {
      " " | keyboard.enter => expected.act(:proceed)
      keyboard.esc => expected.act(:go_back)
      "x" => expected.act(:leave)
      "r" => expected.act(:restart)
      "w" => expected.act(:watch)
      else => {}
    }

    player.app = start
    player.press(key)
    expect player.app == expected and not player.session.has_quit()
  }

  player.press("q")
  expect player.session.has_quit()
}

test "h, j, k and l do what the arrows do" {
  steer = each(Steer.all)
  var by_letter = Player.new(), by_arrow = Player.new()
  by_letter.press("h{letter(steer)}")
  by_arrow.press("h{arrow(steer)}")
  expect by_letter.app == by_arrow.app and by_letter.mode() == :flying
}

test "with Caps Lock on, K climbs and R restarts" {
  var player = Player.new()
  player.press("K")
  expect player.screen().contains("◆ ◆ ◆ ◇")
  player.press("R")
  expect player.screen().contains("◆ ◆ ◆ ◆")
}

test "every letter does the same in either case, in every mode and on a small terminal" {
  var lower = Player.in_mode(1, each(Mode.all))
  lower.resize(each((80, 24), (40, 10)))
  var upper = copy lower
  start = lower.app

  // Nothing follows a quit, so q comes last.
  for key in "abcdefghijklmnoprstuvwxyzq".chars {
    (lower.app, upper.app) = (start, start)
    lower.press("{key}")
    upper.press("{key}".upper_ascii())
    expect upper.app == lower.app and upper.session.has_quit() == lower.session.has_quit()
  }
}

test "the first night can be won with the arrow keys, and r begins it again" {
  var player = Player.new()
  player.fly(routes[0])
  expect player.screen().contains("home 3/3") and player.screen().contains("Everyone is home!  ★★★")
  player.press("r")
  expect player.screen().contains("home 0/3") and player.game().time == 0s
}

test "r restarts the night that's being played, in flight, in a pause or after the win" {
  number = each(0..nights.size)
  var player = Player.in_mode(number, each(Mode.flying, :paused, :won))
  player.press("r")
  expect player.game() == Game.new(nights[number].tower) and player.mode() == :paused
  expect player.screen().contains("Night {number + 1}: {nights[number].title}")
}

test "in flight, no one key but r loses what's been played" {
  var player = Player.in_mode(each(0..nights.size), :flying)
  start = player.app
  for key in all_keys.filter(key => key != "r") {
    player.app = start
    player.press(key)
    expect player.mode() is :flying | :paused and player.game().time == start.own.play.game.time
  }
}

test "any keys can be pressed, at any time" (choices: List<(u8, u8)>) {
  var player = Player.at_menu()
  for (choice, wait) in choices.first_items(30) {
    events = player.session.active_events()
    player.session.send_event(events[choice % events.size])
    _ = player.screen()
    for _ in 0..wait { player.app.tick() }
    expect (player.mode() == :won) == player.game().is_won
  }
}
