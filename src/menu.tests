// The list of nights: choosing one, where a win leads, and the best times that it shows.
import ./keyboard { arrow, enter, esc }
import ./panel { draw_panel }
import ./pilot { routes }
import ./player { Player }

// The named nights

test "the arrows choose a night, and x goes back to the list" {
  var player = Player.at_menu()
  player.press(arrow(:up).repeat(2) + enter)
  expect player.screen().contains("Night 6: Full House")
  player.press("x")
  player.press(arrow(:down).repeat(3) + " ")
  expect player.screen().contains("Night 2: The Spire")
}

test "each win leads to the next night, and the last to the list of best times" {
  var player = Player.new()
  for route in routes {
    player.fly(route)
    player.press(" ")
  }

  expect player.mode() == :choosing and player.screen().count("★★★") == nights.size
  expect player.screen().contains("Total: 18 stars")
}

test "the heading counts those at home, and the list shows each night's own best time" {
  var player = Player.new()
  player.fly("2")
  expect player.screen().contains("home 1/3") and player.screen().contains("par 0:20.0")

  // A slow win on the third night, which is over twice the first night's par.
  player.press(" x")
  player.press(arrow(:down).repeat(2) + " ")
  for _ in 0..4 {
    player.press(arrow(:right))
    player.wait(17)
    player.press(arrow(:down))
    while player.game().flight.windup == 0 { player.app.tick() }
  }

  player.fly(routes[2])
  time = player.game().time
  expect 40s < time <= 70s and player.screen().contains("{stopwatch(time)}, with 4 misses")
  expect player.screen().contains("★★☆") and player.screen().contains("par 0:35.0")
  player.press(esc)
  expect player.screen().contains("The Long Way Round  ★★☆ {stopwatch(time)}")
  expect player.screen().count("☆☆☆") == 6 and player.screen().contains("Total: 2 stars")
}

// The wild nights' row

test "the last row's number is chosen by ← and →, or by digits" {
  var player = Player.at_menu()
  steps = [
    (arrow(:up), 1),
    (arrow(:left), 999),
    (arrow(:right), 1),
    ("0", 1),
    ("42", 42),
    ("7", 427),
    ("5", 5),
  ]
  for (keys, number) in steps {
    player.press(keys)
    player.wait(30)
    player.expect_wild_row(number)
  }

  expect player.line_of_keys().contains("←→ or 0-9: choose a number")
  player.press(" ")
  expect player.screen().starts_with(" Wild night 5 ") and player.screen().contains("home 0/4")
  expect player.line_of_keys().starts_with("PAUSED")
}

test "only digits in a row make a number, and a leading 0 never counts" {
  (keys, number) = each(
    ("100", 100),
    ("0000999", 999),
    ("1230", 123),
    ("123045", 45),
    ("1l2", 2),
    ("1h", 999),
    ("1x2", 2),
    ("1kj2", 2),
    ("12kjjk", 12),
    ("12k34j", 12),
  )

  var player = Player.at_menu()
  player.press("k" + keys)
  player.expect_wild_row(number)
}

test "a number ends at w, and digits while I watch are no part of the next" {
  var player = Player.at_menu((72, 23))
  for key in [arrow(:up), "1", "w", "2", esc, "3"] { player.press(key) }
  player.expect_wild_row(3)
}

test "digits do nothing once a wild night has begun, or while it's watched" {
  var player = Player.at_wild_row(4)
  player.press(each(" ", "  ", "w"))
  before = player.app
  player.press("12")
  expect player.app == before
}

test "every five wild nights add a ledge, up to eight" {
  (number, ledges) = each((6, 5), (11, 6), (16, 7), (20, 7), (21, 8), (999, 8))
  var player = Player.at_wild_row(number)
  player.press(" ")
  expect player.screen().contains("home 0/{ledges}")
}

test "a wild night is the same whichever were looked at first" {
  var first = Player.at_wild_row(500), second = Player.at_wild_row(777)
  second.press("hh500")
  first.press(" ")
  second.press(" ")
  expect first.app == second.app
  expect draw_panel(first.app, 22).text() == draw_panel(second.app, 22).text()
}

test "a wild night's win leads to the next number, and 999's to the list" {
  number = each(5, 999)
  var player = Player.at_wild_row(number)
  player.press(" ")
  player.copy_the_watched_flight()
  time = player.game().time
  expect player.screen().contains("Everyone is home!  ★★★")
  player.press(" ")
  if number == 5 {
    expect player.app.own.id == :wild(6) and player.mode() == :paused
    player.press("x")
    player.expect_wild_row(6)
    player.press("h")
  }

  // The row keeps its stars when it isn't the chosen one.
  player.expect_wild_row(number)
  player.press("j")
  expect player.screen().contains("{"Wild night {number}".pad_end(20)}★★★ {stopwatch(time)}")
}
