// Everything fits the smallest screen, and stands out from its background.
import ./display { min_columns, min_rows }
import ./flight { Steer }
import ./keyboard { arrow, esc }
import ./nights { nights }
import ./own_night { Mode }
import ./panel { draw_panel }
import ./pilot { routes }
import ./player { Player }
import ./view { page_for }

test "each hint can be read to its end on the smallest screen" {
  number = each(0..nights.size)
  var player = Player.at_menu((min_columns, min_rows))
  player.press(arrow(:down).repeat(number) + " ")
  lines = draw_panel(player.app, min_rows - 2).text().lines().map(line => Text(line.trim()))
  expect lines.join(" ").contains(nights[number].hint)
}

test "each line of keys can be read to its end on the smallest screen" {
  var player = Player.in_mode(0, each(Mode.all))
  player.resize((min_columns, min_rows))
  for key in ["", "w", " "] {
    player.press(key)
    expect player.line_of_keys() == page_for(player.app, 22).key_help
  }
}

test "a wild night's row, hint and chart fit the smallest screen, and can be read" {
  var player = Player.at_wild_row(each(1, 6, 21, 999), (min_columns, min_rows))
  player.expect_readable()
  expect player.line_of_keys() == page_for(player.app, 22).key_help
  expect player.screen().contains("stop gliding, then drop")
  player.press(" ")
  player.expect_readable()
  lines = draw_panel(player.app, min_rows - 2).text().lines().map(line => Text(line.trim()))
  expect lines.join(" ").contains(player.app.own.night.hint)
  expect player.game().tower.ledges
    .all(ledge => lines.any(line => line.contains("━{ledge.owner.weight}━")))
}

test "all text can be read against its background, all through each night" {
  number = each(0..nights.size)
  var player = Player.in_mode(number, :choosing)
  player.expect_readable()
  player.press(" ")
  player.expect_readable()
  for leap in routes[number].words() {
    player.fly(leap)
    player.expect_readable()
  }

  // The list now has a best time, which is looked at both chosen and not.
  expect player.mode() == :won
  for key in [esc, "j"] {
    player.press(key)
    player.expect_readable()
  }
}

test "each forecast of a glide can be read, and so can the news of a miss or a mistake" {
  var player = Player.new()
  player.press(arrow(each(Steer.left, :right)))
  while player.game().misses == 0 {
    player.expect_readable()
    for _ in 0..6 { player.app.tick() }
  }

  player.expect_readable()
  player.fly("2 2")
  expect player.screen().contains("Wisp was home!")
  player.expect_readable()
}

test "a screen of any size can be drawn" (columns: u8, rows: u8) {
  set_time_limit(120s)
  var player = Player.new((Int(columns), Int(rows)))
  player.press(" ")
  player.wait(1)
}
