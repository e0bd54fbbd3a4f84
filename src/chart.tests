import ./nights { nights }
import ./pilot { fly, read_route }

fn lines_of(game: Game, rows: Int) -> List<Text> {
  draw_chart(game, rows).text().lines().map(line => Text(line.trim_end()))
}

test "the chart shows each ledge, its sitter, the flyer's path and how high it can get" {
  var game = Game.new(nights[0].tower)
  game.steer(:right)
  for _ in 0..40 { _ = game.tick() }
  expect lines_of(game, 8) == [
    "",
    "  - - - - - - roof shut - - - - -",
    "           (1)",
    "▸ ┄┄┄┄┄┄┄┄┄━3━┄┄┄┄┄┄┄┄┄┄┄┄┄┄┄┄┄┄┄┄",
    "   (3) (4)  2>∙∙",
    "▸ ┄━4━┄━2━┄┄┄┄┄∙∙∙┄┄┄┄┄┄┄┄┄┄┄┄┄┄┄┄",
    "                  ∙∙",
    "  ▀▀▀▀▀▀▀▀▀▀▀▀▀▀▀▀▀✗▀▀▀▀▀▀▀▀▀▀▀▀▀▀",
  ]
}

test "a flyer at its takeoff point doesn't hide the sitter" {
  lines = lines_of(Game.new(nights[0].tower), 14)
  expect lines[7].contains("2") and lines[8].contains("(3)")
}

test "those at home are hearts, and the roof opens for Pip" {
  var game = Game.new(nights[0].tower)
  for leap in read_route(game, "2 4 3^") { _ = fly(edit game, leap) }
  for _ in 0..4 { game.steer(:up) }
  for _ in 0..50 { _ = game.tick() }
  text = draw_chart(game, 14).text()
  expect text.count("♥") == 3 and text.contains("roof: 1")
}

test "every ledge of every tower fits in 14 rows" {
  tower = nights[each(0..nights.size)].tower
  text = draw_chart(Game.new(tower), 14).text()
  expect tower.ledges.all(ledge => text.contains("━{ledge.owner.weight}━"))
  expect text.count("(") == tower.ledges.size and text.contains("roof")
}
