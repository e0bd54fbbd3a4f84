import random
import ./flight { Steer }
import ./nights { nights }
import ./pilot { fly, random_game, read_route, routes }

fn lines_of(game: Game, rows: Int) -> List<Text> {
  draw_chart(game, rows).text().lines().map(line => Text(line.trim_end()))
}

test "the chart shows each ledge, its sitter, the flyer's path and how high it can get" {
  var game = Game.new(nights[0].tower)
  game.steer(:right)
  for _ in 0..40 { _ = game.tick() }
  expect lines_of(game, 8) == [
    "",
    "  - - - - - - roof shut - - - - -",
    "           (1)",
    "▸ ┄┄┄┄┄┄┄┄┄━3━┄┄┄┄┄┄┄┄┄┄┄┄┄┄┄┄┄┄┄┄",
    "   (3) (4)  2>∙∙",
    "▸ ┄━4━┄━2━┄┄┄┄┄∙∙∙┄┄┄┄┄┄┄┄┄┄┄┄┄┄┄┄",
    "                  ∙∙",
    "  ▀▀▀▀▀▀▀▀▀▀▀▀▀▀▀▀▀✗▀▀▀▀▀▀▀▀▀▀▀▀▀▀",
  ]
}

test "a flyer at its takeoff point doesn't hide the sitter" {
  lines = lines_of(Game.new(nights[0].tower), 14)
  expect lines[7].contains("2") and lines[8].contains("(3)")
}

test "those at home are hearts, and the roof opens for Pip" {
  var game = Game.new(nights[0].tower)
  for aim in read_route(game, "2 4 3^") { _ = fly(edit game, aim) }
  for _ in 0..4 { game.steer(:up) }
  for _ in 0..50 { _ = game.tick() }
  text = draw_chart(game, 14).text()
  expect text.count("♥") == 3 and text.contains("roof: 1")
}

test "every ledge of every tower fits in 14 rows" {
  tower = nights[each(0..nights.size)].tower
  text = draw_chart(Game.new(tower), 14).text()
  expect tower.ledges.all(ledge => text.contains("━{ledge.owner.weight}━"))
  expect text.count("(") == tower.ledges.size and text.contains("roof")
}

// The storeys with an arrow in the margin.
fn marked_storeys(game: Game) -> List<Int> {
  rows_per_storey = 12 / game.tower.roof_storey()
  var storeys = List<Int>()
  for rows_up, line in lines_of(game, 14).reversed() {
    if line.starts_with("▸") {
      expect rows_up % rows_per_storey == 0
      storeys.push(rows_up / rows_per_storey)
    }
  }

  storeys
}

test "a storey that Fenn would just fall short of isn't marked" {
  var game = Game.new(nights[5].tower)
  game.steer(:right)
  expect marked_storeys(game) == [1, 2]
  for key in [Steer.down, :right] { game.steer(key) }
  expect marked_storeys(game) == [1]
  for _ in 0..2 { game.steer(:up) }
  while game.tick() is none { expect game.flight.height < 2 * storey_height }
}

// How high the flyer really gets if ↑ is pressed every so many ticks, and before any fall.
fn height_by_climbing(start: Game, wait: Int) -> Int {
  var game = start, ticks = 0
  while game.flight.beats > 0 or game.flight.climb > 10 {
    ticks += 1
    if game.flight.beats > 0 and (ticks > wait or game.flight.climb <= 10) {
      game.steer(:up)
      ticks = 0
    } else {
      expect game.tick() is none
    }
  }

  game.flight.height
}

test "a marked storey can be reached, and one that can be cleared is marked" (seed: u64) {
  var rng = random.new(seed)
  for _ in 0..10 {
    game = random_game(edit rng)
    marked = marked_storeys(game)
    top = height_by_climbing(game, rng.below(20))
    for storey in 1..=game.tower.roof_storey() {
      if marked.has(storey) { expect top >= storey * storey_height }
      if top >= storey * storey_height + 400 { expect marked.has(storey) }
      expect marked.has(storey) == (game.flight.reach() >= storey * storey_height)
    }
  }
}

// What's drawn in the middle of a bay, so many rows above a storey, with so many cells to each
// side.
fn cells_at(game: Game, bay: Int, storey: Int, rows_up: Int, half_width: Int) -> Text {
  row = 13 - storey * (12 / game.tower.roof_storey()) - rows_up
  cells = lines_of(game, 14)[row].pad_end(chart_columns).char_list()
  middle = 4 + 4 * bay
  cells[middle - half_width..=middle + half_width].map(cell => "{cell}").join("")
}

test "the chart shows who owns each ledge and who is on it, wherever the flyer takes off" {
  night = each(0..nights.size)
  var game = Game.new(nights[night].tower)
  for aim in read_route(game, routes[night]) {
    for index, ledge in game.tower.ledges {
      sitter = game.sitters[index]
      expect cells_at(game, ledge.bay, ledge.storey, 0, 1) == "━{ledge.owner.weight}━"
      expect cells_at(game, ledge.bay, ledge.storey, 1, 0)
        == if sitter == ledge.owner { "♥" } else { "{sitter.weight}" }
      if ledge.bearing() == game.flight.bearing {
        expect cells_at(game, ledge.bay, ledge.storey, 2, 0) == "{game.flight.flyer.weight}"
      }
    }

    is_settled = game.sitters == game.tower.ledges.map(ledge => ledge.owner)
    expect draw_chart(game, 14).text().contains("roof shut") != is_settled
    _ = fly(edit game, aim)
  }

  expect game.is_won and marked_storeys(game).is_empty()
}

test "the chart has a cross just when the flyer is going to miss" (seed: u64) {
  var rng = random.new(seed)
  for _ in 0..10 {
    var game = random_game(edit rng)
    has_cross = draw_chart(game, 14).text().contains("✗")
    misses = game.misses
    while game.tick() is none {}
    expect has_cross == (game.misses > misses)
  }
}

test "the cross stays until the miss, even on the last tick" {
  var game = Game.new(nights[0].tower)
  game.steer(:left)
  while game.misses == 0 {
    expect draw_chart(game, 14).text().contains("✗")
    _ = game.tick()
  }
}

test "the flyer never runs into the roof's words, wherever it crosses their row" {
  (route, words) = each(("3^", " roof shut "), ("2 4 3^", " roof: 1 "))
  var game = Game.new(nights[0].tower), places = Set<Int>()
  for aim in read_route(game, route) { _ = fly(edit game, aim) }
  game.steer(:right)

  // Each wait before climbing takes Pip through the roof's row at another place.
  for wait in 0..45 by 3 {
    var trial = copy game
    for ticks in 0..200 {
      if ticks >= wait { trial.steer(:up) }
      (before, after) = (lines_of(trial, 14)[1] + " ").cut_text(words)
      expect after is not none
      places.add(before.char_count())
      if trial.tick() is not none { break }
    }
  }

  // The words have been in the middle, and at each end.
  expect places.size == 3
}
