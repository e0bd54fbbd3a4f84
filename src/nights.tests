import ./flight
import ./game { Game }
import ./pilot { fly, read_route, routes }

test "each night can be won without a miss, with a quarter of its par to spare" {
  night = each(0..nights.size)
  var game = Game.new(nights[night].tower)
  for aim in read_route(game, routes[night]) {
    landing = fly(edit game, aim)
    expect landing == :bumped(aim.ledge) or landing == :perched
  }

  expect game.is_won and game.misses == 0
  expect game.time * 4 <= nights[night].par * 3
}

test "the pars, and the flight times that they were set from, stay as they are" {
  var times_ms = List<Int>()
  for number, night in nights {
    var game = Game.new(night.tower)
    for aim in read_route(game, routes[number]) { _ = fly(edit game, aim) }
    times_ms.push(game.time.ms())
  }

  expect times_ms == [10160, 18560, 20800, 30440, 37040, 53280]
  expect nights.map(night => night.par) == [20s, 30s, 35s, 45s, 55s, 75s]
}

test "each night's first takeoff is from the ledge at the chart's left edge" {
  takeoff = Game.new(nights[each(0..nights.size)].tower).flight
  expect takeoff.bearing == 0 and takeoff.height == flight.storey_height
}

test "par earns three stars, twice par earns two, and any win earns one" {
  expect [20s, 20040ms, 40s, 40040ms, 5h].map(time => nights[0].stars(time)) == [3, 2, 2, 1, 1]
  for night in nights {
    times = [night.par, night.par + 40ms, night.par * 2, night.par * 2 + 40ms]
    expect times.map(time => night.stars(time)) == [3, 2, 2, 1]
  }
}

test "on the second night, Brute's fall alone takes Pip from the lowest ledge to the roof" {
  var game = Game.new(nights[1].tower)
  for aim in read_route(game, "5^ 3 6^ 2^ 9") { _ = fly(edit game, aim) }
  expect game.flight.flyer == :pip and game.flight.height == flight.storey_height
  while game.tick() is none {}
  expect game.is_won
}
