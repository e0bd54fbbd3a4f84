import ./flight
import ./game { Game }
import ./pilot { fly, read_route, routes }

test "each night can be won without a miss" {
  night = each(0..nights.size)
  var game = Game.new(nights[night].tower)
  for leap in read_route(game, routes[night]) {
    landing = fly(edit game, leap)
    expect landing == :bumped(leap.ledge) or landing == :perched
  }

  expect game.is_won and game.misses == 0
}

test "on the second night, Brute's fall alone takes Pip from the lowest ledge to the roof" {
  var game = Game.new(nights[1].tower)
  for leap in read_route(game, "5^ 3 6^ 2^ 9") { _ = fly(edit game, leap) }
  expect game.flight.flyer == :pip and game.flight.height == flight.storey_height
  while game.tick() is none {}
  expect game.is_won
}
