import ./nights { nights }
import ./tower { Ledge }

test "each of the six nights has a route that wins within par, with no miss" {
  night = nights[each(0..nights.size)]
  route = find_route(night.tower) else panic("{night.title} has no route")
  var game = Game.new(night.tower)
  for leap in route.leaps { _ = leap.fly(edit game) }
  expect game.is_won and game.misses == 0
  expect game.time == route.time and route.time <= night.par
}

test "there's no route if Brute lives high up, and only Pip and Wisp are there to lift it" {
  tower = Tower {
    ledges: [Ledge { bay: 0, storey: 1, owner: :wisp }, Ledge { bay: 1, storey: 5, owner: :brute }],
    sitters_at_dusk: [:brute, :pip],
    first_flyer: :wisp,
  }

  expect find_route(tower) is none
}
