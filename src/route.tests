import ./flight { Steer }
import ./nights { nights }
import ./tower { Ledge }

// The key for each tick of a flight from dusk to the roof.
pub type Script = List<Steer?>

// The keys of the watched flight, for tests to press as a player.
pub fn watched_script(tower: Tower) -> Script {
  var game = Game.new(tower), script = List<Steer?>()
  for leap in find_route(tower)?.leaps else [] {
    for ticks in 0..1000 {
      script.push(leap.key(game.flight, ticks))
      if script[script.size - 1] is some(key) { game.steer(key) }
      if game.tick() is not none { break }
    }
  }

  script
}

test "each of the six nights has a route that wins within par, with no miss" {
  night = nights[each(0..nights.size)]
  route = find_route(night.tower) else panic("{night.title} has no route")
  var game = Game.new(night.tower)
  for leap in route.leaps { _ = leap.fly(edit game) }
  expect game.is_won and game.misses == 0
  expect game.time == route.time and route.time <= night.par
}

test "there's no route if Brute lives high up, and only Pip and Wisp are there to lift it" {
  tower = Tower {
    ledges: [Ledge { bay: 0, storey: 1, owner: :wisp }, Ledge { bay: 1, storey: 5, owner: :brute }],
    sitters_at_dusk: [:brute, :pip],
    first_flyer: :wisp,
  }

  expect find_route(tower) is none
}
