// An autopilot for tests. It has only the four keys that a player has, but presses as many as it
// likes between two ticks.
//
// The game has a slower flier of its own, leap.stet's Leap, for the player to watch. The two share
// no code, so that a slip in one can't hide in the other.
import random { Rng }
import ./flight { Steer, turn }
import ./game { Game, Landing }
import ./nights { nights }

// The ledge to make for, by its position in the tower's list, and whether to climb on the way.
pub data Aim { ledge: Size, climbs: Bool }

// The keys to press before the next tick.
pub fn keys_for(game: Game, aim: Aim) -> List<Steer> {
  to_go = turn(game.flight.bearing, game.tower.ledges[aim.ledge].bearing())
  var keys = List<Steer>()
  if to_go.sign() != game.flight.glide.speed.sign() {
    keys.push(if to_go > 0 { :right } else if to_go < 0 { :left } else { :down })
  }

  if aim.climbs { keys.grow_by(game.flight.beats, :up) }
  keys
}

pub fn fly(edit game: Game, aim: Aim) -> Landing {
  require not game.is_won

  loop {
    for key in keys_for(game, aim) { game.steer(key) }
    if game.tick() is some(landing) { return landing }
  }
}

// Reads a route such as "2 4^", which goes to Wisp's ledge, and then climbs on the way to Moss's.
pub fn read_route(game: Game, route: Str) -> List<Aim> {
  route.words().map(word => Aim {
    ledge: game.tower.ledges.find_where(ledge => word.starts_with("{ledge.owner.weight}"))
      else panic("nobody on this tower is {word}"),
    climbs: word.ends_with("^"),
  })
}

// A quick way through each night. The last leap of each passes over the roof.
pub const routes: List<Text> = [
  "2 4 3^ 3^",
  "5^ 3 6^ 2^ 9 9^",
  "5^ 3 6 2 6 5 4^ 4^",
  "2 4 3^ 8^ 6^ 4^ 6^ 6^ 8^ 2^",
  "3 7^ 2 5^ 9^ 7 5^ 4^ 2^ 4^ 5^ 9^ 3^",
  "3^ 2 8^ 6^ 7^ 2 8^ 8 6^ 4^ 8 7^ 9^ 5^ 7^ 7^ 7^ 9^ 2^",
]

// This wins The Porch too, but later.
pub const slow_route = "2^ 4^ 3^ 3^"

// A game that isn't won yet: part of a night's route, a few stray leaps, and then a few stray keys.
// Random keys alone would seldom get anyone home, or make a fast launch.
pub fn random_game(edit rng: Rng) -> Game {
  night = rng.below(nights.size)
  var game = Game.new(nights[night].tower)
  route = read_route(game, routes[night])
  for aim in route[..rng.below(route.size)] { _ = fly(edit game, aim) }
  for _ in 0..rng.below(3) {
    if game.is_won { break }
    _ = fly(edit game, Aim { ledge: rng.below(game.sitters.size), climbs: true })
  }

  for _ in 0..rng.below(6) {
    game.steer(Steer.all[rng.below(Steer.all.size)])
    for _ in 0..rng.below(20) { _ = game.tick() }
  }

  if game.is_won { random_game(edit rng) } else { game }
}
