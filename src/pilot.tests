// An autopilot for tests. It has only the four keys that a player has.
import random { Rng }
import ./flight { Steer, turn }
import ./game { Game, Landing }
import ./nights { nights }

// A leap to a ledge, by its position in the tower's list, with or without using beats to climb.
pub data Leap { ledge: Size, climbs: Bool }

// The keys to press before the next tick.
pub fn keys_for(game: Game, leap: Leap) -> List<Steer> {
  to_go = turn(game.flight.bearing, game.tower.ledges[leap.ledge].bearing())
  var keys = List<Steer>()
  if to_go.sign() != game.flight.glide.speed.sign() {
    keys.push(if to_go > 0 { :right } else if to_go < 0 { :left } else { :down })
  }

  if leap.climbs { keys.grow_by(game.flight.beats, :up) }
  keys
}

pub fn fly(edit game: Game, leap: Leap) -> Landing {
  require not game.is_won

  loop {
    for key in keys_for(game, leap) { game.steer(key) }
    if game.tick() is some(landing) { return landing }
  }
}

// Reads a route such as "2 4^", which goes to Wisp's ledge, and then climbs on the way to Moss's.
pub fn read_route(game: Game, route: Str) -> List<Leap> {
  route.words().map(word => Leap {
    ledge: game.tower.ledges.find_where(ledge => word.starts_with("{ledge.owner.weight}"))
      else panic("nobody on this tower is {word}"),
    climbs: word.ends_with("^"),
  })
}

// A quick way through each night. The last leap of each passes over the roof.
pub const routes: List<Text> = [
  "2 4 3^ 3^",
  "5^ 3 6^ 2^ 9 9^",
  "5^ 3 6 2 6 5 4^ 4^",
  "2 4 3^ 8^ 6^ 4^ 6^ 6^ 8^ 2^",
  "3 7^ 2 5^ 9^ 7 5^ 4^ 2^ 4^ 5^ 9^ 3^",
  "3^ 2 8^ 6^ 7^ 2 8^ 8 6^ 4^ 8 7^ 9^ 5^ 7^ 7^ 7^ 9^ 2^",
]

// A game that isn't won yet: part of a night's route, a few stray leaps, and then a few stray keys.
// Random keys alone would seldom get anyone home, or make a fast launch.
pub fn random_game(edit rng: Rng) -> Game {
  night = rng.below(nights.size)
  var game = Game.new(nights[night].tower)
  route = read_route(game, routes[night])
  for leap in route[..rng.below(route.size)] { _ = fly(edit game, leap) }
  for _ in 0..rng.below(3) {
    if game.is_won { break }
    _ = fly(edit game, Leap { ledge: rng.below(game.sitters.size), climbs: true })
  }

  for _ in 0..rng.below(6) {
    game.steer(Steer.all[rng.below(Steer.all.size)])
    for _ in 0..rng.below(20) { _ = game.tick() }
  }

  if game.is_won { random_game(edit rng) } else { game }
}
