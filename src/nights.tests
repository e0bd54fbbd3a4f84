import random
import ./flight { Steer }
import ./game { Game }
import ./patient_player { play_to_the_end }
import ./pilot { Aim, fly, read_route, routes }
import ./wild { WildNumber, wild_night }

test "each night can be won without a miss, with a quarter of its par to spare" {
  night = each(0..nights.size)
  var game = Game.new(nights[night].tower)
  for aim in read_route(game, routes[night]) {
    landing = fly(edit game, aim)
    expect landing == :bumped(aim.ledge) or landing == :perched
  }

  expect game.is_won and game.misses == 0
  expect game.time * 4 <= nights[night].par * 3
}

test "the pars, and the flight times that they were set from, stay as they are" {
  var times_ms = List<Int>()
  for number, night in nights {
    var game = Game.new(night.tower)
    for aim in read_route(game, routes[number]) { _ = fly(edit game, aim) }
    times_ms.push(game.time.ms())
  }

  expect times_ms == [10160, 18560, 20800, 30440, 37040, 53280]
  expect nights.map(night => night.par) == [20s, 30s, 35s, 45s, 55s, 75s]
}

test "each night's first takeoff is from the ledge at the chart's left edge" {
  takeoff = Game.new(nights[each(0..nights.size)].tower).flight
  expect takeoff.bearing == 0 and takeoff.height == flight.storey_height
}

test "par earns three stars, twice par earns two, and any win earns one" {
  expect [20s, 20040ms, 40s, 40040ms, 5h].map(time => nights[0].stars(time)) == [3, 2, 2, 1, 1]
  for night in nights {
    times = [night.par, night.par + 40ms, night.par * 2, night.par * 2 + 40ms]
    expect times.map(time => night.stars(time)) == [3, 2, 2, 1]
  }
}

test "on the second night, Brute's fall alone takes Pip from the lowest ledge to the roof" {
  var game = Game.new(nights[1].tower)
  for aim in read_route(game, "5^ 3 6^ 2^ 9") { _ = fly(edit game, aim) }
  expect game.flight.flyer == :pip and game.flight.height == flight.storey_height
  while game.tick() is none {}
  expect game.is_won
}

test "a night can still be won after any keys" (keys: List<(Steer, u8)>, wild: WildNumber) {
  for night in nights + [wild_night(wild)] {
    var game = Game.new(night.tower)
    for (key, wait) in keys {
      game.steer(key)
      for _ in 0..wait { _ = game.tick() }
    }

    play_to_the_end(edit game)
    expect game.is_won
  }
}

// Random keys mostly miss, and leave the upper ledges alone. These leaps shuffle the whole tower.
test "a night can still be won after a long muddle" (seed: u64, wild: WildNumber) {
  var rng = random.new(seed)
  for night in nights + [wild_night(wild)] {
    var game = Game.new(night.tower)
    for _ in 0..100 {
      if game.is_won { break }
      _ = fly(edit game, Aim { ledge: rng.below(game.sitters.size), climbs: true })
    }

    play_to_the_end(edit game)
    expect game.is_won
  }
}
