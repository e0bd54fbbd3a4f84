// Claims about any position in a game, and about a whole leap. The game never calls these
// functions.
part of game

pub type Move = press(Steer) | wait

// `boosts` counts the keys that sped the flyer upward or began a glide, whatever they cost.
pub data LeapRecord { boosts: Int, top: Int }

// Plays any keys at any times, until the flyer lands.
pub fn record_leap(start: Game, moves: [Move]) -> LeapRecord {
  spec takeoff = start.flight
  claim result.boosts <= 4
  claim result.top <= takeoff.ceiling()
  claim if takeoff.flyer.weight >= 7 and takeoff.climb <= min_launch {
    result.top < takeoff.height + flight.storey_height
  }

  var game = start, boosts = 0, top = start.flight.height
  for move in moves {
    invariant boosts + game.flight.beats <= 4
    invariant top <= takeoff.ceiling() and game.flight.ceiling() <= takeoff.ceiling()

    before = game.flight
    match move {
      :press(steer) => game.steer(steer)
      :wait => if game.tick() is not none { break }
    }

    after = game.flight
    begins_glide = after.glide != before.glide and after.glide != :still
    if after.climb > before.climb or begins_glide { boosts += 1 }
    top = max(top, after.height)
  }

  LeapRecord { boosts, top }
}

// Two games differ only in how the flyer came to be landing on this ledge.
pub proof fn a_higher_fall_never_launches_slower(low: Game, high: Game, index: Size) {
  require not low.is_won and not high.is_won and index < low.sitters.size
  require low.tower == high.tower and low.sitters == high.sitters
  require low.flight.flyer == high.flight.flyer
  require comes_down_on(low.tower.ledges[index], low.flight, low.flight.after_tick())
  require comes_down_on(high.tower.ledges[index], high.flight, high.flight.after_tick())
  require low.flight.squared_speed_at(0) <= high.flight.squared_speed_at(0)
  claim low.after_tick().flight.climb <= high.after_tick().flight.climb

  spec height = low.tower.ledges[index].height()
  spec (slow, fast) = (low.flight.speed_at(height), high.flight.speed_at(height))
  spec (lander, sitter) = (low.flight.flyer.weight, low.sitters[index].weight)

  // Each launch is the formula's, which never falls as the arrival speed grows.
  prove low.after_tick().flight.climb == launch_speed(slow, lander, sitter)
  prove high.after_tick().flight.climb == launch_speed(fast, lander, sitter)
  gargoyle.arriving_faster_never_launches_slower(slow, fast, lander, sitter)
}

// This is Game's own claim again, without the helpers that it counts with.
pub proof fn nobody_is_lost_or_doubled(game: Game) {
  spec (sitters, flyer) = (game.sitters, game.flight.flyer)
  claim not sitters.has(flyer)
  claim every i in 0..sitters.size {
    every j in 0..i { sitters[i] != sitters[j] }
  }

  claim every ledge in game.tower.ledges { flyer == ledge.owner or sitters.has(ledge.owner) }
  claim flyer == :pip or sitters.has(:pip)
}
