import ./nights { nights }

test "a player who copies the keys that are shown flies the same flight, and wins within par" {
  night = nights[each(0..nights.size)]
  var watch = Watch.new(night.tower), copied = Game.new(night.tower)
  while not watch.game.is_won {
    shown = if watch.ticks_flown == ticks_per_key { 0 } else { watch.keys.size }
    watch.tick()
    for key in watch.keys[shown..] { copied.steer(key) }
    _ = copied.tick()
    expect copied == watch.game
  }

  expect copied.misses == 0 and copied.time <= night.par
  expect copied.time == find_route(night.tower)?.time
}

test "each leap ends as it said that it would, from its first tick to its last" {
  var watch = Watch.new(nights[each(0..nights.size)].tower)
  while watch.next_landing() is some(promised) {
    watch.tick()
    if watch.ticks_flown == 0 {
      expect watch.last_landing == promised.0 and watch.game.flight == promised.1
    } else {
      expect watch.next_landing() == promised
    }
  }

  expect watch.game.is_won
}

test "a pause at any moment makes no difference to the flight" (moment: u8) {
  var plain = Watch.new(nights[0].tower)
  var paused = copy plain
  for ticks in 0..300 {
    if ticks == moment {
      paused.set_paused(true)
      for _ in 0..7 { paused.tick() }
      paused.set_paused(false)
    }

    plain.tick()
    paused.tick()
    expect paused.game == plain.game and paused.keys == plain.keys
  }
}
