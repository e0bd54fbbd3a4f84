import ./nights { nights }

test "a leap glides, climbs and stops over its ledge, with a fifth of a second between keys" {
  var game = Game.new(nights[0].tower), pressed = List<(Int, Steer)>()
  leap = Leap { ledge: game.tower.ledges[2], climbs: true }
  for ticks in 0..200 {
    if leap.key(game.flight, ticks) is some(key) {
      pressed.push((ticks, key))
      game.steer(key)
    }

    if game.tick() is not none { break }
  }

  expect pressed == [(5, Steer.right), (10, :up), (15, :up), (20, :up), (40, :down)]
  expect game.sitters[2] == :wisp
}
