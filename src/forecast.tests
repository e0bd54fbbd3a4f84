import ./flight { Steer }
import ./nights { nights }

test "the forecast comes true" (keys: List<(Steer, u8)>) {
  var game = Game.new(nights[5].tower)
  for (key, wait) in keys {
    game.steer(key)
    for _ in 0..wait % 32 { _ = game.tick() }
  }

  predicted = forecast(game) else return
  for step in predicted.path { expect game.tick() is none and game.flight == step }
  expect game.tick() == predicted.landing and game.flight == predicted.next
}
