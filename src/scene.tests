import ./flight { Bearing }
import ./nights { nights }
import ./pilot

fn text_from(bearing: Bearing) -> Text {
  draw_scene(Game.new(nights[0].tower), Camera { bearing, height: 10_000 }, 44, 22).text()
}

test "the ledges on the near side show their numbers, and the tower hides the rest" {
  // From bay 1, the ledges of Moss and Fenn are in view, and so are Moss and Fenn themselves.
  expect text_from(1200).count("4") == 2 and text_from(1200).count("3") == 2
  expect text_from(6000).count("4") == 0 and text_from(6000).count("3") == 0
}

test "a ledge shows whoever is on it now, and not who was there at dusk" {
  var game = Game.new(nights[0].tower)
  while game.tick() is none {}

  // Fenn climbs, so as not to hide the sitter's number.
  game.steer(:up)
  for _ in 0..36 { _ = game.tick() }

  // Wisp has taken Fenn's place. Each of the two is seen once, and so is the number of its ledge.
  text = draw_scene(game, Camera { bearing: 1200, height: 10_000 }, 44, 22).text()
  expect text.count("2") == 2 and text.count("3") == 2
}

test "the flyer is always in view" {
  var game = Game.new(nights[1].tower), camera = Camera.on(game.flight)
  for aim in pilot.read_route(game, pilot.routes[1]) {
    while not game.is_won {
      label = "{game.flight.flyer.weight}"
      lines =
        draw_scene(game, camera, 36, 21).text().lines().map(line => line.pad_end(36).char_list())
      expect lines.any(line => line[8..29].any(char => "{char}" == label))
      for key in pilot.keys_for(game, aim) { game.steer(key) }
      has_landed = game.tick() is not none
      camera.follow(game.flight)
      if has_landed { break }
    }
  }
}
