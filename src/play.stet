// A game as the screen shows it, whether the player is flying it or watching it.
import ./camera { Camera }
import ./game { Game, Landing }
import ./tower { Tower }

// The landing that began the flight. The panel has other words for one that was watched.
pub data News { landing: Landing, is_watched: Bool }

pub data Play { game: Game, camera: Camera, news: News? = none }

pub fn Play.new(tower: Tower) -> Play {
  game = Game.new(tower)
  Play { camera: Camera.on(game.flight), game }
}

// Moves the game on by one tick, and says how the flight ended if it did.
pub fn Play.tick(edit self, is_watched: Bool) -> Landing? {
  landing = try @game.tick()
  @news = News { landing, is_watched }
  landing
}

pub fn Play.follow_flyer(edit self) { @camera.follow(@game.flight) }

pub fn Play.circle_roof(edit self) { @camera.circle(@game.tower.roof_height()) }

pub fn Play.circle_tower(edit self) { @camera.circle(@game.tower.roof_height() * 3 / 4) }
