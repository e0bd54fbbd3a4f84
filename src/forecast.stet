// How the flight will end. It plays a copy of the game, so it can't disagree with the rules.
import ./flight { Flight }
import ./game { Game, Landing, top_fall_speed }

// `path` has the flight at each tick before the landing, and `next` is the one that follows it.
pub data Forecast { path: List<Flight>, landing: Landing, next: Flight }

// This is with no key pressed. There's none once the night is won.
pub fn forecast(game: Game) -> Forecast? {
  // Every flight comes down, so drawing the screen never hangs here.
  claim terminates
  claim (result is none) == game.is_won

  if game.is_won { return none }
  var future = game, path = List<Flight>()
  loop {
    decreases (future.flight.windup, future.flight.climb + top_fall_speed)

    if future.tick() is some(landing) { return Forecast { path, landing, next: future.flight } }
    path.push(future.flight)
  }
}

// How the flight will end after one ↓, if that stops a glide over a ledge that it wouldn't have
// landed on.
pub fn forecast_drop(game: Game) -> Forecast? {
  claim terminates
  claim if result is some(dropped) {
    game.flight.glide != :still and dropped.landing is :bumped(_)
  }

  if game.flight.glide == :still { return none }
  var dropping = game
  dropping.steer(:down)
  dropped = try forecast(dropping)
  gliding = try forecast(game)
  if dropped.landing is :bumped(_) and dropped.landing != gliding.landing { dropped } else { none }
}
