// The game flying a night for the player to watch. It has a game of its own, so it can't disturb
// the player's.
import ./camera { Camera }
import ./flight { Flight, Steer }
import ./game { Game, Landing }
import ./leap { Leap, ticks_per_key }
import ./route { find_route }
import ./tower { Tower }

pub type Watch {
  pub readonly game: Game,
  pub readonly camera: Camera,
  pub readonly is_paused: Bool = false,
  pub readonly last_landing: Landing? = none,
  pub readonly keys: List<Steer> = [],  // The keys that this leap has pressed so far.
  leaps: List<Leap>,                    // The one that's under way, and those after it.
  ticks_flown: Size = 0,
}

pub spec fn Watch.after_tick(self) -> Watch {
  var later = self
  later.tick()
  later
}

pub fn Watch.new(tower: Tower) -> Watch {
  claim result.game == Game.new(tower) and not result.is_paused

  route = find_route(tower) else panic("every night has a route")
  game = Game.new(tower)
  Watch { camera: Camera.on(game.flight), game, leaps: route.leaps }
}

pub fn Watch.set_paused(edit self, is_paused: Bool) {
  claim self == Watch { ..old self, is_paused }

  @is_paused = is_paused
}

pub fn Watch.tick(edit self) {
  claim @is_paused == old @is_paused

  // It has only a player's keys, and any that it presses is the last one shown.
  claim if @is_paused or (old @game).is_won {
    @game == old @game
  } else {
    @game == (old @game).after_tick()
      or (@keys.last() is some(key) and @game == (old @game).after_key(key).after_tick())
  }

  if @game.is_won { return @camera.circle(@game.tower.roof_height()) }
  if not @is_paused { @fly() }
  @camera.follow(@game.flight)
}

fn Watch.fly(edit self) {
  // A leap's last key may come just before it lands, so its keys stay until the next could begin.
  if @ticks_flown == ticks_per_key { @keys.clear() }
  if @leaps[0].key(@game.flight, @ticks_flown) is some(key) {
    @game.steer(key)
    @keys.push(key)
  }

  @ticks_flown += 1
  if @game.tick() is some(landing) {
    @last_landing = landing
    @ticks_flown = 0
    _ = @leaps.remove(0)
  }
}

// How the leap that's under way will end, and the flight that follows it.
pub fn Watch.next_landing(self) -> (Landing, Flight)? {
  if @game.is_won { return none }
  var future = @game
  landing = @leaps[0].fly(edit future, @ticks_flown)
  (landing, future.flight)
}
