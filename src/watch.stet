// The game flying a night for the player to watch. It has a game of its own, so it can't disturb
// the player's.
import ./flight { Flight, Steer }
import ./game { Game, Landing }
import ./leap { Leap, ticks_per_key }
import ./play { Play }
import ./route { find_route }
import ./tower { Tower }

pub type Watch {
  pub readonly play: Play,
  pub readonly is_paused: Bool = false,
  pub readonly keys: List<Steer> = [],  // The keys that this leap has pressed so far.
  leaps: List<Leap>,                    // The one that's under way, and those after it.
  ticks_flown: Size = 0,
}
  claim if @play.news is some(news) { news.is_watched }

pub spec fn Watch.after_tick(self) -> Watch {
  var later = self
  later.tick()
  later
}

pub fn Watch.new(tower: Tower) -> Watch {
  claim result.play.game == Game.new(tower) and not result.is_paused

  route = find_route(tower) else panic("every night has a route")
  Watch { play: Play.new(tower), leaps: route.leaps }
}

pub fn Watch.set_paused(edit self, is_paused: Bool) {
  claim self == Watch { ..old self, is_paused }

  @is_paused = is_paused
}

pub fn Watch.tick(edit self) {
  spec before = old @play.game
  claim @is_paused == old @is_paused

  // It has only a player's keys, and any that it presses is the last one shown.
  claim if @is_paused or before.is_won {
    @play.game == before
  } else {
    @play.game == before.after_tick()
      or (@keys.last() is some(key) and @play.game == before.after_key(key).after_tick())
  }

  if @play.game.is_won { return @play.circle_roof() }
  if not @is_paused { @fly() }
  @play.follow_flyer()
}

fn Watch.fly(edit self) {
  // A leap's last key may come just before it lands, so its keys stay until the next could begin.
  if @ticks_flown == ticks_per_key { @keys.clear() }
  if @leaps[0].key(@play.game.flight, @ticks_flown) is some(key) {
    @play.game.steer(key)
    @keys.push(key)
  }

  @ticks_flown += 1
  if @play.tick(is_watched: true) is not none {
    @ticks_flown = 0
    _ = @leaps.remove(0)
  }
}

// How the leap that's under way will end, and the flight that follows it.
pub fn Watch.next_landing(self) -> (Landing, Flight)? {
  if @play.game.is_won { return none }
  var future = @play.game
  landing = @leaps[0].fly(edit future, @ticks_flown)
  (landing, future.flight)
}
