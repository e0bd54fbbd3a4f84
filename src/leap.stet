// One leap as the game flies it for the player to watch: with the four arrows, pressed slowly
// enough to be copied.
import ./flight { Flight, Steer, turn }
import ./game { Game, Landing }
import ./tower { Ledge }

// At most one key is pressed in so many ticks. The windup and the glide across a bay are
// both multiples of this, so a glide can stop exactly over a ledge.
pub const ticks_per_key = 5

// A leap toward a ledge, with or without spending the spare wingbeats on climbing.
pub data Leap { ledge: Ledge, climbs: Bool }

// The key to press, so many ticks after the takeoff.
pub fn Leap.key(self, flight: Flight, ticks: Size) -> Steer? {
  if ticks == 0 or ticks % ticks_per_key != 0 { return none }
  to_go = turn(flight.bearing, @ledge.bearing())
  if to_go.sign() != flight.glide.speed.sign() {
    return if to_go > 0 { :right } else if to_go < 0 { :left } else { :down }
  }

  if @climbs and flight.beats > 0 { :up } else { none }
}

// Flies the rest of a leap that began so many ticks ago.
pub fn Leap.fly(self, edit game: Game, ticks_flown: Size = 0) -> Landing {
  require not game.is_won

  var ticks = ticks_flown
  loop {
    if @key(game.flight, ticks) is some(key) { game.steer(key) }
    if game.tick() is some(landing) { return landing }
    ticks += 1
  }
}
