// Claims about a whole leap. The game never calls these functions.
part of flight

// Presses ↑ until the wingbeats are gone, waiting so many ticks before each unless the flyer would
// begin to fall, and coasts to the top. Whatever the waits, it gets as high as `reach` promised.
pub fn highest_point(start: Flight, waits: [Size; beats_per_flight]) -> Int {
  require start.height < 1000 * storey_height
  claim terminates
  claim result >= start.reach()

  var flight = start
  for beat in 0..beats_per_flight {
    invariant flight.ceiling() <= start.ceiling() and flight.reach() >= start.reach()
    invariant flight.beats <= beats_per_flight - beat

    for _ in 0..waits[beat] {
      if flight.windup > 0 or flight.rise() > 0 { flight.tick() }
    }

    flight.steer(:up)
  }

  while flight.rise() > 0 {
    invariant flight.ceiling() <= start.ceiling() and flight.reach() >= start.reach()
    invariant flight.beats == 0
    decreases (flight.windup, flight.climb)

    flight.tick()
  }

  flight.height
}
