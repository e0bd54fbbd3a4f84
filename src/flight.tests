import ./gargoyle { max_launch }

fn after_windup(flyer: Gargoyle, speed: LaunchSpeed) -> Flight {
  var flight = Flight.new(flyer, 0, 0, speed)
  for _ in 0..windup_ticks { flight.tick() }
  flight
}

fn peak(take flight: Flight) -> Int {
  var top = flight.height
  while flight.climb > 0 {
    flight.tick()
    top = max(top, flight.height)
  }

  top
}

test turn {
  0, 1200    => 1200
  1200, 0    => -1200
  8400, 0    => 1200
  0, 8400    => -1200
  1200, 6000 => -4800
}

test "a flyer waits out the windup, and then comes back down as fast as it left" {
  var flight = after_windup(:moss, 400)
  expect flight.height == 0 and flight.climb == 400 and peak(flight) == 4000
  for _ in 0..40 { flight.tick() }
  expect flight.height == 0 and flight.climb == -400 and flight.bearing == 0
}

test "at any launch speed, a flyer that's left alone goes just as high as `rise` says" {
  for speed in min_launch..=max_launch {
    flight = after_windup(:moss, speed)
    expect peak(flight) == flight.rise()
  }
}

test "each gargoyle's wingbeat adds the height that NOTES.md gives, from any launch" {
  lifts = [3600, 3300, 3000, 2800, 2600, 2400, 1400, 1200, 1000]
  expect Gargoyle.all.map(gargoyle => gargoyle.lift) == lifts
  for index, flyer in Gargoyle.all {
    for speed in min_launch..=max_launch by 50 {
      var flight = after_windup(flyer, speed)
      for _ in 0..4 {
        before = peak(flight)
        flight.steer(:up)

        // Whole speeds lose a little, and the ticks may miss the very top by 2.
        expect -rounding_loss <= peak(flight) - before - lifts[index] <= 2
      }
    }
  }
}

test "an upward beat adds its lift, early or late in the climb" {
  var flight = after_windup(:moss, 400)
  for _ in 0..each(0, 10, 20) { flight.tick() }
  flight.steer(:up)
  expect 6750 <= peak(flight) <= 6800
}

test "an upward beat stops a fall" {
  var flight = after_windup(:pip, 400)
  for _ in 0..35 { flight.tick() }
  flight.steer(:up)
  expect flight.climb == 379
}

test "a fifth beat does nothing" {
  var flight = after_windup(:pip, 400)
  for _ in 0..4 { flight.steer(:up) }
  spent = flight
  flight.steer(each(Steer.up, :left, :right))
  expect flight == spent and flight.beats == 0
}

test "a glide costs one beat however long the key is held, and goes round the tower" {
  var flight = after_windup(:pip, 1400)
  for _ in 0..15 {
    flight.steer(:left)
    flight.tick()
  }

  expect flight.beats == 3 and flight.bearing == 7 * bay_width
}

test "down stops a glide, and then the climb, for free" {
  var flight = after_windup(:pip, 800)
  flight.steer(:right)
  flight.steer(:down)
  expect flight.glide == :still and flight.climb == 800
  flight.steer(:down)
  expect flight.climb == 0 and flight.beats == 3
}

test "down during the windup keeps the launch" {
  var flight = Flight.new(:pip, 0, 0, 800)
  flight.steer(:down)
  expect flight.climb == 800
}

test "only the light ones can climb a storey with a beat to spare for steering" {
  flyer = each(Gargoyle.all)
  var flight = after_windup(flyer, min_launch)
  for steer in [Steer.right, :up, :up, :up] { flight.steer(steer) }
  expect (peak(flight) > storey_height) == (flyer.weight <= 6)
}
