// The point that the scene is looking at. It trails the flyer, so that a landing or a miss turns
// the tower smoothly.
import ./flight { Bearing, Flight, circumference, turn }

pub data Camera { bearing: Bearing, height: Int }

pub fn Camera.on(flight: Flight) -> Camera {
  Camera { bearing: flight.bearing, height: flight.height }
}

pub fn Camera.follow(edit self, flight: Flight) {
  @bearing = (@bearing + turn(@bearing, flight.bearing) / 2).floor_mod(circumference)
  @height += (flight.height - @height) / 3
}

// Turns slowly round the tower, to show it off.
pub fn Camera.circle(edit self, height: Int) {
  @bearing = (@bearing + 20) % circumference
  @height += (height - @height) / 3
}

test "the camera catches up the short way round" {
  var camera = Camera { bearing: 8400, height: 0 }
  camera.follow(Flight.new(:pip, 0, 9000, 400))
  expect camera == Camera { bearing: 9000, height: 3000 }
}
