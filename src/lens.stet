// Where things in the world appear in a picture of some size.
import math { tau }
import ./camera { Camera }
import ./flight { Bearing, circumference, storey_height, turn }
import ./tower { Tower }

// The ground takes this many rows when the camera is at its lowest.
const ground_rows = 1

pub data Lens {
  bearing: Bearing,
  middle: Int,  // The column of the tower's axis.
  radius: Int,  // The wall's, in columns.
  rows_per_storey: Int,
  scroll: Int,  // The picture's bottom row is this many rows above the ground.
}

pub fn Lens.new(camera: Camera, tower: Tower, columns: Size, rows: Size) -> Lens {
  rows_per_storey = (rows / (tower.roof_storey() + 2)).clamp(5, 8)
  Lens {
    bearing: camera.bearing,
    middle: columns / 2,
    radius: min(columns / 2 - 8, rows_per_storey * 4),
    rows_per_storey,
    scroll: max(camera.height * rows_per_storey / storey_height - rows * 3 / 5, -ground_rows),
  }
}

// Gargoyles perch and fly this far from the axis.
pub fn Lens.orbit(self) -> Int { @radius + 4 }

// In radians, to the right of the side that faces the camera.
pub fn Lens.angle(self, bearing: Int) -> F64 {
  F64(turn(@bearing, bearing.floor_mod(circumference))) * tau / F64(circumference)
}

pub fn Lens.is_in_front(self, bearing: Int) -> Bool { @angle(bearing).cos() >= 0.0 }

pub fn Lens.x(self, bearing: Int, radius: Int) -> Int {
  @middle + whole(@angle(bearing).sin() * F64(radius))
}

// The bearing of the wall that's seen in a column, and its angle. The column has to show the wall.
pub fn Lens.wall_at(self, column: Int) -> (Bearing, F64) {
  angle = (F64(column - @middle) / (F64(@radius) + 0.5)).asin()
  ((@bearing + whole(angle * F64(circumference) / tau)).floor_mod(circumference), angle)
}

pub fn Lens.y(self, height: Int) -> Int {
  height * @rows_per_storey * 2 / storey_height - @scroll * 2
}

// The row of which `storey` is the top edge.
pub fn Lens.row_under(self, storey: Int) -> Int { storey * @rows_per_storey - 1 - @scroll }

fn whole(number: F64) -> Int {
  number.round().to_int() else panic("a position isn't finite")
}
