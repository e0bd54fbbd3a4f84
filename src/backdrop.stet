// All that the gargoyles don't touch: the sky, the town, and the tower's wall and spire.
import ./flight { bay_count, bay_width, circumference }
import ./lens { Lens }
import ./palette { Rgb, bright, gold, rgb }
import ./picture { Picture }
import ./tower { Tower }

const sunset = rgb(0xd9704a)
const twilight = rgb(0x571c7a)
const midnight = rgb(0x0c0e2c)
const town = rgb(0x1c1430)
const grass = rgb(0x1b2a24)
const lit_stone = rgb(0x6a5c6c)
const dark_stone = rgb(0x221f30)
const slate = rgb(0x3f5a72)
const lamplight = rgb(0xa8742f)

const brick_width = 400

// The sunset takes this long to fade.
const dusk_seconds = 120.0

// A number from 0 to 99 that looks random, and is always the same for the same place.
fn noise(a: Int, b: Int) -> Int {
  mixed = (u32.wrap(a) *% 0x9e3779b1) ^ (u32.wrap(b) *% 0x85ebca6b)
  Int(((mixed ^ (mixed >> 15)) *% 0x2c1b3c6d) >> 8) % 100
}

pub fn draw_sky(edit picture: Picture, lens: Lens, time: Duration) {
  darkness = min(time.float_seconds() / dusk_seconds, 1.0)

  // Circling the tower turns the whole horizon past, and it comes back to where it began.
  horizon = 160
  for row in 0..picture.rows {
    level = row + lens.scroll
    storeys = F64(level) / F64(lens.rows_per_storey)
    sky = sky_color(storeys + darkness * 2.5)
    for column in 0..picture.columns {
      along = (column - lens.bearing * horizon / circumference).floor_mod(horizon)
      if level < 0 {
        picture.fill(column, row, grass)
      } else if level <= noise(along / 5, 0) / 34 {
        picture.fill(column, row, town)
        if noise(along, level + 1) < 12 { picture.mark(column, row, '▪', lamplight) }
      } else {
        picture.fill(column, row, sky)
        if storeys + darkness > 2.0 and noise(along, level) < 3 {
          picture.mark(
            column,
            row,
            if noise(level, along) < 25 { '+' } else { '·' },
            bright.mix(sky, 0.3),
          )
        }
      }
    }
  }
}

fn sky_color(storeys: F64) -> Rgb {
  if storeys < 2.2 { return sunset.mix(twilight, max(storeys, 0.0) / 2.2) }
  twilight.mix(midnight, min((storeys - 2.2) / 3.5, 1.0))
}

pub fn draw_wall(edit picture: Picture, lens: Lens, tower: Tower) {
  for column in lens.middle - lens.radius..=lens.middle + lens.radius {
    (bearing, angle) = lens.wall_at(column)
    stone = dark_stone.mix(lit_stone, max((angle + 0.6).cos(), 0.0))
    for level in 0..tower.roof_storey() * lens.rows_per_storey {
      row = level - lens.scroll
      if is_window(lens, tower, bearing, level) {
        picture.fill(column, row, lamplight.mix(stone, 0.25))
      } else {
        brick = (bearing + level % 2 * brick_width / 2) % circumference / brick_width
        color = stone.mix(dark_stone, F64(noise(brick, level)) / 280.0)
        picture.fill(column, row, color)
        picture.mark(column, row, '▁', color.mix(dark_stone, 0.5))
      }
    }
  }
}

// Windows are between the bays, where no gargoyle sits in front of them.
fn is_window(lens: Lens, tower: Tower, bearing: Int, level: Int) -> Bool {
  storey = level / lens.rows_per_storey
  (bearing % bay_width - bay_width / 2).abs() < 110
    and 1 <= level % lens.rows_per_storey <= 2
    and (bearing / bay_width + storey + tower.ledges.size) % (bay_count / 2) == 0
}

pub fn draw_spire(edit picture: Picture, lens: Lens, tower: Tower) {
  base = lens.y(tower.roof_height())
  half_width = lens.radius * 2 / 3
  height = lens.rows_per_storey * 3
  for up in 0..height {
    // The sides curve inward.
    reach = half_width * (height - up) * (2 * height - up) / (2 * height * height)
    for across in -reach..=reach {
      shade = F64(across + reach) / F64(2 * reach + 1) * 0.7 + F64(up % 2) * 0.12
      picture.plot(lens.middle + across, base + up, slate.mix(dark_stone, shade))
    }
  }

  for up in height..height + 2 { picture.plot(lens.middle, base + up, gold) }
}
