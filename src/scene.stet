// The tower in the round, turning to keep the flyer in view.
import extra/tui { Frame }
import ./backdrop { draw_sky, draw_spire, draw_wall }
import ./camera { Camera }
import ./flight { Flight, tick_time, turn, windup_ticks }
import ./game { Game }
import ./gargoyle { Gargoyle }
import ./lens { Lens }
import ./palette { bright, color_of, rgb }
import ./picture { Picture }
import ./sprites { Pose, draw_gargoyle }
import ./tower { Ledge, ledge_half_width, roof_owner }

const shadow = rgb(0x1a1024)
const parapet = rgb(0x7d7488)

pub fn draw_scene(game: Game, camera: Camera, columns: Size, rows: Size) -> Frame {
  var picture = Picture.new(columns, rows)
  lens = Lens.new(camera, game.tower, columns, rows)
  draw_sky(edit picture, lens, game.time)
  draw_ledges(edit picture, lens, game, in_front: false)
  is_flyer_in_front = lens.is_in_front(game.flight.bearing)
  if not is_flyer_in_front { draw_flyer(edit picture, lens, game) }
  draw_wall(edit picture, lens, game.tower)
  draw_spire(edit picture, lens, game.tower)
  draw_parapet(edit picture, lens, game)
  draw_ledges(edit picture, lens, game, in_front: true)
  if is_flyer_in_front { draw_flyer(edit picture, lens, game) }
  picture.frame()
}

fn digit(gargoyle: Gargoyle) -> Char { Char(u8('0' + gargoyle.weight)) }

// The parapet takes on Pip's color when the roof opens.
fn draw_parapet(edit picture: Picture, lens: Lens, game: Game) {
  is_open = game.is_roof_open()
  color = if is_open { color_of(roof_owner).mix(shadow, 0.3) } else { parapet }
  top = lens.y(game.tower.roof_height()) - 1
  for x in lens.middle - lens.radius - 2..=lens.middle + lens.radius + 2 {
    picture.plot(x, top, color)
    picture.plot(x, top - 1, color.mix(shadow, 0.35))
    if (x - lens.middle).abs() <= lens.radius and lens.wall_at(x).0 / 200 % 2 == 0 {
      picture.plot(x, top - 2, color.mix(shadow, 0.55))
    }
  }
}

// Draws the ledges on the near side of the tower, or the far side, with their sitters.
fn draw_ledges(edit picture: Picture, lens: Lens, game: Game, in_front: Bool) {
  ledges = game.tower.ledges
  farthest_first = List
    .filled_by(ledges.size, index => index)
    .sorted_by(index => lens.angle(ledges[index].bearing()).cos())
  for index in farthest_first {
    ledge = ledges[index]
    if lens.is_in_front(ledge.bearing()) != in_front { continue }
    draw_ledge(edit picture, lens, ledge)
    sitter = game.sitters[index]
    label = if game.is_home(index) { '♥' } else { digit(sitter) }
    x = lens.x(ledge.bearing(), lens.orbit()) - flinch(lens, ledge, game.flight)
    draw_gargoyle(edit picture, sitter, :perched, x, lens.y(ledge.height()), label)
  }
}

// A sitter leans this far aside when the flyer is close, so that neither hides the other.
fn flinch(lens: Lens, ledge: Ledge, flight: Flight) -> Int {
  across = turn(ledge.bearing(), flight.bearing).abs() / 80
  up = (lens.y(flight.height) - lens.y(ledge.height())).abs()
  max(5 - across - up / 2, 0)
}

// A slab with its owner's number, on a bracket that tapers back to the wall.
fn draw_ledge(edit picture: Picture, lens: Lens, ledge: Ledge) {
  color = color_of(ledge.owner)
  top = lens.y(ledge.height()) - 1
  for depth in 0..4 {
    taper = max(depth - 1, 0)
    half_width = ledge_half_width - taper * 170
    outer = lens.orbit() + 2 - taper * 2
    corners = [
      lens.x(ledge.bearing() - half_width, lens.radius),
      lens.x(ledge.bearing() + half_width, lens.radius),
      lens.x(ledge.bearing() - half_width, lens.orbit()),
      lens.x(ledge.bearing() + half_width, lens.orbit()),
      lens.x(ledge.bearing(), outer),
    ].sorted()
    for x in corners[0]..=corners[4] {
      picture.plot(x, top - depth, color.mix(shadow, 0.3 + 0.13 * F64(depth)))
    }
  }

  (column, row) = (lens.x(ledge.bearing(), lens.orbit()), lens.row_under(ledge.storey))
  for across in -1..=1 { picture.fill(column + across, row, color) }
  picture.mark(column, row, digit(ledge.owner), shadow, bold: true)
}

fn draw_flyer(edit picture: Picture, lens: Lens, game: Game) {
  flight = game.flight
  if game.is_won {
    x = lens.x(flight.bearing, lens.radius)
    return draw_gargoyle(
      edit picture,
      flight.flyer,
      :perched,
      x,
      lens.y(game.tower.roof_height()),
      '♥',
    )
  }

  (x, y) = (lens.x(flight.bearing, lens.orbit()), lens.y(flight.height))
  draw_gargoyle(edit picture, flight.flyer, pose(game), x, y, digit(flight.flyer))

  // Chips of stone fly out from a takeoff.
  if 0 < flight.windup < windup_ticks {
    spread = 4 + (windup_ticks - flight.windup) / 2
    for side in [-1, 1] {
      for rise in 0..3 {
        picture.plot(x + side * (spread + 2 - rise), y + rise * spread / 3, bright)
      }
    }
  }
}

// Wings flap on the way up, and are held high on the way down.
fn pose(game: Game) -> Pose {
  is_downstroke = game.time.ms() / (tick_time * 4).ms() % 2 == 1
  if game.flight.climb > 0 and is_downstroke { :wings_down } else { :wings_up }
}
