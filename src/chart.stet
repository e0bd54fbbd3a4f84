// The tower unrolled flat, so that every ledge can be seen at once. A gargoyle is shown by its
// number, and a ledge by its owner's.
import extra/tui { Frame }
import ./flight { Bearing, bay_count, bay_width, circumference, storey_height }
import ./forecast { Forecast, forecast }
import ./game { Game }
import ./palette { alarm, badge, blank_panel, color_of, faint, ink, plain }
import ./tower { roof_owner }

const margin = 2
const columns_per_bay = 4
const wall_columns = bay_count * columns_per_bay
pub const chart_columns = margin + wall_columns

// The tallest tower needs 14 rows.
pub fn draw_chart(game: Game, rows: Int) -> Frame {
  var frame = blank_panel(chart_columns, rows)
  scale = Scale { rows, rows_per_storey: min((rows - 2) / game.tower.roof_storey(), 4) }
  draw_storeys(edit frame, game, scale)
  if forecast(game) is some(ahead) { draw_path(edit frame, game, ahead, scale) }
  draw_roof(edit frame, game, scale)
  for ledge in 0..game.sitters.size { draw_ledge(edit frame, game, ledge, scale) }
  draw_flyer(edit frame, game, scale)
  frame
}

data Scale { rows: Int, rows_per_storey: Int }

fn Scale.row(self, height: Int) -> Int { @rows - 1 - height * @rows_per_storey / storey_height }

fn column_of(bearing: Bearing) -> Int {
  step = bay_width / columns_per_bay
  margin + (bearing + bay_width / 2 + step / 2) % circumference / step
}

// The margin has an arrow at each storey that the flyer is sure to get to if it climbs.
fn draw_storeys(edit frame: Frame, game: Game, scale: Scale) {
  frame.put(margin, scale.row(0), "▀".repeat(wall_columns), ink(faint))
  for storey in 1..=game.tower.roof_storey() {
    row = scale.row(storey * storey_height)
    frame.put(margin, row, "┄┄┄┄".repeat(bay_count), ink(faint))
    if not game.is_won and game.flight.reach() >= storey * storey_height {
      frame.put(0, row, "▸", ink(color_of(game.flight.flyer)))
    }
  }
}

fn draw_path(edit frame: Frame, game: Game, ahead: Forecast, scale: Scale) {
  for step in ahead.path {
    (column, row) = (column_of(step.bearing), scale.row(step.height) - 1)
    frame.put(column, row, "∙", ink(color_of(game.flight.flyer)))
  }

  if ahead.landing == :missed {
    last = ahead.path.last() else game.flight
    frame.put(column_of(last.bearing), scale.row(0), "✗", ink(alarm, bold: true))
  }
}

fn draw_roof(edit frame: Frame, game: Game, scale: Scale) {
  (line, words, style) = if game.is_roof_open() {
    ("━━", " roof: 1 ", ink(color_of(roof_owner), bold: true))
  } else {
    ("- ", " roof shut ", ink(faint))
  }

  row = scale.row(game.tower.roof_height())
  frame.put(margin, row, line.repeat(wall_columns / 2), style)

  // The words move aside for the flyer and its arrow, or they'd read as "roof: 11".
  (flyer_column, flyer_row) = flyer_cell(game, scale)
  usual = margin + 11
  is_in_the_way = flyer_row == row and usual - 1 <= flyer_column <= usual + words.size
  aside = if flyer_column < margin + wall_columns / 2 { chart_columns - words.size } else { margin }
  frame.put(if is_in_the_way { aside } else { usual }, row, words, style)
}

fn draw_ledge(edit frame: Frame, game: Game, index: Size, scale: Scale) {
  ledge = game.tower.ledges[index]
  sitter = game.sitters[index]
  (column, row) = (column_of(ledge.bearing()), scale.row(ledge.height()))
  frame.put(column - 1, row, "━{ledge.owner.weight}━", ink(color_of(ledge.owner)))
  if game.is_home(index) {
    frame.put(column, row - 1, "♥", ink(color_of(sitter)))
  } else {
    frame.put(column - 1, row - 1, "(", ink(plain))
    frame.put(column, row - 1, "{sitter.weight}", ink(color_of(sitter), bold: true))
    frame.put(column + 1, row - 1, ")", ink(plain))
  }
}

// A flyer that's above the chart stays on its top row, and one that would hide a sitter goes above
// it.
fn flyer_cell(game: Game, scale: Scale) -> (Int, Int) {
  flight = game.flight
  height = if game.is_won { game.tower.roof_height() } else { flight.height }
  is_at_a_ledge = game.tower.ledges.any(ledge => {
    ledge.spans(flight.bearing) and scale.row(ledge.height()) == scale.row(height)
  })

  (column_of(flight.bearing), max(scale.row(height) - if is_at_a_ledge { 2 } else { 1 }, 0))
}

fn draw_flyer(edit frame: Frame, game: Game, scale: Scale) {
  flight = game.flight
  (column, row) = flyer_cell(game, scale)
  frame.put(column, row, "{flight.flyer.weight}", badge(color_of(flight.flyer)))
  match flight.glide {
    :left => frame.put(column - 1, row, "<", ink(color_of(flight.flyer)))
    :right => frame.put(column + 1, row, ">", ink(color_of(flight.flyer)))
    :still => {}
  }
}
