// A picture made of terminal cells. Each has a backdrop, and two square pixels in front of that.
//
// Pixels are always drawn as a character's ink, so they keep their shape when colors are off.
// Columns and x count from the left, and rows and y from the bottom. What's outside is left out.
import extra/tui { Frame, Style }
import ./palette { Rgb }

data Cell { backdrop: Rgb, mark: Mark? = none, upper: Rgb? = none, lower: Rgb? = none }
data Mark { char: Char, color: Rgb, bold: Bool }

pub type Picture { pub readonly columns: Size, pub readonly rows: Size, cells: List<Cell> }

pub fn Picture.new(columns: Size, rows: Size) -> Picture {
  Picture { columns, rows, cells: List.filled(columns * rows, Cell { backdrop: palette.panel }) }
}

fn Picture.index(self, column: Int, row: Int) -> Int? {
  if 0 <= column < @columns and 0 <= row < @rows { row * @columns + column } else { none }
}

// Covers all that was in the cell.
pub fn Picture.fill(edit self, column: Int, row: Int, backdrop: Rgb) {
  index = @index(column, row) else return
  @cells[index] = Cell { backdrop }
}

// Writes on the cell's backdrop, in place of its pixels.
pub fn Picture.mark(edit self, column: Int, row: Int, char: Char, color: Rgb, bold: Bool = false) {
  index = @index(column, row) else return
  @cells[index] = Cell { backdrop: @cells[index].backdrop, mark: Mark { char, color, bold } }
}

pub fn Picture.plot(edit self, x: Int, y: Int, color: Rgb) {
  index = @index(x, y.floor_div(2)) else return
  if y % 2 == 0 { @cells[index].lower = color } else { @cells[index].upper = color }
}

pub fn Picture.frame(self) -> Frame {
  var frame = Frame.new((@columns, @rows))
  for index, cell in @cells {
    (char, style) = cell.look()
    frame.put(index % @columns, @rows - 1 - index / @columns, "{char}", style)
  }

  frame
}

fn Cell.look(self) -> (Char, Style) {
  match (@upper, @lower, @mark) {
    (some(upper), some(lower), _) => (if upper == lower { '█' } else { '▀' }, paint(upper, lower))
    (some(upper), none, _) => ('▀', paint(upper, @backdrop))
    (none, some(lower), _) => ('▄', paint(lower, @backdrop))
    (none, none, some(mark)) =>
      (mark.char, Style { ..paint(mark.color, @backdrop), bold: mark.bold })
    (none, none, none) => (' ', Style { background: @backdrop.color() })
  }
}

fn paint(color: Rgb, background: Rgb) -> Style {
  Style { color: color.color(), background: background.color() }
}
