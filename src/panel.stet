// The panel at the side: who is flying, the chart, and a few lines of advice.
import extra/tui { Frame, Run }
import ./app { App }
import ./chart { chart_columns, draw_chart }
import ./flight { Flight, beats_per_flight }
import ./palette { Rgb, badge, blank_panel, bright, color_of, faint, gold, ink, plain }

pub const panel_columns = chart_columns + 2

const status_rows = 3
const note_rows = 4

pub fn draw_panel(app: App, rows: Size) -> Frame {
  var frame = blank_panel(panel_columns, rows)
  draw_flyer(edit frame, app.game.flight)
  frame.put_frame(1, status_rows, draw_chart(app.game, rows - status_rows - note_rows))
  match app.mode {
    :paused => put_paragraph(edit frame, rows - note_rows, app.night().hint, plain)
    :flying => {}
    :won => put_paragraph(edit frame, rows - note_rows, "Everyone is home.", gold)
  }

  frame
}

fn draw_flyer(edit frame: Frame, flight: Flight) {
  color = color_of(flight.flyer)
  frame.put(1, 0, " {flight.flyer.weight} {flight.flyer.title} ", badge(color))
  frame.put(17, 0, "wingbeats", ink(plain))
  frame.put(27, 0, "◇ ".repeat(beats_per_flight), ink(faint))
  frame.put(27, 0, "◆ ".repeat(flight.beats), ink(bright))
}

fn put_paragraph(edit frame: Frame, row: Int, text: Str, color: Rgb) {
  for offset, line in tui.wrap([Run { text, style: ink(color) }], chart_columns) {
    frame.put_row(1, row + offset, line)
  }
}
