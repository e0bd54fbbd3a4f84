// The panel that lists the nights, and says how to play.
import extra/tui { Frame }
import ./app { App }
import ./nights { nights }
import ./palette { badge, blank_panel, bright, faint, gold, ink, plain }
import ./panel { panel_columns }
import ./score { star_row, stopwatch }

const instructions: List<Text> = [
  "Land on a ledge, and its gargoyle",
  "flies next. Get everyone home, and",
  "then perch Pip on the roof.",
  "",
  "Each leap has four wingbeats:",
  " ← →  beat to glide round",
  "  ↑   beat to climb",
  "  ↓   stop gliding, then drop",
]

pub fn draw_menu(app: App, rows: Size) -> Frame {
  var frame = blank_panel(panel_columns, rows)
  for number, night in nights {
    row = 1 + number
    style = if number == app.night_number { badge(bright) } else { ink(plain) }
    frame.put(1, row, " {night.title.pad_end(19)}", style)
    if app.best_times.get(number) is some(best) {
      frame.put(22, row, "{star_row(night.stars(best))} {stopwatch(best)}", ink(gold))
    } else {
      frame.put(22, row, star_row(0), ink(faint))
    }
  }

  for offset, line in instructions { frame.put(1, nights.size + 3 + offset, line, ink(plain)) }
  frame
}
