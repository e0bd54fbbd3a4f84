// The panel that lists the nights, and says how to play.
import extra/tui { Frame }
import ./app { App }
import ./night_id { NightId }
import ./nights { nights }
import ./palette { alarm, badge, blank_panel, bright, faint, gold, ink, plain }
import ./panel { panel_columns }
import ./score { star_row, stopwatch }

const instructions: List<Text> = [
  "Land on a ledge, and its gargoyle",
  "flies next. Get everyone home, and",
  "then perch Pip on the roof.",
  "",
  "Each leap has four wingbeats:",
  " ← →  beat to glide round",
  "  ↑   beat to climb",
  "  ↓   stop gliding, then drop",
]

pub fn draw_menu(app: App, rows: Size) -> Frame {
  var frame = blank_panel(panel_columns, rows)
  var listed = List.filled_by(nights.size, number => NightId.named(number))
  listed.push(:wild(app.wild_row.number))
  for index, night in listed {
    row = 1 + index
    style = if night == app.own.id { badge(bright) } else { ink(plain) }
    frame.put(1, row, " {night.title().pad_end(19)}", style)
    if app.book.records.best.get(night) is some(best) {
      frame.put(22, row, "{star_row(best.stars)} {stopwatch(best.time)}", ink(gold))
    } else {
      frame.put(22, row, star_row(0), ink(faint))
    }
  }

  total = app.book.records.total_stars().with_noun("star", "stars")
  frame.put(2, listed.size + 2, "Total: {total}", ink(gold))
  if app.book.saving == :not_saved {
    frame.put(22, listed.size + 2, "Not saved", ink(alarm, bold: true))
  }

  if not app.book.can_read_file {
    frame.put(2, listed.size + 3, "Records can't be read", ink(alarm))
  }

  for offset, line in instructions { frame.put(1, listed.size + 5 + offset, line, ink(plain)) }
  frame
}
