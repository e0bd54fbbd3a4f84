// The panel at the side: who is flying, the chart, and a few lines of advice.
import extra/tui { Frame, Run }
import ./app { App }
import ./chart { chart_columns, draw_chart }
import ./flight { Flight, beats_per_flight, storey_height }
import ./forecast { forecast, forecast_drop }
import ./game { Game, Landing, miss_penalty }
import ./palette { Rgb, alarm, badge, blank_panel, bright, color_of, faint, gold, ink, plain }
import ./score { star_row, stopwatch }

pub const panel_columns = chart_columns + 2

const status_rows = 3
const note_rows = 4

pub fn draw_panel(app: App, rows: Size) -> Frame {
  var frame = blank_panel(panel_columns, rows)
  draw_flyer(edit frame, app.game.flight)
  draw_forecast(edit frame, app.game)
  frame.put_frame(1, status_rows, draw_chart(app.game, rows - status_rows - note_rows))
  match app.mode {
    :choosing | :paused => put_paragraph(edit frame, rows - note_rows, app.night().hint, plain)
    :flying => if app.last_landing is some(landing) {
      (text, color) = news(app.game, landing)
      put_paragraph(edit frame, rows - note_rows, text, color)
    }
    :won => put_paragraph(edit frame, rows - note_rows, verdict(app), gold)
  }

  frame
}

fn draw_flyer(edit frame: Frame, flight: Flight) {
  color = color_of(flight.flyer)
  frame.put(1, 0, " {flight.flyer.weight} {flight.flyer.title} ", badge(color))
  frame.put(17, 0, "wingbeats", ink(plain))
  frame.put(27, 0, "◇ ".repeat(beats_per_flight), ink(faint))
  frame.put(27, 0, "◆ ".repeat(flight.beats), ink(bright))
}

fn draw_forecast(edit frame: Frame, game: Game) {
  drop = forecast_drop(game)
  ahead = (drop else forecast(game)) else return
  match ahead.landing {
    :bumped(index) => {
      owner = game.tower.ledges[index].owner
      is_home = owner == game.flight.flyer
      place = if is_home { "home" } else { "ledge {owner.weight}" }
      lead = if drop is none {
        "Heading for"
      } else if is_home {
        "↓ now lands at"
      } else {
        "↓ now lands on"
      }

      frame.put(1, 1, "{lead} {place}", ink(if is_home { gold } else { bright }))
      storeys = (F64(ahead.next.rise()) / F64(storey_height)).to_fixed(1)
      frame.put(1, 2, "to send {ahead.next.flyer.title} up {storeys} storeys", ink(plain))
    }
    :missed => frame.put(1, 1, "Heading for the ground", ink(alarm))
    :perched => frame.put(1, 1, "Heading for the roof", ink(gold))
  }
}

// What to say about the landing that began this flight.
fn news(game: Game, landing: Landing) -> (Text, Rgb) {
  :bumped(index) = landing
    else return ("Missed! Back to the lowest ledge, and {miss_penalty} on the clock.", alarm)

  lander = game.sitters[index]
  if game.is_roof_open() { return ("The roof is open. Get Pip above it!", gold) }
  if game.is_home(index) { return ("{lander.title} is home.", color_of(lander)) }
  if game.flight.flyer == game.tower.ledges[index].owner {
    return ("{game.flight.flyer.title} was home! Drop straight back to undo that.", alarm)
  }

  ("{lander.title} bumped {game.flight.flyer.title}.", plain)
}

fn verdict(app: App) -> Text {
  stars = star_row(app.night().stars(app.game.time))
  misses = app.game.misses.with_noun("miss", "misses")
  "Everyone is home!  {stars}\n{stopwatch(app.game.time)}, with {misses}."
}

fn put_paragraph(edit frame: Frame, row: Int, text: Str, color: Rgb) {
  for offset, line in tui.wrap([Run { text, style: ink(color) }], chart_columns) {
    frame.put_row(1, row + offset, line)
  }
}
