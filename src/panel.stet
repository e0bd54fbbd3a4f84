// The panel at the side: who is flying, the chart, and a few lines of advice.
import extra/tui { Frame, Run }
import ./app { App }
import ./chart { chart_columns, draw_chart }
import ./flight { Flight, Steer, beats_per_flight, storey_height }
import ./forecast { forecast, forecast_drop }
import ./game { Game, Landing, miss_penalty }
import ./palette { Rgb, alarm, badge, blank_panel, bright, color_of, faint, gold, ink, plain }
import ./score { star_row, stopwatch }
import ./watch { Watch }

pub const panel_columns = chart_columns + 2

const status_rows = 3
const note_rows = 4

pub fn draw_panel(app: App, rows: Size) -> Frame {
  var frame = blank_panel(panel_columns, rows)
  draw_flyer(edit frame, app.game.flight)
  draw_forecast(edit frame, app.game)
  frame.put_frame(1, status_rows, draw_chart(app.game, rows - status_rows - note_rows))
  match app.mode {
    :choosing | :paused => put_paragraph(edit frame, rows - note_rows, app.night.hint, plain)
    :flying => if app.last_landing is some(landing) {
      (text, color) = news(app.game, landing, is_watched: app.is_landing_watched)
      put_paragraph(edit frame, rows - note_rows, text, color)
    }
    :won => {
      put_paragraph(edit frame, rows - note_rows, verdict(app), gold)
      if app.has_head_start {
        frame.put(1, rows - 2, "Taken over, so not recorded.", ink(plain))
      }

      if app.saving == :not_saved { frame.put(1, rows - 1, "Not saved", ink(alarm, bold: true)) }
    }
  }

  frame
}

pub fn draw_watch_panel(watch: Watch, rows: Size) -> Frame {
  var frame = blank_panel(panel_columns, rows)
  draw_flyer(edit frame, watch.game.flight)

  // The player's ↓ does nothing here, so this never says where it would land.
  if watch.next_landing() is some((landing, next)) {
    draw_landing(edit frame, watch.game, landing, next, is_drop: false)
  }

  frame.put_frame(1, status_rows, draw_chart(watch.game, rows - status_rows - note_rows))
  if watch.game.is_won {
    text = "Everyone is home!\nThat flight took {stopwatch(watch.game.time)}."
    put_paragraph(edit frame, rows - note_rows, text, gold)
  } else if watch.last_landing is some(landing) {
    (text, color) = news(watch.game, landing, is_watched: true)
    put_paragraph(edit frame, rows - note_rows, text, color)
  }

  frame.put(1, rows - 1, "Keys:", ink(plain))
  for index, key in watch.keys {
    style = if index == watch.keys.size - 1 { badge(bright) } else { ink(bright) }
    frame.put(7 + 3 * index, rows - 1, " {key_cap(key)} ", style)
  }

  frame
}

table key_cap(key: Steer) -> Str {
  :left  => "←"
  :right => "→"
  :up    => "↑"
  :down  => "↓"
}

fn draw_flyer(edit frame: Frame, flight: Flight) {
  color = color_of(flight.flyer)
  frame.put(1, 0, " {flight.flyer.weight} {flight.flyer.title} ", badge(color))
  frame.put(17, 0, "wingbeats", ink(plain))
  frame.put(27, 0, "◇ ".repeat(beats_per_flight), ink(faint))
  frame.put(27, 0, "◆ ".repeat(flight.beats), ink(bright))
}

fn draw_forecast(edit frame: Frame, game: Game) {
  drop = forecast_drop(game)
  ahead = (drop else forecast(game)) else return
  draw_landing(edit frame, game, ahead.landing, ahead.next, is_drop: drop is not none)
}

// Says how the flight will end, and what the `next` one will be.
fn draw_landing(edit frame: Frame, game: Game, landing: Landing, next: Flight, is_drop: Bool) {
  match landing {
    :bumped(index) => {
      owner = game.tower.ledges[index].owner
      is_home = owner == game.flight.flyer
      place = if is_home { "home" } else { "ledge {owner.weight}" }
      lead = if not is_drop {
        "Heading for"
      } else if is_home {
        "↓ now lands at"
      } else {
        "↓ now lands on"
      }

      frame.put(1, 1, "{lead} {place}", ink(if is_home { gold } else { bright }))
      storeys = (F64(next.rise()) / F64(storey_height)).to_fixed(1)
      frame.put(1, 2, "to send {next.flyer.title} up {storeys} storeys", ink(plain))
    }
    :missed => frame.put(1, 1, "Heading for the ground", ink(alarm))
    :perched => frame.put(1, 1, "Heading for the roof", ink(gold))
  }
}

// What to say about the landing that began this flight.
fn news(game: Game, landing: Landing, is_watched: Bool) -> (Text, Rgb) {
  :bumped(index) = landing
    else return ("Missed! Back to the lowest ledge, and {miss_penalty} on the clock.", alarm)

  lander = game.sitters[index]
  if game.is_roof_open() { return ("The roof is open. Get Pip above it!", gold) }
  if game.is_home(index) { return ("{lander.title} is home.", color_of(lander)) }

  // A watched flight only bumps someone out of their home on purpose.
  if not is_watched and game.flight.flyer == game.tower.ledges[index].owner {
    return ("{game.flight.flyer.title} was home! Drop straight back to undo that.", alarm)
  }

  ("{lander.title} bumped {game.flight.flyer.title}.", plain)
}

fn verdict(app: App) -> Text {
  stars = star_row(app.night.stars(app.game.time))
  misses = app.game.misses.with_noun("miss", "misses")
  "Everyone is home!  {stars}\n{stopwatch(app.game.time)}, with {misses}."
}

fn put_paragraph(edit frame: Frame, row: Int, text: Str, color: Rgb) {
  for offset, line in tui.wrap([Run { text, style: ink(color) }], chart_columns) {
    frame.put_row(1, row + offset, line)
  }
}
