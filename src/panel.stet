// The panel at the side: who is flying, the chart, and a few lines of advice.
import extra/tui { Frame, Run }
import ./app { App }
import ./chart { chart_columns, draw_chart }
import ./flight { Flight, Steer, beats_per_flight, storey_height }
import ./forecast { forecast, forecast_drop }
import ./game { Game, Landing, miss_penalty }
import ./palette { Rgb, alarm, badge, blank_panel, bright, color_of, faint, gold, ink, plain }
import ./play { News, Play }
import ./score { star_row, stopwatch }
import ./watch { Watch }

pub const panel_columns = chart_columns + 2

const status_rows = 3
const note_rows = 4

// How the flight will end, and what the `next` one will be. With `is_drop`, that's after one ↓.
data Outlook { landing: Landing, next: Flight, is_drop: Bool }

// The words under the chart.
data Note { text: Text, color: Rgb }

pub fn draw_panel(app: App, rows: Size) -> Frame {
  note: Note? = match app.own.mode {
    :choosing | :paused => Note { text: app.own.night.hint, color: plain }
    :flying => news(app.own.play)
    :won => Note { text: verdict(app), color: gold }
  }

  var frame = lay_out(app.own.play.game, own_outlook(app.own.play.game), note, rows)
  if app.own.mode == :won {
    if app.own.has_head_start {
      frame.put(1, rows - 2, "Taken over, so not recorded.", ink(plain))
    }

    if app.book.saving == :not_saved { frame.put(1, rows - 1, "Not saved", ink(alarm, bold: true)) }
  }

  frame
}

pub fn draw_watch_panel(watch: Watch, rows: Size) -> Frame {
  game = watch.play.game
  note: Note? = if game.is_won {
    Note { text: "Everyone is home!\nThat flight took {stopwatch(game.time)}.", color: gold }
  } else {
    news(watch.play)
  }

  var frame = lay_out(game, watched_outlook(watch), note, rows)
  frame.put(1, rows - 1, "Keys:", ink(plain))
  for index, key in watch.keys {
    style = if index == watch.keys.size - 1 { badge(bright) } else { ink(bright) }
    frame.put(7 + 3 * index, rows - 1, " {key_cap(key)} ", style)
  }

  frame
}

// What the two panels have in common.
fn lay_out(game: Game, outlook: Outlook?, note: Note?, rows: Size) -> Frame {
  var frame = blank_panel(panel_columns, rows)
  draw_flyer(edit frame, game.flight)
  if outlook is some(ahead) { draw_outlook(edit frame, game, ahead) }
  frame.put_frame(1, status_rows, draw_chart(game, rows - status_rows - note_rows))
  if note is some(Note { text, color }) {
    for offset, line in tui.wrap([Run { text, style: ink(color) }], chart_columns) {
      frame.put_row(1, rows - note_rows + offset, line)
    }
  }

  frame
}

table key_cap(key: Steer) -> Str {
  :left  => "←"
  :right => "→"
  :up    => "↑"
  :down  => "↓"
}

fn draw_flyer(edit frame: Frame, flight: Flight) {
  color = color_of(flight.flyer)
  frame.put(1, 0, " {flight.flyer.weight} {flight.flyer.title} ", badge(color))
  frame.put(17, 0, "wingbeats", ink(plain))
  frame.put(27, 0, "◇ ".repeat(beats_per_flight), ink(faint))
  frame.put(27, 0, "◆ ".repeat(flight.beats), ink(bright))
}

fn own_outlook(game: Game) -> Outlook? {
  drop = forecast_drop(game)
  ahead = try (drop else forecast(game))
  Outlook { landing: ahead.landing, next: ahead.next, is_drop: drop is not none }
}

// The player's ↓ does nothing while they watch, so this never says where it would land.
fn watched_outlook(watch: Watch) -> Outlook? {
  (landing, next) = try watch.next_landing()
  Outlook { landing, next, is_drop: false }
}

fn draw_outlook(edit frame: Frame, game: Game, outlook: Outlook) {
  Outlook { landing, next, is_drop } = outlook
  match landing {
    :bumped(index) => {
      owner = game.tower.ledges[index].owner
      is_home = owner == game.flight.flyer
      place = if is_home { "home" } else { "ledge {owner.weight}" }
      lead = if not is_drop {
        "Heading for"
      } else if is_home {
        "↓ now lands at"
      } else {
        "↓ now lands on"
      }

      frame.put(1, 1, "{lead} {place}", ink(if is_home { gold } else { bright }))
      storeys = (F64(next.rise()) / F64(storey_height)).to_fixed(1)
      frame.put(1, 2, "to send {next.flyer.title} up {storeys} storeys", ink(plain))
    }
    :missed => frame.put(1, 1, "Heading for the ground", ink(alarm))
    :perched => frame.put(1, 1, "Heading for the roof", ink(gold))
  }
}

// What to say about the landing that began this flight.
fn news(play: Play) -> Note? {
  News { landing, is_watched } = try play.news
  :bumped(index) = landing else {
    text = "Missed! Back to the lowest ledge, and {miss_penalty} on the clock."
    return Note { text, color: alarm }
  }

  game = play.game
  (lander, flyer) = (game.sitters[index], game.flight.flyer)
  if game.is_roof_open() {
    return Note { text: "The roof is open. Get Pip above it!", color: gold }
  }

  if game.is_home(index) {
    return Note { text: "{lander.title} is home.", color: color_of(lander) }
  }

  // A watched flight only bumps someone out of their home on purpose.
  if not is_watched and flyer == game.tower.ledges[index].owner {
    return Note { text: "{flyer.title} was home! Drop straight back to undo that.", color: alarm }
  }

  Note { text: "{lander.title} bumped {flyer.title}.", color: plain }
}

fn verdict(app: App) -> Text {
  stars = star_row(app.own.night.stars(app.own.play.game.time))
  misses = app.own.play.game.misses.with_noun("miss", "misses")
  "Everyone is home!  {stars}\n{stopwatch(app.own.play.game.time)}, with {misses}."
}
