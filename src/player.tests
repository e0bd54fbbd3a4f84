// A player for tests, who runs the view in a Session with no terminal.
import extra/term_ui as ui
import extra/tui { Frame }
import ./app { App, app_in, fly_route_by, landing_in_a_tick }
import ./display { Sight, has_room }
import ./escape { Escape, EscapeState }
import ./flight { Steer, tick_time }
import ./game { Game }
import ./keyboard { arrow }
import ./night_id { NightId, NightNumber }
import ./own_night { Mode }
import ./panel { panel_columns }
import ./route { watched_script }
import ./view { page_for, show }

pub data Player { app: App, session: ui.Session, sight: Sight = :clear }

// Starting

pub fn Player.at_menu(size: (Int, Int) = (80, 24)) -> Player {
  var player = Player { app: App.new(), session: ui.Session.new(size) }
  player.resize(size)
  player
}

// A player at the start of the first night.
pub fn Player.new(size: (Int, Int) = (80, 24)) -> Player {
  var player = Player.at_menu(size)
  player.press(" ")
  player
}

// A player on the list's last row, who has typed a wild night's number.
pub fn Player.at_wild_row(number: Int, size: (Int, Int) = (80, 24)) -> Player {
  var player = Player.at_menu(size)
  player.press(arrow(:up) + "{number}")
  player
}

// A player on any night, at the moment that `app_in` gives.
pub fn Player.in_mode(number: NightNumber, mode: Mode) -> Player {
  var player = Player { app: app_in(number, mode), session: ui.Session.new((80, 24)) }
  _ = player.screen()
  player
}

// Pressing keys and waiting

// Every save works here. record_book.tests and whole_games.tests have a disk.
fn render(edit session: ui.Session, edit app: App, sight: Sight) -> Frame {
  session.render((edit provider) => with ui.View = edit provider, Escape = EscapeState.new() {
    show(edit app, sight, records => records)
  })
}

fn send_keys(edit session: ui.Session, edit app: App, sight: Sight, keys: Str) {
  session.send_keys(keys, uses_alt: escape.uses_alt)
  _ = render(edit session, edit app, sight)
}

pub fn Player.press(edit self, keys: Str) { send_keys(edit @session, edit @app, @sight, keys) }

// A terminal that's too small is an interruption, as Display would say.
pub fn Player.resize(edit self, size: (Int, Int)) {
  @session.resize(size)
  @sight = if has_room(size.0, size.1) { :clear } else { :interrupted }
  _ = @screen()
}

pub fn Player.wait(edit self, ticks: Int) {
  for _ in 0..ticks {
    @session.advance(tick_time)
    _ = @screen()
  }
}

// Flies a route with the arrow keys. To stay quick, it draws the screen only when it presses one.
pub fn Player.fly(edit self, route: Str) {
  fly_route_by(
    edit @app,
    route,
    (edit app, key) => send_keys(edit @session, edit app, @sight, arrow(key)),
  )

  // The view saves a win, so the last tick has to be its own.
  if landing_in_a_tick(@game()) == some(:perched) { @wait(1) }
}

// Wins a night that's paused at dusk, by pressing the keys that the watched flight does.
pub fn Player.copy_the_watched_flight(edit self) {
  @press(" ")
  for step in watched_script(@app.own.night.tower) {
    if step is some(key) { @press(arrow(key)) }
    @app.tick()
  }
}

pub fn Player.watch_for(edit self, ticks: Int) {
  @press("w")
  for _ in 0..ticks { @app.tick() }
}

pub fn Player.watch_to_the_end(edit self) {
  while not @watched_game().is_won { @app.tick() }
}

// Keeps up with a watched flight that's one tick ahead, by whichever key that takes.
pub fn Player.catch_up_with(edit self, watched: Game) {
  for key in [none, some(Steer.left), some(:right), some(:up), some(:down)] {
    var game = @game()
    if key is some(steer) { game.steer(steer) }
    _ = game.tick()
    if game == watched {
      if key is some(steer) { @app.act(:arrow(steer)) }
      return @app.tick()
    }
  }

  panic("no key does that")
}

// Looking

pub fn Player.frame(edit self) -> Frame { render(edit @session, edit @app, @sight) }

pub fn Player.screen(edit self) -> Text { @frame().text() }

pub fn Player.line_of_keys(edit self) -> Text { @screen().lines().last()?.trim() else "" }

pub fn Player.game(self) -> Game { @app.own.play.game }

pub fn Player.mode(self) -> Mode { @app.own.mode }

pub fn Player.watched_game(self) -> Game {
  @app.watch?.play.game else panic("nothing is being watched")
}

// The lines of news at the foot of the panel, with their colors.
pub fn Player.news(self) -> List<(Text, tui.Style)> {
  panel = page_for(@app, 22).panel
  panel.runs()[18..21].flat_map(
    runs => runs
      .filter(run => not run.text.is_blank())
      .map(run => (Text(run.text.trim()), run.style))
  )
}

pub fn Player.news_text(self) -> Text { @news().map(line => line.0).join(" ") }

// Expecting

pub fn Player.expect_paused(edit self, texts: [Text]) {
  screen = @screen()
  expect @line_of_keys().starts_with("PAUSED") and not screen.contains("Keys:")
  for text in texts { expect screen.contains(text) }
}

pub fn Player.expect_x_offered(edit self) {
  line = @line_of_keys()
  expect line.contains("x: nights") and not line.contains("esc") and line.ends_with("q: quit")
}

pub fn Player.expect_wild_row(edit self, number: Int) {
  expect @screen().contains(" Wild night {number} ") and @app.own.id == :wild(number)
  expect @app.own.mode == :choosing and @game() == Game.new(NightId.wild(number).night().tower)
}

// Looks at every character of the heading, the panel and the line of keys.
pub fn Player.expect_readable(edit self) {
  frame = @frame()
  for row, runs in frame.runs() {
    var column = 0
    for run in runs {
      for character in run.text.chars {
        is_scene = 0 < row < frame.rows - 1 and column < frame.columns - panel_columns
        if not is_scene and character != ' ' {
          expect contrast(run.style) >= 2.5 and not run.style.dim
        }

        column += 1
      }
    }
  }
}

fn contrast(style: tui.Style) -> F64 {
  (text, background) = (luminance(style.color) + 0.05, luminance(style.background) + 0.05)
  max(text / background, background / text)
}

// WCAG's relative luminance. A color that's left to the terminal could be anything.
fn luminance(color: tui.Color) -> F64 {
  :rgb(red, green, blue) = color else panic("{color} isn't one of the game's own colors")
  linear = [red, green, blue].map(channel => {
    level = F64(channel) / 255.0
    if level <= 0.04045 { level / 12.92 } else { ((level + 0.055) / 1.055).pow(2.4) }
  })

  0.2126 * linear[0] + 0.7152 * linear[1] + 0.0722 * linear[2]
}
