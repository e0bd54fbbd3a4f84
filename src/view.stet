// What the screen shows, and what each key does.
import extra/term_ui as ui
import extra/tui { Frame }
import ./app { App }
import ./display { Sight }
import ./escape
import ./flight { tick_time }
import ./menu { draw_menu }
import ./own_night { OwnNight }
import ./palette { blank_panel, bright, gold, ink, plain }
import ./panel { draw_panel, draw_watch_panel, panel_columns }
import ./play { Play }
import ./records { Records }
import ./scene { draw_scene }
import ./score { stopwatch }
import ./watch { Watch }

// This runs again after every key or timer, so change the state only inside a handler.
//
// `save` saves the records, and returns what the file then holds.
pub fn show(edit app: App, sight: Sight, save: fn(Records) -> Records?) {
  if is_letter_pressed('q') { ui.quit() }
  display.guard_interruption(edit app, sight)
  display.with_room((columns, rows) => {
    handle_keys(edit app)

    // The game waits for a slow terminal, so that nobody flies on behind a frozen screen.
    if ui.every("tick", tick_time) and sight == :clear and not escape.delays_tick(app.own.mode) {
      app.tick()

      // This comes before the drawing, so a win that's on the screen has already been saved.
      if app.book.saving == :due { app.note_save(save(app.book.records)) }
    }

    ui.canvas((edit frame) => draw(edit frame, app, columns, rows))
  })
}

fn handle_keys(edit app: App) {
  ui.intercept_keys(event => {
    if event is :key(:char(key), :plain) and key.to_digit(10) is some(digit) {
      app.act(:digit(digit))
      return true
    }

    app.act(:end_number)
    false
  })

  if ui.is_pressed(:left) or is_letter_pressed('h') { app.act(:arrow(:left)) }
  if ui.is_pressed(:right) or is_letter_pressed('l') { app.act(:arrow(:right)) }
  if ui.is_pressed(:up) or is_letter_pressed('k') { app.act(:arrow(:up)) }
  if ui.is_pressed(:down) or is_letter_pressed('j') { app.act(:arrow(:down)) }
  if ui.is_pressed(:char(' ')) or ui.is_pressed(:enter) { app.act(:proceed) }
  if escape.is_pressed() { app.act(:go_back) }
  if is_letter_pressed('x') { app.act(:leave) }
  if is_letter_pressed('r') { app.act(:restart) }
  if is_letter_pressed('w') { app.act(:watch) }
  if is_letter_pressed('t') { app.act(:take_over) }
}

// A letter works in either case, so that Caps Lock makes no difference.
fn is_letter_pressed(letter: Char) -> Bool {
  ui.is_pressed(:char(letter)) or ui.is_pressed(:char(letter.upper_ascii()))
}

// What the screen has, apart from the layout. `has_status` adds the count at home and the times.
pub data Page { title: Text, has_status: Bool, play: read Play, panel: Frame, key_help: Str }

pub fn page_for(app: App, panel_rows: Size) -> Page {
  match app.on_show() {
    :list => Page {
      title: "One Ledge Too Few",
      has_status: false,
      play: app.own.play,
      panel: draw_menu(app, panel_rows),
      key_help: key_help(app.own),
    }
    :own_night => Page {
      title: night_title(app.own),
      has_status: true,
      play: app.own.play,
      panel: draw_panel(app, panel_rows),
      key_help: key_help(app.own),
    }
    :watching(watch) => Page {
      title: night_title(app.own),
      has_status: true,
      play: watch.play,
      panel: draw_watch_panel(watch, panel_rows),
      key_help: watch_key_help(watch),
    }
  }
}

fn draw(edit frame: Frame, app: App, columns: Size, rows: Size) {
  page = page_for(app, rows - 2)
  game = page.play.game
  panel_left = columns - panel_columns
  frame.put_frame(0, 0, blank_panel(columns, rows))
  frame.put(1, 0, page.title, ink(gold, bold: true))
  if page.has_status {
    frame.put(panel_left + 1, 0, "home {game.home_count()}/{game.sitters.size}", ink(bright))
    frame.put(panel_left + 12, 0, stopwatch(game.time), ink(bright, bold: true))
    frame.put(panel_left + 24, 0, "par {stopwatch(app.own.night.par)}", ink(plain))
  }

  frame.put_frame(0, 1, draw_scene(game, page.play.camera, panel_left, rows - 2))
  frame.put_frame(panel_left, 1, page.panel)
  frame.put(1, rows - 1, page.key_help, ink(plain))
}

fn night_title(own: OwnNight) -> Text {
  lead = if own.id is :named(number) { "Night {number + 1}: " } else { "" }
  lead + own.night.title
}

fn key_help(own: OwnNight) -> Str {
  match own.mode {
    :choosing if own.id is :wild(_) =>
      "↑↓: row  ←→ or 0-9: choose a number  space: begin  w: watch  q: quit"
    :choosing => "↑↓: choose a night   space: begin   w: watch   q: quit"
    :paused => "PAUSED  space or arrow: fly  w: watch  r: restart  x: nights  q: quit"
    :flying => "←→: glide   ↑: climb   ↓: stop, then drop   space: pause   r: restart"
    :won => "space: go on   r: again   w: watch   x: nights   q: quit"
  }
}

fn watch_key_help(watch: Watch) -> Str {
  if watch.play.game.is_won {
    "WATCHING   space or esc: back   q: quit"
  } else if watch.is_paused {
    "WATCHING   PAUSED   space: go on   t: take over   esc: back   q: quit"
  } else {
    "WATCHING   space: pause   t: take over   esc: back   q: quit"
  }
}
