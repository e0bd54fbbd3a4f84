// Whether the player can see the game, and what becomes of the flight and the keys when they can't.
//
// An interruption begins when the terminal is too small, at Ctrl-Z, or after a long stall. It
// pauses the game, and lasts until the terminal has taken a frame that shows the pause. Its keys
// are lost, unless they quit or suspend, and that takes two guards:
// - `drop_keys` takes those that the event loop hasn't read yet. They might not reach the view
//   until the screen is back, since the loop reads nothing in a stall, and holds on to an Esc.
// - `guard_interruption` takes those that the loop had read before the interruption began, which
//   `drop_keys` never sees.
//
// The event loop goes round: it asks for the size, runs the view, draws what has changed, and
// reads keys. While a frame is being drawn it reads nothing, but after half a second it runs the
// timers again.
import screen_io { ScreenIo }
import tasks
import extra/term_ui as ui
import extra/tui
import ./app { App }

pub const min_columns = 72
pub const min_rows = 23

// A terminal that takes no output for this long has interrupted the game.
const long_stall = 2s

// How often to look at a terminal that's slow to take a frame.
const progress_interval = 20ms

// This is time enough to read a key that has already been typed.
const time_to_read = 5ms

const max_key_bytes = 4096

pub fn has_room(columns: Int, rows: Int) -> Bool { columns >= min_columns and rows >= min_rows }

// These are the only keys that work during an interruption.
fn quits_or_suspends(event: tui.Event) -> Bool {
  event is :key(:char('q' | 'Q'), :plain) | :key(:char('c' | 'z'), :ctrl)
}

// `behind` means that the terminal hasn't taken the last frame yet.
pub type Sight = clear | behind | interrupted

// The view calls this before its other handlers. They have to stay in place behind it, or the first
// key after the interruption would miss them.
pub fn guard_interruption(edit app: App, sight: Sight) {
  // This is outside any handler, which is safe since a second pause changes nothing.
  if sight == :interrupted { app.act(:pause) }
  ui.intercept_keys(event => sight == :interrupted and not quits_or_suspends(event))
}

// Shows `view`, or else asks for a larger terminal. It needn't pause the game then, since
// `note_size` has seen the same size and begun an interruption.
pub fn with_room(view: fn(Size, Size)) {
  ui.with_size((columns, rows) => if has_room(columns, rows) {
    view(columns, rows)
  } else {
    ui.text("Make the terminal at least {min_columns} by {min_rows}, or press q to quit.")
  })
}

// An interruption is `begun` until the view has paused the game, and then `ending` until the
// terminal has room for that frame and has taken it.
type Interruption = over | begun | ending

pub shared port Display = DisplayState {
  sight_for_view,
  is_interrupted,
  interrupt,
  note_size,
  note_drawing,
  note_progress,
  note_frame_shown,
  drop_keys,
  take_kept_key,
}

pub type DisplayState {
  last_progress: MonotonicTime,
  is_drawing: Bool = false,
  is_too_small: Bool = false,
  interruption: Interruption = :over,
  key_parser: tui.InputParser = tui.InputParser.new(max_key_bytes),
  kept_key: List<u8>? = none,
}

pub fn DisplayState.new() -> DisplayState { DisplayState { last_progress: Clock.monotonic() } }

// The view has to pass this to `guard_interruption`, which pauses the game.
pub fn DisplayState.sight_for_view(edit self) -> Sight {
  if @interruption == :over {
    return if @is_drawing { :behind } else { :clear }
  }

  if not @is_drawing { @interruption = :ending }
  :interrupted
}

pub fn DisplayState.is_interrupted(self) -> Bool { @interruption != :over }

pub fn DisplayState.interrupt(edit self) {
  if @interruption != :over { return }
  @interruption = :begun
  @key_parser = tui.InputParser.new(max_key_bytes)
}

pub fn DisplayState.note_size(edit self, columns: Int, rows: Int) {
  @is_too_small = not has_room(columns, rows)
  if @is_too_small { @interrupt() }
}

pub fn DisplayState.note_drawing(edit self, is_drawing: Bool) { @is_drawing = is_drawing }

// The terminal has taken some output, or the loop has come round. So a long gap is a frozen screen,
// whether the terminal stalled or the program was stopped.
pub fn DisplayState.note_progress(edit self) {
  now = Clock.monotonic()
  if now - @last_progress >= long_stall { @interrupt() }
  @last_progress = now
}

pub fn DisplayState.note_frame_shown(edit self) {
  if @interruption == :ending and not @is_too_small { @interruption = :over }
}

// Keeps only the first key that quits or suspends.
pub fn DisplayState.drop_keys(edit self, bytes: [u8]) {
  @key_parser.push(bytes)
  while @key_parser.next_without_alt() is some(event) {
    if @kept_key is none and quits_or_suspends(event) { @kept_key = copy @key_parser.last_bytes() }
  }
}

pub fn DisplayState.take_kept_key(edit self) -> List<u8>? { @kept_key.take() }

// Wraps the real screen, and keeps Display up to date.
pub data WatchedScreen {}

pub WatchedScreen is ScreenIo {
  forward palette, is_full_screen, hold, release, write, wait_for_resize

  fn size(self) -> (Int, Int) {
    (columns, rows) = ScreenIo.size()
    Display.note_progress()
    Display.note_size(columns, rows)
    (columns, rows)
  }

  fn suspend(self) -> ScreenIo.suspend {
    Display.interrupt()
    ScreenIo.suspend()
  }

  fn draw(self, text: Str) -> ScreenIo.draw {
    Display.note_drawing(true)
    drop_waiting_keys()
    start = Clock.monotonic()
    ending = write_frame(text)
    Display.note_progress()

    // If the frame went straight out, a key that's waiting may be the player's answer to it.
    if Clock.monotonic() - start > time_to_read { drop_waiting_keys() }
    Display.note_drawing(false)
    ending
  }

  fn read(self, max_bytes: Size) -> ScreenIo.read {
    Display.note_frame_shown()
    loop {
      if Display.take_kept_key() is some(key) { return :bytes(key) }
      input = ScreenIo.read(max_bytes)
      Display.note_progress()
      :bytes(bytes) = input else return input
      if not Display.is_interrupted() { return input }
      Display.drop_keys(bytes)
    }
  }
}

fn drop_waiting_keys() {
  while Display.is_interrupted()
      and tasks.limit_waits(time_to_read, () => ScreenIo.read(max_key_bytes)) is :bytes(bytes) {
    Display.drop_keys(bytes)
  }
}

// ScreenIo's own `draw` waits for the whole frame, so it can't tell a slow terminal from a stalled
// one. This stops now and then to see whether any has been taken.
fn write_frame(frame: [u8]) -> ScreenIo.draw {
  var rest = frame
  loop {
    match tasks.limit_waits(progress_interval, () => Stdout.write_unbuffered(rest, 0)) {
      // If the terminal has gone, the next read ends the game.
      :done | :failed(_) | :malformed => return :done
      :torn(taken) => {
        Display.note_progress()
        rest = rest[taken..]
      }
      :timed_out | :canceled => if tasks.is_canceled() { break }
    }

    // The event loop won't ask until the frame has gone, and by then there may be room again.
    (columns, rows) = ScreenIo.size()
    if not has_room(columns, rows) { Display.interrupt() }
  }

  // A draw is all or nothing, so one that has begun is finished even after a signal.
  if rest.size == frame.size { return :canceled }
  Stdout.write(rest)
  :done
}
