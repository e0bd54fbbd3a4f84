// How Esc is read. It's also the first byte of an arrow, and of Alt with any key.
//
// - The game has no use for Alt, so Esc and the key that arrives with it are two keys.
// - The event loop holds on to a lone Esc until it's sure that no more of an arrow is coming. A
//   flight waits meanwhile, so that it pauses where Esc was pressed.
// - An arrow whose bytes come further apart than that counts as Esc, so App never lets going back
//   give up a night.
import screen_io { ScreenIo }
import extra/term_ui as ui
import ./own_night { Mode }

// This is for the event loop's options.
pub const uses_alt = false

// The event loop holds on to an Esc for this long.
const hold_time = 50ms

// Esc and then [ or O could begin an arrow, so if no more follows they still come as one Alt key.
pub fn is_pressed() -> Bool {
  ui.is_pressed(:escape)
    or ui.is_pressed(:char('['), mods: :alt)
    or ui.is_pressed(:char('O'), mods: :alt)
}

// Whether the player's flight has to wait for an Esc that the view can't be given yet.
pub fn delays_tick(mode: Mode) -> Bool { mode == :flying and Escape.is_held() }

pub shared port Escape = EscapeState { note_keys, is_held }

pub type EscapeState {
  arrival: MonotonicTime? = none,  // When the latest byte came, if that was an Esc.
}

pub fn EscapeState.new() -> EscapeState { EscapeState {} }

pub fn EscapeState.note_keys(edit self, bytes: [u8]) {
  @arrival = if bytes.ends_with("\x1b") { Clock.monotonic() } else { none }
}

pub fn EscapeState.is_held(self) -> Bool {
  @arrival is some(time) and Clock.monotonic() - time <= hold_time
}

// Wraps the screen, and tells Escape of each byte that the event loop reads.
pub data EscapeListener {}

pub EscapeListener is ScreenIo {
  forward size, palette, is_full_screen, hold, release, draw, write, wait_for_resize, suspend

  fn read(self, max_bytes: Size) -> ScreenIo.read {
    input = ScreenIo.read(max_bytes)
    if input is :bytes(bytes) { Escape.note_keys(bytes) }
    input
  }
}
