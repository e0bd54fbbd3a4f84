// Whether the terminal has taken all that's been drawn. The event loop waits only half a second for
// it, and then runs the timers again, so the game has to ask.
import screen_io { ScreenIo }

pub shared port Display = Backlog { is_behind, set_behind }

pub type Backlog { is_drawing: Bool = false }

pub fn Backlog.new() -> Backlog { Backlog {} }
pub fn Backlog.is_behind(self) -> Bool { @is_drawing }
pub fn Backlog.set_behind(edit self, is_drawing: Bool) { @is_drawing = is_drawing }

// Wraps the real screen, and keeps Display up to date.
pub data WatchedScreen {}

pub WatchedScreen is ScreenIo {
  forward size, palette, is_full_screen, hold, release, write, read, wait_for_resize, suspend

  fn draw(self, text: Str) -> ScreenIo.draw {
    Display.set_behind(true)
    ending = ScreenIo.draw(text)
    Display.set_behind(false)
    ending
  }
}
