// Types into the built program, PROGRAM, on a terminal of its own, and checks what it draws.
//
// It makes one short trip through the game: a glide and a miss, a held Esc, every wild night on the
// list, watching, taking over and quitting. Add only what needs a real terminal, and test whole
// screens with src/player.tests.
import exec
import net
import settings
import tasks
import extra/tui

// Plays the program's output on `screen`, which is a terminal emulator, until that shows `text`.
fn wait_for(terminal: net.Conn, edit screen: tui.Pane, text: Str) {
  // The game draws all the time, so waiting for output to stop isn't enough.
  deadline = Clock.monotonic() + 30s
  while not screen.frame(0).text().contains(text) {
    if Clock.monotonic() > deadline { panic("it never showed {text}") }
    output = tasks.limit_waits(10s, () => terminal.next()) catch _ { none }
    _ = screen.push(output else panic("it didn't show {text}, but {screen.frame(0).text()}"))
  }
}

fn main() {
  program = settings.program("PROGRAM") else panic("PROGRAM isn't set")
  options = exec.Start {
    input: :terminal,
    output: :terminal,
    rows: 24,
    columns: 80,
    settings: [exec.EnvVar { name: "XDG_STATE_HOME", value: "state" }],
    input_permit: exec.any_input(),
  }

  :started(child) = exec.start(program, options) else panic("it didn't start")
  terminal = Exec.stream(child, :input) else panic("it has no terminal")
  var screen = tui.Pane.new(80, 24, 0)
  wait_for(terminal, edit screen, "One Ledge Too Few")
  terminal.add(" ".bytes)
  wait_for(terminal, edit screen, "home 0/3")

  // Wisp glides to the right, and misses.
  terminal.add("\x1b[C".bytes)
  wait_for(terminal, edit screen, "◆ ◆ ◆ ◇")
  wait_for(terminal, edit screen, "Missed!")

  // A held Esc stops at the pause, and doesn't swallow the key after it.
  terminal.add("\x1b".repeat(30).bytes)
  wait_for(terminal, edit screen, "PAUSED")
  terminal.add("\x1bx".bytes)
  wait_for(terminal, edit screen, "Total: 0 stars")

  // Every wild night can be shown, and the last can be watched and taken over.
  terminal.add("k".bytes)
  for number in 2..=999 {
    terminal.add("l".bytes)
    wait_for(terminal, edit screen, "Wild night {number} ")
  }

  terminal.add("w".bytes)
  wait_for(terminal, edit screen, "WATCHING")
  wait_for(terminal, edit screen, "0:01.")
  terminal.add("t".bytes)
  wait_for(terminal, edit screen, "PAUSED  space or arrow: fly")
  terminal.add("q".bytes)

  // Read to the end, since it can't end while the terminal's buffer is full.
  while tasks.limit_waits(10s, () => terminal.next()) is not none {}
  if not exec.wait_for_end(child) is :exited(0) { panic("it didn't end cleanly") }
}
