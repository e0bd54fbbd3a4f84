// ledge
//
// Plays One Ledge Too Few on the terminal until the player quits.
import cli
import io
import screen_io { ScreenIo }
import terminal
import extra/term_ui as ui
import ./app { App }
import ./display { Display, DisplayState, WatchedScreen }
import ./escape { Escape, EscapeListener, EscapeState }
import ./record_file
import ./view

// Saving the records is the only way in which the game writes a file.
claim never uses files except [files.read, record_file.save]

// One Ledge Too Few: leap gargoyles around a tower until everyone is home.
data Options is cli.Cli {}

// How long the program has to finish after a signal such as SIGTERM.
const time_to_stop = 5s

fn run_view(edit app: App) -> ui.Ending {
  options = ui.Options { uses_mouse: false, uses_alt: escape.uses_alt }
  ui.run(edit app, options, (edit draft, edit provider) => with ui.View = edit provider {
    view.show(edit draft, Display.sight_for_view(), records => record_file.save(records))
  })
}

// Takes over the terminal, runs the view until it ends, and then puts the terminal back.
fn run_on_screen(edit app: App) -> ui.Ending {
  (ending, received) = terminal.full_screen(time_to_stop, screen => with ScreenIo = screen.io() {
    with Display = DisplayState.new(), ScreenIo = WatchedScreen {} {
      with Escape = EscapeState.new(), ScreenIo = EscapeListener {} { run_view(edit app) }
    }
  })

  // If a signal stopped the program, it exits by that signal once main has returned.
  if received is some(signal) { Signals.exit_with_signal(signal) }
  ending
}

pub fn main() -> u8 {
  _ = cli.read<Options>("ledge") catch e { return cli.report(e) }
  var app = App.new(record_file.load())
  ending = run_on_screen(edit app) catch e {
    return io.report(1, "ledge: can't use the terminal: {e}")
  }

  match ending {
    :quit => 0
    :interrupted => 130  // as a shell reports Ctrl-C
  }
}
