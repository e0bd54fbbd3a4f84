// The clock keeps real time while a flight goes on, and waits for a terminal that's slow.
import tasks
import extra/tui
import ./app { app_in }
import ./keyboard { arrow }
import ./main { StalledTerminal, ends_gliding, glide_and_quit_after, last_screen, run_game }
import ./nights { nights }
import ./player { Player }

with main

// Real time

test "a night waits for the player, and shows its hint" {
  var player = Player.new()
  player.wait(5)
  expect player.game().time == 0s
  expect player.screen().contains("PAUSED") and player.screen().contains("press down")
}

test "space starts and stops the clock" {
  var player = Player.new()
  player.press(" ")
  player.wait(25)
  player.press(" ")
  player.wait(25)
  expect player.screen().contains("0:01.0")
}

test "the clock keeps real time, whether or not a key is held" {
  held = each("", "j")
  var player = Player.new()
  player.press(" ")
  for step in 1..=100 {
    // This isn't `wait`, which takes the length of a tick on trust.
    player.session.advance(10ms)
    player.press(held)
    expect player.game().time.ms() == step / 4 * 40
  }
}

test "the clock runs at the same rate on every night" {
  number = each(0..nights.size)
  var player = Player.at_menu()
  player.press(arrow(:down).repeat(number) + " " + arrow(:right))
  player.wait(12)
  expect player.app.own.id == :named(number) and player.game().time == 480ms
}

test "the clock counts the real time that's spent flying, and not a pause or a small terminal" {
  run_as_written()
  Stdin.after(100ms, "  ")
  Stdin.after(1100ms, " ")
  Stdin.after(1500ms, " ")
  Terminal.after(2020ms, 60, 20)
  Signals.after(2020ms, :winch)
  Terminal.after(3s, 80, 24)
  Signals.after(3s, :winch)
  Stdin.after(3500ms, " ")
  Stdin.after(4s, "q")
  expect main.main() == 0 and last_screen().contains("0:02.0")
}

// A slow terminal

test "a flyer doesn't miss while the terminal is stalled" {
  run_as_written()

  // Wisp glides off to the right, and has 2.7 seconds before it hits the ground.
  Stdin.after(100ms, " l")
  Stdin.after(5090ms, " ")
  Stdin.after(5850ms, "q")
  with Stdout = StalledTerminal(300ms, 4300ms) { expect main.main() == 0 }
  expect last_screen().contains("0:01.0") and last_screen().contains("✗")
}

// A terminal that takes so long over each of its first writes, and then keeps up.
type SlowTerminal { delays: List<Duration> }

SlowTerminal is Stdout {
  forward write, flush

  fn write_unbuffered(self, data: [u8], more_ms: Int) -> Stdout.write_unbuffered {
    delay = @delays.get(Stdout.write_unbuffered.calls.size)
    tasks.uncanceled(1m, () => {
      if delay is some(time) { _ = tasks.sleep(time) }
      Stdout.write_unbuffered(data, more_ms)
    })
  }
}

// Each time that the heading's clock has shown, in tenths of a second. They're all under a minute.
fn times_shown() -> List<Int> {
  var pane = tui.Pane.new(80, 24, 0), times = List<Int>()
  for call in Stdout.write_unbuffered.calls {
    _ = pane.push(call.args.data)
    (_, some(clock)) = pane.frame(0).text().cut_text(" 0:") else continue
    times.push(clock[..4].replace(".", "").to_int() else panic("the clock reads {clock}"))
  }

  times.dedup()
  times
}

type DelayMs = Int where 0 <= it <= 1500

test "however slow the terminal is, the game waits for it, and for no longer" (
  delays_ms: [DelayMs; 4],
  is_key_held: Bool,
) {
  set_time_limit(120s)
  run_as_written()
  delays = List.filled(3, 0s) + delays_ms.map(ms => Duration.from_ms(ms))
  end = 1100ms + Duration.from_ms(delays_ms.sum(ms => Int(ms)))

  // With no glide there's no miss, so only ticks move the clock.
  Stdin.after(100ms, "  ")
  if is_key_held {
    for ms in 130..end.ms() by 30 { Stdin.after(Duration.from_ms(ms), "k") }
  }

  Stdin.after(end, "q")
  with Stdout = SlowTerminal { delays } { expect main.main() == 0 }

  // No tenth of a second went unseen. The terminal was free for a second, and each delay may have
  // gained or lost part of a tick.
  times = times_shown()
  expect times == List.filled_by(times.size, tenths => tenths)
  expect 9 <= times.size - 1 <= 12
}

test "a flight goes on by itself after a shorter stall" {
  end = 600ms + each(1s, 1960ms)
  glide_and_quit_after(end + 460ms)
  with Stdout = StalledTerminal(580ms, end) { expect main.main() == 0 }
  expect ends_gliding("0:01.0", is_paused: false)
}

// A terminal that never stops taking output, at up to 1,500 bytes a second.
type TricklingTerminal {}

TricklingTerminal is Stdout {
  forward write, flush

  fn write_unbuffered(self, data: [u8], _more_ms: Int) -> Stdout.write_unbuffered {
    var taken = 0
    for piece in data.chunks(15) {
      if tasks.sleep(10ms) is not :woke {
        return if taken == 0 { :timed_out } else { :torn(taken) }
      }

      Stdout.write(piece)
      taken += piece.size
    }

    :done
  }
}

test "a terminal that takes seconds over each frame, but never stops, pauses nothing" {
  run_as_written()
  Stdin.after(20s, "q")
  var app = app_in(0, :flying)
  start = app.own.play.game.time
  with Stdout = TricklingTerminal {} { expect run_game(edit app) == :quit }
  expect app.own.mode == :flying and app.own.play.game.time > start
}
