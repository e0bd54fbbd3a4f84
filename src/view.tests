// A Session runs the view with no terminal.
import ./flight { Steer }
import ./nights { nights }
import ./pilot { keys_for, read_route, routes }

table arrow(steer: Steer) -> Str {
  :up    => "\x1b[A"
  :down  => "\x1b[B"
  :right => "\x1b[C"
  :left  => "\x1b[D"
}

type Player { app: App, session: ui.Session }

fn Player.at_menu(size: (Int, Int) = (80, 24)) -> Player {
  var player = Player { app: App.new(), session: ui.Session.new(size) }
  _ = player.screen()
  player
}

// A player at the start of the first night.
fn Player.new(size: (Int, Int) = (80, 24)) -> Player {
  var player = Player.at_menu(size)
  player.press(" ")
  player
}

fn Player.screen(edit self) -> Text {
  @session.render((edit provider) => with ui.View = edit provider { show(edit @app) }).text()
}

fn Player.press(edit self, keys: Str) {
  @session.send_keys(keys)
  _ = @screen()
}

fn Player.wait(edit self, ticks: Int) {
  for _ in 0..ticks {
    @session.advance(tick_time)
    _ = @screen()
  }
}

// Flies a route with the arrow keys. To stay quick, it draws the screen only when it presses one.
fn Player.fly(edit self, route: Str) {
  if @app.mode == :paused { @press(" ") }
  for leap in read_route(@app.game, route) {
    flyer = @app.game.flight.flyer
    while @app.game.flight.flyer == flyer and not @app.game.is_won {
      for key in keys_for(@app.game, leap) { @press(arrow(key)) }
      @app.tick()
    }
  }
}

test "a night waits for the player, and shows its hint" {
  var player = Player.new()
  player.wait(5)
  expect player.app.game.time == 0s
  expect player.screen().contains("PAUSED") and player.screen().contains("press down")
}

test "space starts and stops the clock" {
  var player = Player.new()
  player.press(" ")
  player.wait(25)
  player.press(" ")
  player.wait(25)
  expect player.screen().contains("0:01.0")
}

test "h, j, k and l do what the arrows do" {
  (letter, steer) = each(("h", Steer.left), ("j", Steer.down), ("k", Steer.up), ("l", Steer.right))
  var by_letter = Player.new(), by_arrow = Player.new()
  by_letter.press("h{letter}")
  by_arrow.press("h{arrow(steer)}")
  expect by_letter.app == by_arrow.app and by_letter.app.mode == :flying
}

test "the panel counts the wingbeats that are left" {
  var player = Player.new()
  player.press(arrow(:up))
  expect player.screen().contains("2 Wisp") and player.screen().contains("◆ ◆ ◆ ◇")
}

test "the panel says where the flyer is heading, and what came of it" {
  var player = Player.new()
  expect player.screen().contains("Heading for ledge 4")
  expect player.screen().contains("to send Fenn up 0.4 storeys")
  player.press(arrow(:right))
  expect player.screen().contains("Heading for the ground")
  player.wait(70)
  expect player.screen().contains("Missed!")
  player.fly("2")
  expect player.screen().contains("Wisp is home.")
  player.fly("2")
  expect player.screen().contains("Wisp was home!")
  player.fly("2 4 3^")
  expect player.screen().contains("The roof is open")
}

test "the first night can be won with the arrow keys, and r begins it again" {
  var player = Player.new()
  player.fly(routes[0])
  expect player.screen().contains("home 3/3") and player.screen().contains("Everyone is home!  ★★★")
  player.press("r")
  expect player.screen().contains("home 0/3") and player.app.game.time == 0s
}

test "misses can cost a star" {
  var player = Player.new()
  for _ in 0..2 {
    player.press(arrow(:right))
    player.wait(70)
  }

  player.fly(routes[0])
  expect player.screen().contains("★★☆") and player.screen().contains("with 2 misses")
}

test "the arrows choose a night, and Esc goes back to the list" {
  var player = Player.at_menu()
  player.press(arrow(:up) + "\r")
  expect player.screen().contains("Night 6: Full House")
  player.press("\x1b")
  player.press(arrow(:down) + arrow(:down) + " ")
  expect player.screen().contains("Night 2: The Spire")
}

test "each win leads to the next night, and the last to the list of best times" {
  var player = Player.new()
  for route in routes {
    player.fly(route)
    player.press(" ")
  }

  expect player.app.mode == :choosing and player.screen().count("★★★") == nights.size
}

test "only a faster win replaces the best time" {
  var player = Player.new(), times = List<Duration>()
  for route in ["2^ 4^ 3^ 3^", routes[0], "2^ 4 3^ 3^"] {
    player.fly(route)
    times.push(player.app.game.time)
    expect player.app.best_times.get(0) == times.min()
    player.press("r")
  }

  expect times[1] < times[2] < times[0]
}

test "each hint can be read to its end on the smallest screen" {
  number = each(0..nights.size)
  var player = Player.at_menu((min_columns, min_rows))
  player.press(arrow(:down).repeat(number) + " ")
  lines = draw_panel(player.app, min_rows - 2).text().lines().map(line => Text(line.trim()))
  expect lines.join(" ").contains(nights[number].hint)
}

test "any keys can be pressed, at any time" (choices: List<(u8, u8)>) {
  var player = Player.at_menu()
  for (choice, wait) in choices.first_items(30) {
    events = player.session.active_events()
    player.session.send_event(events[choice % events.size])
    _ = player.screen()
    for _ in 0..wait { player.app.tick() }
    expect (player.app.mode == :won) == player.app.game.is_won
  }
}

test "the game stands still while the terminal is too small" {
  var player = Player.new()
  player.press(" ")
  player.session.resize((60, 20))
  expect player.screen().contains("at least 72 by 23")
  player.wait(10)
  expect player.app.game.time == 0s
  player.press("q")
  expect player.session.has_quit()
}

test "a screen of any size can be drawn" (columns: u8, rows: u8) {
  var player = Player.new((Int(columns), Int(rows)))
  player.press(" ")
  player.wait(1)
}
