// Helpers that set up a night and fly it, for the tests of everything that shows an App.
import ./game { Landing }
import ./pilot { keys_for, read_route, routes }

// A night that has just been begun from the list, and so is paused.
pub fn app_at_dusk(night: NightNumber) -> App {
  var app = app_in(night, :choosing)
  app.act(:proceed)
  app
}

// A night in any mode. In flight or in a pause, the first flyer is gliding to the right with three
// wingbeats. After the usual 12 ticks it has just left its takeoff point, and the clock reads
// 0:00.5. A win was flown by the night's route, and has been saved.
pub fn app_in(night: NightNumber, mode: Mode, glide_ticks: Size = 12) -> App {
  var app = App.new()
  for _ in 0..night { app.act(:arrow(:down)) }
  if mode != :choosing { app.act(:proceed) }
  match mode {
    :choosing => {}
    :flying | :paused => {
      app.act(:arrow(:right))
      for _ in 0..glide_ticks { app.tick() }
      if mode == :paused { app.act(:proceed) }
    }
    :won => {
      fly_route(edit app, routes[night])
      app.tick()
      app.note_save(app.book.records)
    }
  }

  expect app.own.id == :named(night) and app.own.mode == mode
  app
}

// How the game's next tick will end the flight, if it does.
pub fn landing_in_a_tick(game: Game) -> Landing? {
  var next = copy game
  next.tick()
}

// Flies a route, ending any pause first. It stops one tick short of a win, so that the caller can
// choose what runs that tick.
pub fn fly_route(edit app: App, route: Str) {
  fly_route_by(edit app, route, (edit steered, key) => steered.act(:arrow(key)))
}

// The same, with the caller's own way of pressing an arrow.
pub fn fly_route_by(edit app: App, route: Str, press: fn(edit App, Steer)) {
  if app.own.mode == :paused { app.act(:proceed) }
  for aim in read_route(app.own.play.game, route) {
    flyer = app.own.play.game.flight.flyer
    while app.own.play.game.flight.flyer == flyer {
      for key in keys_for(app.own.play.game, aim) { press(edit app, key) }
      if landing_in_a_tick(app.own.play.game) == some(:perched) { return }
      expect app.own.mode == :flying
      app.tick()
    }
  }
}
