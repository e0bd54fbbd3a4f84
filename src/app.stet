// The state of the interface, and what the player can do to it. It knows nothing about the screen.
import ./camera { Camera }
import ./flight { Steer }
import ./game { Game, Landing }
import ./nights { Night, nights }

pub type NightNumber = Int where 0 <= it < nights.size

// A night begins paused, so that the player can study the tower.
pub type Mode = paused | flying | won

pub type App {
  pub readonly night_number: NightNumber,
  pub readonly game: Game,
  pub readonly camera: Camera,
  pub readonly mode: Mode = :paused,
  pub readonly last_landing: Landing? = none,
}

pub fn App.new(night_number: NightNumber = 0) -> App {
  game = Game.new(nights[night_number].tower)
  App { night_number, camera: Camera.on(game.flight), game }
}

pub fn App.night(self) -> read Night { nights[@night_number] }

pub fn App.restart(edit self) { self = App.new(@night_number) }

pub fn App.toggle_pause(edit self) {
  match @mode {
    :paused => @mode = :flying
    :flying => @mode = :paused
    :won => {}
  }
}

// Steering also ends a pause, so that no time is lost between two keys.
pub fn App.steer(edit self, steer: Steer) {
  if @mode == :paused { @mode = :flying }
  if @mode == :flying { @game.steer(steer) }
}

pub fn App.tick(edit self) {
  if @mode == :flying and @game.tick() is some(landing) {
    @last_landing = landing
    if landing == :perched { @mode = :won }
  }

  @camera.follow(@game.flight)
}
