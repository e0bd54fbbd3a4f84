// The state of the interface, and what the player can do to it. It knows nothing about the screen.
import ./camera { Camera }
import ./flight { Steer }
import ./game { Game, Landing }
import ./nights { Night, nights }

pub type NightNumber = Int where 0 <= it < nights.size

// A night begins paused, so that the player can study the tower.
pub type Mode = choosing | paused | flying | won

pub type App {
  pub readonly night_number: NightNumber,
  pub readonly game: Game,  // While the player is choosing, this is the night that's on show.
  pub readonly camera: Camera,
  pub readonly mode: Mode = :choosing,
  pub readonly last_landing: Landing? = none,
  pub readonly best_times: Map<NightNumber, Duration> = Map(),
}

pub fn App.new() -> App {
  game = Game.new(nights[0].tower)
  App { night_number: 0, camera: Camera.on(game.flight), game }
}

pub fn App.night(self) -> read Night { nights[@night_number] }

fn App.set_up(edit self, night_number: NightNumber, mode: Mode) {
  @night_number = night_number
  @game = Game.new(nights[night_number].tower)
  @mode = mode
  @last_landing = none
}

pub fn App.restart(edit self) {
  if @mode != :choosing { @set_up(@night_number, :paused) }
}

pub fn App.leave_night(edit self) { @set_up(@night_number, :choosing) }

// Goes on to whatever comes next: a night, a pause, or the end of one.
pub fn App.proceed(edit self) {
  match @mode {
    :choosing | :flying => @mode = :paused
    :paused => @mode = :flying
    :won if NightNumber.of(@night_number + 1) is some(next) => @set_up(next, :paused)
    :won => @leave_night()
  }
}

pub fn App.press_arrow(edit self, arrow: Steer) {
  match @mode {
    :choosing => {
      step = if arrow is :up | :left { -1 } else { 1 }
      @set_up((@night_number + step).floor_mod(nights.size), :choosing)
    }
    // Steering also ends a pause, so that no time is lost between two keys.
    :paused | :flying => {
      @mode = :flying
      @game.steer(arrow)
    }
    :won => {}
  }
}

pub fn App.tick(edit self) {
  if @mode == :flying and @game.tick() is some(landing) {
    @last_landing = landing
    if landing == :perched { @win() }
  }

  match @mode {
    :choosing => @camera.circle(@game.tower.roof_height() * 3 / 4)
    :won => @camera.circle(@game.tower.roof_height())
    :paused | :flying => @camera.follow(@game.flight)
  }
}

fn App.win(edit self) {
  @mode = :won
  edit best = @best_times.get_or_insert(@night_number, @game.time)
  if @game.time < best { best = @game.time }
}
