// The player's own night: the one that's chosen on the list, or that they're playing.
import ./flight { Steer }
import ./game { Game }
import ./night_id { NightId }
import ./nights { Night }
import ./play { Play }
import ./records { Win }

// A night begins paused, so that the player can study the tower.
pub type Mode = choosing | paused | flying | won

pub type OwnNight {
  pub readonly id: NightId,
  pub readonly night: Night,
  pub readonly play: Play,
  pub readonly mode: Mode = :choosing,
  pub readonly has_head_start: Bool = false,  // Part of this game was watched, and not flown.
}
  claim @night == @id.night() and @play.game.tower == @night.tower
  claim (@mode == :won) == @play.game.is_won

  // While the player is choosing, the night hasn't begun.
  claim if @mode == :choosing { @play.game == Game.new(@night.tower) and not @has_head_start }

pub fn OwnNight.new(id: NightId) -> OwnNight {
  night = id.night()
  OwnNight { id, play: Play.new(night.tower), night }
}

// Puts a night at dusk. The camera stays where it was, so that it turns smoothly from there.
pub fn OwnNight.set_up(edit self, id: NightId, mode: Mode) {
  proved require mode != :won

  night = id.night()
  play = Play { game: Game.new(night.tower), camera: @play.camera }
  self = OwnNight { id, night, play, mode }
}

pub fn OwnNight.set_paused(edit self, is_paused: Bool) {
  proved require @mode != :won

  @mode = if is_paused { :paused } else { :flying }
}

// Steering also ends a pause, so that no time is lost between two keys.
pub fn OwnNight.steer(edit self, arrow: Steer) {
  proved require @mode != :won

  @mode = :flying
  @play.game.steer(arrow)
}

// Gives up this game for the watched one, as it is now.
pub fn OwnNight.take_over(edit self, watched: Play) {
  proved require watched.game.tower == @night.tower and not watched.game.is_won

  @play = watched
  @has_head_start = watched.game != Game.new(@night.tower)
  @mode = :paused
}

// Returns true if this tick won the night.
pub fn OwnNight.tick(edit self) -> Bool {
  has_perched = @mode == :flying and @play.tick(is_watched: false) == some(:perched)
  if has_perched { @mode = :won }
  match @mode {
    :choosing => @play.circle_tower()
    :won => @play.circle_roof()
    :paused | :flying => @play.follow_flyer()
  }

  has_perched
}

// The win as the records would keep it, or none if it wasn't all the player's own flight.
pub fn OwnNight.win_to_record(self) -> Win? {
  if @has_head_start { return none }
  Win { time: @play.game.time, stars: @night.stars(@play.game.time) }
}
