// The state of the interface, and what the player can do to it. It knows nothing about the screen.
import ./flight { Steer }
import ./game { Game }
import ./night_id { NightId, NightNumber }
import ./nights { Night, nights }
import ./play { Play }
import ./record_book { RecordBook }
import ./records { Records, Win, better }
import ./watch { Watch }
import ./wild { wild_night_count }
import ./wild_row { Digit, WildRow }

// A night begins paused, so that the player can study the tower.
pub type Mode = choosing | paused | flying | won

pub type App {
  pub readonly night_id: NightId,
  pub readonly night: Night,
  pub readonly play: Play,  // While the player is choosing, this is the night that's on show.
  pub readonly mode: Mode = :choosing,
  pub readonly has_head_start: Bool = false,  // Part of this game was watched, and not flown.
  pub readonly wild_row: WildRow,
  pub readonly book: RecordBook,
  pub readonly watch: Watch? = none,  // While there is one, the rest waits behind it.
}
  claim @night == @night_id.night() and @play.game.tower == @night.tower
  claim if @night_id is :wild(number) { number == @wild_row.number }
  claim (@mode == :won) == @play.game.is_won

  // While the player is choosing, the night on show hasn't begun.
  claim if @mode == :choosing {
    @play.game == Game.new(@play.game.tower) and not @has_head_start
  }

  // What's watched is the player's own night, and nothing in that changes unless they take over.
  claim if @watch is some(watch) {
    watch.play.game.tower == @play.game.tower and @mode != :flying
  }
  claim every method except [note_save, take_over] {
    (old @watch) is none or identical(self, App { ..old self, watch: @watch })
  }

  // A game that can set a best time has come from dusk by the player's own keys and ticks alone.
  claim every method {
    @has_head_start
      or @play.game == Game.new(@play.game.tower)
      or (not old @has_head_start and is_within_a_move(old @play.game, @play.game))
  }

  // The records, and what came of saving them, stand until the next win or save.
  claim every method except [tick, note_save] { identical(@book, old @book) }

  // A night that isn't won yet stays the player's, unless they ask for one of these three by name.
  claim every pub method except [restart, leave_night, take_over] {
    if (old @mode) is :paused | :flying {
      @mode != :choosing
        and @night_id == old @night_id
        and is_within_a_move(old @play.game, @play.game)
    }
  }

spec fn App.is_at_dusk(self, night_id: NightId, mode: Mode) -> Bool {
  @night_id == night_id
    and @mode == mode
    and @play.game == Game.new(@play.game.tower)
    and @play.news is none
    and not @has_head_start
    and @watch is none
}

spec fn is_within_a_move(before: Game, after: Game) -> Bool {
  after == before
    or after == before.after_tick()
    or Steer.all.any(arrow => after == before.after_key(arrow))
}

// `saved` is none if the saved records can't be read.
pub fn App.new(saved: Records? = Records.new()) -> App {
  claim result.is_at_dusk(:named(0), :choosing) and result.book.saving != :due
  claim result.book.records == (saved else Records.new())

  book = RecordBook.new(saved)
  App {
    night_id: :named(0),
    night: nights[0],
    play: Play.new(nights[0].tower),
    wild_row: WildRow.new(book.records.next_wild_number()),
    book,
  }
}

fn App.set_up(edit self, night_id: NightId, mode: Mode) {
  proved require mode != :won and @watch is none

  @night_id = night_id
  if night_id is :wild(number) { @wild_row.set_number(number) }
  @night = night_id.night()
  @mode = mode

  // The camera stays where it was, so that it turns smoothly to the new night.
  @play = Play { game: Game.new(@night.tower), camera: @play.camera }
  @has_head_start = false
}

pub fn App.restart(edit self) {
  claim if old @mode == :choosing or (old @watch) is not none {
    identical(self, old self)
  } else {
    @is_at_dusk(old @night_id, :paused)
  }

  if @mode != :choosing and @watch is none { @set_up(@night_id, :paused) }
}

// Goes to the list of nights, but never from a flight, where one stray key would cost the night.
pub fn App.leave_night(edit self) {
  claim if (old @mode) is :paused | :won and (old @watch) is none {
    @is_at_dusk(old @night_id, :choosing)
  } else {
    identical(self, old self)
  }

  if @mode is :paused | :won and @watch is none { @set_up(@night_id, :choosing) }
}

pub fn App.begin_watching(edit self) {
  claim identical(self, App { ..old self, watch: @watch })
  claim if @mode == :flying or (old @watch) is not none {
    @watch == old @watch
  } else {
    @watch is some(watch) and watch.play.game == Game.new(@play.game.tower) and not watch.is_paused
  }

  if @mode != :flying and @watch is none { @watch = Watch.new(@play.game.tower) }
}

// Gives up the player's own night for the watched one, as it is now.
pub fn App.take_over(edit self) {
  claim if (old @watch) is some(watched) and not watched.play.game.is_won {
    identical(self, App {
      ..old self,
      play: watched.play,
      has_head_start: watched.play.game != Game.new(watched.play.game.tower),
      mode: :paused,
      watch: none,
    })
  } else {
    identical(self, old self)
  }

  watch = @watch else return
  if watch.play.game.is_won { return }
  @play = watch.play
  @has_head_start = @play.game != Game.new(@play.game.tower)
  @mode = :paused
  @watch = none
}

pub fn App.pause(edit self) {
  claim if (old @watch) is some(before) {
    @watch is some(watch) and watch.is_paused and watch.play.game == before.play.game
  } else if old @mode == :flying {
    identical(self, App { ..old self, mode: :paused })
  } else {
    identical(self, old self)
  }

  if edit @watch is some(watch) { watch.set_paused(true) }
  if @mode == :flying { @mode = :paused }
}

// Takes one step back: out of watching, from a flight to a pause, or from a win to the list. It
// stops at a pause, since a held Esc repeats, and an arrow that arrives in pieces looks like one.
pub fn App.go_back(edit self) {
  claim if (old @watch) is not none {
    @watch is none
  } else if old @mode == :flying {
    identical(self, App { ..old self, mode: :paused })
  } else if old @mode == :won {
    @is_at_dusk(old @night_id, :choosing)
  } else {
    identical(self, old self)
  }

  if @watch is not none {
    @watch = none
  } else if @mode == :flying {
    @pause()
  } else if @mode == :won {
    @leave_night()
  }
}

// Goes on to whatever comes next: a night, a pause, or the end of one.
pub fn App.proceed(edit self) {
  claim match old @mode {
    _ if (old @watch) is some(before) => if before.play.game.is_won {
      @watch is none
    } else {
      @watch is some(watch)
        and watch.is_paused != before.is_paused
        and watch.play.game == before.play.game
    }
    :choosing | :flying => identical(self, App { ..old self, mode: :paused })
    :paused => identical(self, App { ..old self, mode: :flying })
    :won if (old @night_id).next() is some(next) => @is_at_dusk(next, :paused)
    :won => @is_at_dusk(old @night_id, :choosing)
  }

  if edit @watch is some(watch) {
    if watch.play.game.is_won { @watch = none } else { watch.set_paused(not watch.is_paused) }
    return
  }

  match @mode {
    :choosing | :flying => @mode = :paused
    :paused => @mode = :flying
    :won if @night_id.next() is some(next) => @set_up(next, :paused)
    :won => @leave_night()
  }
}

// Where an arrow leads in the list of nights.
fn App.night_beside(self, arrow: Steer) -> NightId {
  step = if arrow is :up | :left { -1 } else { 1 }
  if @night_id is :wild(number) and arrow is :left | :right {
    return :wild((number - 1 + step).floor_mod(wild_night_count) + 1)
  }

  row = if @night_id is :named(number) { Int(number) } else { nights.size }
  match NightNumber.of((row + step).floor_mod(nights.size + 1)) {
    some(number) => :named(number)
    none => :wild(@wild_row.number)
  }
}

pub fn App.type_digit(edit self, digit: Digit) {
  claim if old @mode == :choosing and (old @night_id) is :wild(_) {
    @mode == :choosing
  } else {
    identical(self, old self)
  }

  if @mode != :choosing or @watch is not none or @night_id is :named(_) { return }
  if @wild_row.type_digit(digit) { @set_up(:wild(@wild_row.number), :choosing) }
}

// The next digit will start a new number.
pub fn App.end_number(edit self) {
  claim identical(self, App { ..old self, wild_row: @wild_row })
  claim @wild_row.number == old @wild_row.number

  if @watch is none { @wild_row.end_number() }
}

pub fn App.press_arrow(edit self, arrow: Steer) {
  claim match old @mode {
    _ if (old @watch) is not none => identical(self, old self)
    :choosing => @mode == :choosing
    :paused | :flying => identical(self, App {
      ..old self,
      mode: :flying,
      play: Play { ..old @play, game: (old @play.game).after_key(arrow) },
    })
    :won => identical(self, old self)
  }

  if @watch is not none { return }
  match @mode {
    :choosing => @set_up(@night_beside(arrow), :choosing)
    // Steering also ends a pause, so that no time is lost between two keys.
    :paused | :flying => {
      @mode = :flying
      @play.game.steer(arrow)
    }
    :won => {}
  }
}

pub fn App.tick(edit self) {
  claim @night_id == old @night_id and @has_head_start == old @has_head_start
  claim @play.game
    == if old @mode == :flying { (old @play.game).after_tick() } else { old @play.game }
  claim @mode == old @mode or @play.game.is_won
  claim @watch == (old @watch)?.after_tick()

  // Every win calls for a save, and no other tick does.
  claim @book.saving == if @mode == :won and old @mode != :won { :due } else { old @book.saving }

  // Only a win with no head start changes a best time: its own night's, and never for the worse.
  claim every night: NightId {
    spec best = (old @book.records).best.get(night)
    if night == @night_id and @mode == :won and old @mode != :won and not old @has_head_start {
      @book.records.best.get(night)
        == better(best, Win { time: @play.game.time, stars: @night.stars(@play.game.time) })
    } else {
      @book.records.best.get(night) == best
    }
  }

  if edit @watch is some(watch) { return watch.tick() }
  if @mode == :flying and @play.tick(is_watched: false) == some(:perched) {
    @mode = :won
    win = Win { time: @play.game.time, stars: @night.stars(@play.game.time) }
    @book.note_win(@night_id, if @has_head_start { none } else { win })
  }

  match @mode {
    :choosing => @play.circle_tower()
    :won => @play.circle_roof()
    :paused | :flying => @play.follow_flyer()
  }
}

// Takes in the records that the file holds after a save, or none if it can't be read.
pub fn App.note_save(edit self, saved: Records?) {
  claim identical(self, App { ..old self, book: @book })
  claim @book.can_read_file == (saved is not none)

  claim every night: NightId {
    @book.records.best.get(night)
      == better((old @book.records).best.get(night), saved?.best.get(night))
  }

  // It passes for saved exactly when no best time is missing from the file.
  claim @book.saving != :due
  claim (@book.saving == :saved) == every night: NightId {
    saved?.best.get(night)?.time == @book.records.best.get(night)?.time
  }

  @book.note_save(saved)
}
