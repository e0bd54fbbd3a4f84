// The state of the interface, and what the player can do to it. It knows nothing about the screen.
import ./flight { Steer }
import ./game { Game }
import ./night_id { NightId, NightNumber }
import ./nights { nights }
import ./own_night { Mode, OwnNight }
import ./play { Play }
import ./record_book { RecordBook }
import ./records { Records, Win, better }
import ./watch { Watch }
import ./wild { wild_night_count }
import ./wild_row { Digit, WildRow }

pub type App {
  pub readonly own: OwnNight,
  pub readonly wild_row: WildRow,
  pub readonly book: RecordBook,
  pub readonly watch: Watch? = none,  // While there is one, the rest waits behind it.
}
  claim if @own.id is :wild(number) { number == @wild_row.number }

  // What's watched is the player's own night, and nothing in that changes unless they take over.
  claim if @watch is some(watch) {
    watch.play.game.tower == @own.play.game.tower and @own.mode != :flying
  }
  claim every method except [note_save, take_over] {
    (old @watch) is none or identical(self, App { ..old self, watch: @watch })
  }

  // A game that can set a best time has come from dusk by the player's own keys and ticks alone.
  claim every method {
    @own.has_head_start
      or @own.play.game == Game.new(@own.play.game.tower)
      or (not old @own.has_head_start and is_within_a_move(old @own.play.game, @own.play.game))
  }

  // The records, and what came of saving them, stand until the next win or save.
  claim every method except [tick, note_save] { identical(@book, old @book) }

  // A night that isn't won yet stays the player's, unless they ask for one of these three by name.
  claim every pub method except [restart, leave_night, take_over] {
    if (old @own.mode) is :paused | :flying {
      @own.mode != :choosing
        and @own.id == old @own.id
        and is_within_a_move(old @own.play.game, @own.play.game)
    }
  }

spec fn App.is_at_dusk(self, night_id: NightId, mode: Mode) -> Bool {
  @own.id == night_id
    and @own.mode == mode
    and @own.play.game == Game.new(@own.play.game.tower)
    and @own.play.news is none
    and not @own.has_head_start
    and @watch is none
}

// Whether all is as it was `before`, except that the player's own night has this mode and game.
spec fn App.is_same_but_for(self, before: App, mode: Mode, game: Game) -> Bool {
  @own.mode == mode
    and @own.play == Play { ..before.own.play, game }
    and @own.id == before.own.id
    and @own.has_head_start == before.own.has_head_start
    and @wild_row == before.wild_row
    and @watch == before.watch
}

spec fn is_within_a_move(before: Game, after: Game) -> Bool {
  after == before
    or after == before.after_tick()
    or Steer.all.any(arrow => after == before.after_key(arrow))
}

// `saved` is none if the saved records can't be read.
pub fn App.new(saved: Records? = Records.new()) -> App {
  claim result.is_at_dusk(:named(0), :choosing) and result.book.saving != :due
  claim result.book.records == (saved else Records.new())

  book = RecordBook.new(saved)
  App { own: OwnNight.new(:named(0)), wild_row: WildRow.new(book.records.next_wild_number()), book }
}

fn App.set_up(edit self, night_id: NightId, mode: Mode) {
  proved require mode != :won and @watch is none

  @own.set_up(night_id, mode)
  if night_id is :wild(number) { @wild_row.set_number(number) }
}

pub fn App.restart(edit self) {
  claim if old @own.mode == :choosing or (old @watch) is not none {
    identical(self, old self)
  } else {
    @is_at_dusk(old @own.id, :paused)
  }

  if @own.mode != :choosing and @watch is none { @set_up(@own.id, :paused) }
}

// Goes to the list of nights, but never from a flight, where one stray key would cost the night.
pub fn App.leave_night(edit self) {
  claim if (old @own.mode) is :paused | :won and (old @watch) is none {
    @is_at_dusk(old @own.id, :choosing)
  } else {
    identical(self, old self)
  }

  if @own.mode is :paused | :won and @watch is none { @set_up(@own.id, :choosing) }
}

pub fn App.begin_watching(edit self) {
  claim identical(self, App { ..old self, watch: @watch })
  claim if @own.mode == :flying or (old @watch) is not none {
    @watch == old @watch
  } else {
    @watch is some(watch)
      and watch.play.game == Game.new(@own.play.game.tower)
      and not watch.is_paused
  }

  if @own.mode != :flying and @watch is none { @watch = Watch.new(@own.play.game.tower) }
}

// Gives up the player's own night for the watched one, as it is now.
pub fn App.take_over(edit self) {
  claim if (old @watch) is some(watched) and not watched.play.game.is_won {
    identical(self, App { ..old self, own: @own, watch: none })
      and @own.id == old @own.id
      and @own.play == watched.play
      and @own.has_head_start == (watched.play.game != Game.new(watched.play.game.tower))
      and @own.mode == :paused
  } else {
    identical(self, old self)
  }

  watch = @watch else return
  if watch.play.game.is_won { return }
  @own.take_over(watch.play)
  @watch = none
}

pub fn App.pause(edit self) {
  claim if (old @watch) is some(before) {
    @watch is some(watch) and watch.is_paused and watch.play.game == before.play.game
  } else if old @own.mode == :flying {
    @is_same_but_for(old self, :paused, old @own.play.game)
  } else {
    identical(self, old self)
  }

  if edit @watch is some(watch) { watch.set_paused(true) }
  if @own.mode == :flying { @own.set_paused(true) }
}

// Takes one step back: out of watching, from a flight to a pause, or from a win to the list. It
// stops at a pause, since a held Esc repeats, and an arrow that arrives in pieces looks like one.
pub fn App.go_back(edit self) {
  claim if (old @watch) is not none {
    @watch is none
  } else if old @own.mode == :flying {
    @is_same_but_for(old self, :paused, old @own.play.game)
  } else if old @own.mode == :won {
    @is_at_dusk(old @own.id, :choosing)
  } else {
    identical(self, old self)
  }

  if @watch is not none {
    @watch = none
  } else if @own.mode == :flying {
    @pause()
  } else if @own.mode == :won {
    @leave_night()
  }
}

// Goes on to whatever comes next: a night, a pause, or the end of one.
pub fn App.proceed(edit self) {
  claim match old @own.mode {
    _ if (old @watch) is some(before) => if before.play.game.is_won {
      @watch is none
    } else {
      @watch is some(watch)
        and watch.is_paused != before.is_paused
        and watch.play.game == before.play.game
    }
    :choosing | :flying => @is_same_but_for(old self, :paused, old @own.play.game)
    :paused => @is_same_but_for(old self, :flying, old @own.play.game)
    :won if (old @own.id).next() is some(next) => @is_at_dusk(next, :paused)
    :won => @is_at_dusk(old @own.id, :choosing)
  }

  if edit @watch is some(watch) {
    if watch.play.game.is_won { @watch = none } else { watch.set_paused(not watch.is_paused) }
    return
  }

  match @own.mode {
    :choosing | :flying => @own.set_paused(true)
    :paused => @own.set_paused(false)
    :won if @own.id.next() is some(next) => @set_up(next, :paused)
    :won => @leave_night()
  }
}

// Where an arrow leads in the list of nights.
fn App.night_beside(self, arrow: Steer) -> NightId {
  step = if arrow is :up | :left { -1 } else { 1 }
  if @own.id is :wild(number) and arrow is :left | :right {
    return :wild((number - 1 + step).floor_mod(wild_night_count) + 1)
  }

  row = if @own.id is :named(number) { Int(number) } else { nights.size }
  match NightNumber.of((row + step).floor_mod(nights.size + 1)) {
    some(number) => :named(number)
    none => :wild(@wild_row.number)
  }
}

pub fn App.type_digit(edit self, digit: Digit) {
  claim if old @own.mode == :choosing and (old @own.id) is :wild(_) {
    @own.mode == :choosing
  } else {
    identical(self, old self)
  }

  if @own.mode != :choosing or @watch is not none or @own.id is :named(_) { return }
  if @wild_row.type_digit(digit) is some(number) { @set_up(:wild(number), :choosing) }
}

// The next digit will start a new number.
pub fn App.end_number(edit self) {
  claim identical(self, App { ..old self, wild_row: @wild_row })
  claim @wild_row.number == old @wild_row.number

  if @watch is none { @wild_row.end_number() }
}

pub fn App.press_arrow(edit self, arrow: Steer) {
  claim match old @own.mode {
    _ if (old @watch) is not none => identical(self, old self)
    :choosing => @own.mode == :choosing
    :paused | :flying => @is_same_but_for(old self, :flying, (old @own.play.game).after_key(arrow))
    :won => identical(self, old self)
  }

  if @watch is not none { return }
  match @own.mode {
    :choosing => @set_up(@night_beside(arrow), :choosing)
    :paused | :flying => @own.steer(arrow)
    :won => {}
  }
}

pub fn App.tick(edit self) {
  claim @own.id == old @own.id and @own.has_head_start == old @own.has_head_start
  claim @own.play.game
    == if old @own.mode == :flying { (old @own.play.game).after_tick() } else { old @own.play.game }
  claim @own.mode == old @own.mode or @own.play.game.is_won
  claim @watch == (old @watch)?.after_tick()

  // Every win calls for a save, and no other tick does.
  claim @book.saving
    == if @own.mode == :won and old @own.mode != :won { :due } else { old @book.saving }

  // Only a win with no head start changes a best time: its own night's, and never for the worse.
  claim every night: NightId {
    spec best = (old @book.records).best.get(night)
    if night == @own.id
        and @own.mode == :won
        and old @own.mode != :won
        and not old @own.has_head_start {
      @book.records.best.get(night) == better(best, Win {
        time: @own.play.game.time,
        stars: @own.night.stars(@own.play.game.time),
      })
    } else {
      @book.records.best.get(night) == best
    }
  }

  if edit @watch is some(watch) { return watch.tick() }
  if @own.tick() { @book.note_win(@own.id, @own.win_to_record()) }
}

// Takes in the records that the file holds after a save, or none if it can't be read.
pub fn App.note_save(edit self, saved: Records?) {
  claim identical(self, App { ..old self, book: @book })
  claim @book.can_read_file == (saved is not none)

  claim every night: NightId {
    @book.records.best.get(night)
      == better((old @book.records).best.get(night), saved?.best.get(night))
  }

  // It passes for saved exactly when no best time is missing from the file.
  claim @book.saving != :due
  claim (@book.saving == :saved) == every night: NightId {
    saved?.best.get(night)?.time == @book.records.best.get(night)?.time
  }

  @book.note_save(saved)
}
