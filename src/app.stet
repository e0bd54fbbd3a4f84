// The state of the interface, and what the player can do to it. It knows nothing about the screen.
import ./flight { Steer }
import ./game { Game }
import ./night_id { NightId, NightNumber }
import ./nights { nights }
import ./own_night { Mode, OwnNight }
import ./play { Play }
import ./record_book { RecordBook }
import ./records { Records, Win, better }
import ./watch { Watch }
import ./wild { wild_night_count }
import ./wild_row { Digit, WildRow }

pub type App {
  pub readonly own: OwnNight,
  pub readonly wild_row: WildRow,
  pub readonly book: RecordBook,
  pub readonly watch: Watch? = none,  // While there is one, the rest waits behind it.
}
  claim if @own.id is :wild(number) { number == @wild_row.number }

  // What's watched is the player's own night, which isn't flying meanwhile.
  claim if @watch is some(watch) {
    watch.play.game.tower == @own.night.tower and @own.mode != :flying
  }

  // The records, and what came of saving them, stand until the next win or save.
  claim every method except [tick, note_save] { identical(@book, old @book) }

  // A game that can set a best time has come from dusk by the player's own keys and ticks alone.
  claim every method {
    @own.has_head_start
      or @own.play.game == Game.new(@own.night.tower)
      or (not old @own.has_head_start and is_within_a_move(old @own.play.game, @own.play.game))
  }

  // Only an action can disturb what's behind the watching, or give up a night. `act` says which.
  claim every pub method except [act, note_save] { keeps_what_waits(old self, self) }
  claim every pub method except [act] { keeps_an_unwon_night(old @own, @own) }

pub type OnShow = list | own_night | watching(read Watch)

// What the player can ask for. Most of these do nothing on some screens.
// - `end_number` comes with any key but a digit, before that key's own action.
// - `proceed` goes on to whatever comes next: a night, a pause, or the end of one.
// - `go_back` takes one step: out of watching, from a flight to a pause, or from a win to the list.
// - `leave` goes to the list.
pub type Action =
  | arrow(Steer)
  | digit(Digit)
  | end_number
  | proceed
  | pause
  | go_back
  | leave
  | restart
  | watch
  | take_over

// `saved` is none if the saved records can't be read.
pub fn App.new(saved: Records? = Records.new()) -> App {
  claim result.is_at_dusk(:named(0), :choosing) and result.book.saving != :due
  claim result.book.records == (saved else Records.new())

  book = RecordBook.new(saved)
  App { own: OwnNight.new(:named(0)), wild_row: WildRow.new(book.records.next_wild_number()), book }
}

pub fn App.on_show(self) -> OnShow {
  if @watch is some(watch) { return :watching(watch) }
  if @own.mode == :choosing { :list } else { :own_night }
}

pub fn App.act(edit self, action: Action) {
  spec before = old self
  spec night = before.own.id
  spec game = before.own.play.game

  // Only taking over changes what waits behind the watching, and only these three give up a night.
  claim action == :take_over or keeps_what_waits(before, self)
  claim action is :restart | :leave | :take_over or keeps_an_unwon_night(before.own, @own)

  // This is what each action does while the player watches, and then in each of their own modes.
  claim if before.watch is some(watched) {
    spec is_over = watched.play.game.is_won
    match action {
      :go_back => @watch is none
      :proceed if is_over => @watch is none
      :proceed => @is_watching(watched.play.game, is_paused: not watched.is_paused)
      :pause => @is_watching(watched.play.game, is_paused: true)
      :take_over if not is_over => @has_taken_over(before, watched.play)
      else => identical(self, before)
    }
  } else {
    match (action, before.own.mode) {
      (:arrow(_), :choosing) => @own.mode == :choosing
      (:arrow(arrow), :paused | :flying) => @is_same_but_for(before, :flying, game.after_key(arrow))
      (:digit(_), :choosing) if night is :wild(_) => @own.mode == :choosing
      (:end_number, :choosing) => identical(self, App { ..before, wild_row: @wild_row })
        and @wild_row.number == before.wild_row.number
      (:proceed, :choosing) | (:proceed | :pause | :go_back, :flying) =>
        @is_same_but_for(before, :paused, game)
      (:proceed, :paused) => @is_same_but_for(before, :flying, game)
      (:proceed, :won) if night.next() is some(next) => @is_at_dusk(next, :paused)
      (:proceed | :go_back, :won) | (:leave, :paused | :won) => @is_at_dusk(night, :choosing)
      (:restart, :paused | :flying | :won) => @is_at_dusk(night, :paused)
      (:watch, :choosing | :paused | :won) => identical(self, App { ..before, watch: @watch })
        and @is_watching(Game.new(game.tower), is_paused: false)
      else => identical(self, before)
    }
  }

  match @on_show() {
    :list => @act_on_list(action)
    :own_night => @act_in_own_night(action)
    :watching(_) => @act_while_watching(action)
  }
}

fn App.act_on_list(edit self, action: Action) {
  proved require @on_show() is :list

  match action {
    :arrow(arrow) => @set_up(@night_beside(arrow), :choosing)
    :digit(digit) => if @own.id is :wild(_) and @wild_row.type_digit(digit) is some(number) {
      @set_up(:wild(number), :choosing)
    }
    :end_number => @wild_row.end_number()
    :proceed => @own.set_paused(true)
    :watch => @watch = Watch.new(@own.night.tower)
    :pause | :go_back | :leave | :restart | :take_over => {}
  }
}

fn App.act_in_own_night(edit self, action: Action) {
  proved require @on_show() is :own_night

  match (action, @own.mode) {
    (:arrow(arrow), :paused | :flying) => @own.steer(arrow)
    // Going back stops at a pause, since a held Esc repeats, and a split arrow looks like one.
    (:proceed | :pause | :go_back, :flying) => @own.set_paused(true)
    (:proceed, :paused) => @own.set_paused(false)
    (:proceed, :won) if @own.id.next() is some(next) => @set_up(next, :paused)
    // There's no leaving from a flight, where one stray key would cost the night.
    (:proceed | :go_back, :won) | (:leave, :paused | :won) => @set_up(@own.id, :choosing)
    (:restart, _) => @set_up(@own.id, :paused)
    (:watch, :paused | :won) => @watch = Watch.new(@own.night.tower)
    else => {}
  }
}

fn App.act_while_watching(edit self, action: Action) {
  proved require @on_show() is :watching(_)

  edit watch = @watch else panic("nothing is being watched")
  is_over = watch.play.game.is_won
  match action {
    :go_back => @watch = none
    :proceed => if is_over { @watch = none } else { watch.set_paused(not watch.is_paused) }
    :pause => watch.set_paused(true)
    :take_over => if not is_over {
      @own.take_over(watch.play)
      @watch = none
    }
    :arrow(_) | :digit(_) | :end_number | :leave | :restart | :watch => {}
  }
}

fn App.set_up(edit self, night: NightId, mode: Mode) {
  proved require mode != :won and @watch is none

  @own.set_up(night, mode)
  if night is :wild(number) { @wild_row.set_number(number) }
}

// Where an arrow leads in the list of nights.
fn App.night_beside(self, arrow: Steer) -> NightId {
  step = if arrow is :up | :left { -1 } else { 1 }
  if @own.id is :wild(number) and arrow is :left | :right {
    return :wild((number - 1 + step).floor_mod(wild_night_count) + 1)
  }

  row = if @own.id is :named(number) { Int(number) } else { nights.size }
  match NightNumber.of((row + step).floor_mod(nights.size + 1)) {
    some(number) => :named(number)
    none => :wild(@wild_row.number)
  }
}

pub fn App.tick(edit self) {
  spec before = old @own
  spec game = before.play.game
  claim @own.id == before.id and @own.has_head_start == before.has_head_start
  claim @own.play.game == if before.mode == :flying { game.after_tick() } else { game }
  claim @own.mode == before.mode or @own.play.game.is_won
  claim @watch == (old @watch)?.after_tick()

  // Every win calls for a save, and no other tick does.
  claim @book.saving
    == if @own.mode == :won and before.mode != :won { :due } else { old @book.saving }

  // Only a win with no head start changes a best time: its own night's, and never for the worse.
  claim every night: NightId {
    spec time = @own.play.game.time
    spec best = (old @book.records).best.get(night)
    if night == @own.id
        and @own.mode == :won
        and before.mode != :won
        and not before.has_head_start {
      @book.records.best.get(night) == better(best, Win { time, stars: @own.night.stars(time) })
    } else {
      @book.records.best.get(night) == best
    }
  }

  if edit @watch is some(watch) {
    watch.tick()
  } else if @own.tick() {
    @book.note_win(@own.id, @own.win_to_record())
  }
}

// Takes in the records that the file holds after a save, or none if it can't be read.
pub fn App.note_save(edit self, saved: Records?) {
  claim identical(self, App { ..old self, book: @book })
  claim @book.can_read_file == (saved is not none)
  claim every night: NightId {
    @book.records.best.get(night)
      == better((old @book.records).best.get(night), saved?.best.get(night))
  }

  // It passes for saved exactly when no best time is missing from the file.
  claim @book.saving != :due
  claim (@book.saving == :saved) == every night: NightId {
    saved?.best.get(night)?.time == @book.records.best.get(night)?.time
  }

  @book.note_save(saved)
}

// The rest are the terms that the claims above use.

spec fn is_within_a_move(before: Game, after: Game) -> Bool {
  after == before
    or after == before.after_tick()
    or Steer.all.any(arrow => after == before.after_key(arrow))
}

// A night that's under way stays the player's.
spec fn keeps_an_unwon_night(before: OwnNight, after: OwnNight) -> Bool {
  if before.mode is :choosing | :won { return true }
  after.mode != :choosing
    and after.id == before.id
    and is_within_a_move(before.play.game, after.play.game)
}

// If the player was watching, nothing but the watching has changed.
spec fn keeps_what_waits(before: App, after: App) -> Bool {
  before.watch is none
    or identical(
      (after.own, after.wild_row, after.book),
      (before.own, before.wild_row, before.book),
    )
}

spec fn App.is_at_dusk(self, night: NightId, mode: Mode) -> Bool {
  @own.id == night
    and @own.mode == mode
    and @own.play.game == Game.new(@own.night.tower)
    and @own.play.news is none
    and not @own.has_head_start
    and @watch is none
}

// The player's own night has this mode and game, and is otherwise as it was `before`. So are the
// list and the watching.
spec fn App.is_same_but_for(self, before: App, mode: Mode, game: Game) -> Bool {
  @own.id == before.own.id
    and @own.mode == mode
    and @own.play == Play { ..before.own.play, game }
    and @own.has_head_start == before.own.has_head_start
    and @wild_row == before.wild_row
    and @watch == before.watch
}

spec fn App.is_watching(self, game: Game, is_paused: Bool) -> Bool {
  @watch is some(watch) and watch.play.game == game and watch.is_paused == is_paused
}

spec fn App.has_taken_over(self, before: App, watched: Play) -> Bool {
  @own.id == before.own.id
    and @own.mode == :paused
    and @own.play == watched
    and @own.has_head_start == (watched.game != Game.new(watched.game.tower))
    and @wild_row == before.wild_row
    and @watch is none
}
