// A player who wins from any position, slowly, by leaping only between neighbors in the tower's
// list of ledges. It lifts the heavy gargoyles home first, and then carries the rest.
import ./game { Game }
import ./gargoyle { Gargoyle }
import ./pilot { Aim, fly }
import ./tower { roof_owner }

// The heaviest gargoyle that can climb by itself, and so the best one for lifting the heavy ones.
fn lifter(game: Game) -> Gargoyle {
  climbers = game.tower.ledges.map(ledge => ledge.owner).filter(owner => not owner.is_heavy())
  climbers.max_by(climber => climber.weight) else panic("everyone is heavy")
}

pub fn play_to_the_end(edit game: Game) {
  while not game.is_won and game.tick() is none {}
  for _ in 0..500 {
    if game.is_won { return }
    if game.flight.flyer.is_heavy() { move_heavy_flyer(edit game) } else { run_errand(edit game) }
  }
}

fn takeoff_ledge(game: Game) -> Size {
  game.tower.ledges.find_where(ledge => ledge.bearing() == game.flight.bearing)
    else panic("the flyer has left its takeoff point")
}

fn flyers_home(game: Game) -> Size {
  game.tower.ledges.find_where(ledge => ledge.owner == game.flight.flyer)
    else panic("the flyer lives on the roof")
}

// Climbs, and drops back on the ledge that the flyer left.
fn bounce(edit game: Game) {
  _ = fly(edit game, Aim { ledge: takeoff_ledge(game), climbs: true })
}

// Leaps one ledge nearer to `goal`, or returns false if the flyer can't make it.
fn step_toward(edit game: Game, goal: Size) -> Bool {
  from = takeoff_ledge(game)
  ledge = from + (goal - from).sign()
  var trial = game
  if fly(edit trial, Aim { ledge, climbs: true }) == :bumped(ledge) or trial.is_won {
    game = trial
    return true
  }

  false
}

fn move_heavy_flyer(edit game: Game) {
  home = flyers_home(game)
  if step_toward(edit game, home) {
    // Take off again at once, unless this is home, so that whoever was here gets their ledge back.
    if takeoff_ledge(game) != home { bounce(edit game) }
    return
  }

  // Trade bumps with a weighty partner to gain height. A light one has to go and fetch the lifter.
  bounce(edit game)
  if game.flight.flyer.weight >= lifter(game).weight { bounce(edit game) }
}

fn run_errand(edit game: Game) {
  goal = errand(game)
  loop {
    if not step_toward(edit game, goal) { panic("a light gargoyle can't get to the next ledge") }
    if game.is_won or takeoff_ledge(game) == goal { return }
    bounce(edit game)
  }
}

// Where a light flyer should land next.
fn errand(game: Game) -> Size {
  strays =
    game.sitters.filter(sitter => { game.tower.ledges[seat_of(game, sitter)].owner != sitter })

  if strays.first_where(stray => stray.is_heavy()) is some(heavy) {
    return seat_of(game, if game.flight.flyer == lifter(game) { heavy } else { lifter(game) })
  }

  if game.flight.flyer != roof_owner { return flyers_home(game) }
  if strays.first() is some(stray) { seat_of(game, stray) } else { game.sitters.size - 1 }
}

fn seat_of(game: Game, gargoyle: Gargoyle) -> Size {
  game.sitters.find(gargoyle) else panic("{gargoyle.title} isn't on a ledge")
}
