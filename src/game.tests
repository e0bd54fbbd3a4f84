// Single landings. never_stuck.tests shows that a whole night can always be won.
import ./flight { bay_width, storey_height }
import ./nights { nights }

// Clink is above Moss's ledge, and Moss above Clink's, one bay to the right.
const two_ledges = Tower {
  ledges: [Ledge { bay: 0, storey: 1, owner: :moss }, Ledge { bay: 1, storey: 2, owner: :clink }],
  sitters_at_dusk: [:clink, :moss],
  first_flyer: :pip,
}

// A game in any position, with the flyer taking off from a ledge. Only this module can build one.
pub fn game_with(
  tower: Tower,
  sitters: [Gargoyle],
  flyer: Gargoyle,
  ledge: Size,
  speed: Int,
) -> Game {
  takeoff = tower.ledges[ledge]
  Game { tower, sitters, flight: Flight.new(flyer, takeoff.bearing(), takeoff.height(), speed) }
}

pub fn land(edit game: Game) -> Landing {
  loop {
    if game.tick() is some(landing) { return landing }
  }
}

// Climbs with three beats, glides for so many ticks, and drops.
fn glide_and_drop(edit game: Game, direction: Steer, ticks: Int) -> Landing {
  for steer in [direction, :up, :up, :up] { game.steer(steer) }
  for _ in 0..flight.windup_ticks + ticks {
    if game.tick() is some(landing) { return landing }
  }

  game.steer(:down)
  land(edit game)
}

test "a flyer that's left alone bumps the gargoyle on the ledge that it left" {
  var game = Game.new(two_ledges)
  expect land(edit game) == :bumped(0)
  expect game.sitters == [:pip, :moss]
  expect game.flight == Flight.new(:clink, 0, storey_height, 400)
}

test "a long fall on a lighter gargoyle launches it faster than the lander came" {
  var game = Game.new(two_ledges)
  _ = land(edit game)
  for _ in 0..4 { game.steer(:up) }
  _ = land(edit game)

  // Clink, who weighs 5, arrives at 757.
  expect game.flight.flyer == :pip and game.flight.climb == 1135
}

// On the second night, Clink beats upward three times, stops climbing after so many ticks, and
// falls on Pip. This gives the height that Clink fell from, and Pip's launch speed.
fn drop_on_pip(ticks: Int) -> (Int, Int) {
  var game = Game.new(nights[1].tower)
  for _ in 0..3 { game.steer(:up) }
  for _ in 0..ticks { _ = game.tick() }
  game.steer(:down)
  top = game.flight.height
  expect land(edit game) == :bumped(0)
  (top, game.flight.climb)
}

test "Clink doesn't launch Pip slower by falling from higher up" {
  (low_top, low_launch) = drop_on_pip(41)
  (high_top, high_launch) = drop_on_pip(45)
  expect high_top > low_top and high_launch >= low_launch
}

test "a flyer that's left alone arrives as fast as it took off" {
  var game = Game.new(nights[1].tower)
  _ = land(edit game)

  // That's 1.8 × 5 ÷ (5 + 1) of Clink's 400.
  expect game.flight.flyer == :pip and game.flight.climb == 600
}

test "four wingbeats at dusk bring Wisp down hard enough to launch Fenn at 595" {
  var game = Game.new(nights[0].tower)
  for _ in 0..4 { game.steer(:up) }
  while game.tick() is none {}
  expect game.tower.ledges[0].owner.weight == 4 and game.sitters[0] == :wisp
  expect game.flight.flyer == :fenn and game.flight.climb == 595
}

test "a ledge catches a flyer up to its edges, and no further" {
  ticks = each(8..=22)
  var game = Game.new(two_ledges)
  expect glide_and_drop(edit game, :right, ticks)
    == if 9 <= ticks <= 21 { :bumped(1) } else { :missed }
}

test "the ledge in bay 0 reaches round to the left" {
  var game = Game.new(two_ledges)
  expect glide_and_drop(edit game, :left, 6) == :bumped(0)
}

test "a miss returns the same flyer to the lowest ledge's takeoff point, and costs five seconds" {
  var game = Game.new(two_ledges)
  _ = glide_and_drop(edit game, :right, 15)
  expect game.flight == Flight.new(:moss, bay_width, 2 * storey_height, 400)

  game.steer(:right)
  var before = game.time
  while game.tick() is none { before = game.time }
  expect game.flight == Flight.new(:moss, 0, storey_height, 400)
  expect game.sitters == [:clink, :pip] and game.misses == 1
  expect game.time == before + 40ms + 5s
}

test "the roof takes nobody while someone is away from home" {
  var game = Game.new(two_ledges)
  _ = land(edit game)
  for _ in 0..4 { game.steer(:up) }
  _ = land(edit game)
  for _ in 0..4 { game.steer(:up) }
  expect game.flight.flyer == :pip and game.flight.reach() > game.tower.roof_height()
  expect land(edit game) == :bumped(0) and not game.is_won
}

test "the night is won on the roof, and then nothing moves" {
  var game = Game.new(two_ledges)
  _ = glide_and_drop(edit game, :right, 15)
  _ = glide_and_drop(edit game, :left, 15)
  _ = glide_and_drop(edit game, :right, 15)
  expect game.is_roof_open() and not game.is_won
  expect glide_and_drop(edit game, :right, 15) == :perched
  expect game.is_won and game.flight.flyer == roof_owner

  won = game
  game.steer(:left)
  expect game.tick() is none and game == won
}
