import ./flight { bay_width, storey_height }

// Clink is above Moss's ledge, and Moss above Clink's, one bay to the right.
const two_ledges = Tower {
  ledges: [Ledge { bay: 0, storey: 1, owner: :moss }, Ledge { bay: 1, storey: 2, owner: :clink }],
  sitters_at_dusk: [:clink, :moss],
  first_flyer: :pip,
}

fn land(edit game: Game) -> Landing {
  loop {
    if game.tick() is some(landing) { return landing }
  }
}

// Climbs with three beats, glides for so many ticks, and drops.
fn leap(edit game: Game, direction: Steer, ticks: Int) -> Landing {
  for steer in [direction, :up, :up, :up] { game.steer(steer) }
  for _ in 0..flight.windup_ticks + ticks {
    if game.tick() is some(landing) { return landing }
  }

  game.steer(:down)
  land(edit game)
}

test "a flyer that's left alone bumps the gargoyle on the ledge that it left" {
  var game = Game.new(two_ledges)
  expect land(edit game) == :bumped(0)
  expect game.sitters == [:pip, :moss]
  expect game.flight == Flight.new(:clink, 0, storey_height, 400)
}

test "a long fall on a lighter gargoyle launches it faster than the lander came" {
  var game = Game.new(two_ledges)
  _ = land(edit game)
  for _ in 0..4 { game.steer(:up) }
  _ = land(edit game)

  // Clink, who weighs 5, arrives at about 760.
  expect game.flight.flyer == :pip and 1140 <= game.flight.climb <= 1170
}

test "a ledge catches a flyer up to its edges, and no further" {
  ticks = each(8..=22)
  var game = Game.new(two_ledges)
  expect leap(edit game, :right, ticks) == if 9 <= ticks <= 21 { :bumped(1) } else { :missed }
}

test "the ledge in bay 0 reaches round to the left" {
  var game = Game.new(two_ledges)
  expect leap(edit game, :left, 6) == :bumped(0)
}

test "a miss returns the same flyer to the lowest ledge's takeoff point, and costs five seconds" {
  var game = Game.new(two_ledges)
  _ = leap(edit game, :right, 15)
  expect game.flight == Flight.new(:moss, bay_width, 2 * storey_height, 400)

  game.steer(:right)
  var before = game.time
  while game.tick() is none { before = game.time }
  expect game.flight == Flight.new(:moss, 0, storey_height, 400)
  expect game.sitters == [:clink, :pip] and game.misses == 1
  expect game.time == before + 40ms + 5s
}

test "the roof takes nobody while someone is away from home" {
  var game = Game.new(two_ledges)
  _ = land(edit game)
  for _ in 0..4 { game.steer(:up) }
  _ = land(edit game)
  for _ in 0..4 { game.steer(:up) }
  expect game.flight.flyer == :pip and game.flight.reach() > game.tower.roof_height()
  expect land(edit game) == :bumped(0) and not game.is_won
}

test "the night is won on the roof, and then nothing moves" {
  var game = Game.new(two_ledges)
  _ = leap(edit game, :right, 15)
  _ = leap(edit game, :left, 15)
  _ = leap(edit game, :right, 15)
  expect game.is_roof_open() and not game.is_won
  expect leap(edit game, :right, 15) == :perched
  expect game.is_won and game.flight.flyer == roof_owner

  won = game
  game.steer(:left)
  expect game.tick() is none and game == won
}
