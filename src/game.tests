import random
import ./flight { bay_width, storey_height }
import ./gargoyle { max_launch }
import ./nights { nights }
import ./patient_player { play_to_the_end }
import ./pilot { Aim, fly }
import ./wild { wild_night }

// Clink is above Moss's ledge, and Moss above Clink's, one bay to the right.
const two_ledges = Tower {
  ledges: [Ledge { bay: 0, storey: 1, owner: :moss }, Ledge { bay: 1, storey: 2, owner: :clink }],
  sitters_at_dusk: [:clink, :moss],
  first_flyer: :pip,
}

fn land(edit game: Game) -> Landing {
  loop {
    if game.tick() is some(landing) { return landing }
  }
}

// Climbs with three beats, glides for so many ticks, and drops.
fn glide_and_drop(edit game: Game, direction: Steer, ticks: Int) -> Landing {
  for steer in [direction, :up, :up, :up] { game.steer(steer) }
  for _ in 0..flight.windup_ticks + ticks {
    if game.tick() is some(landing) { return landing }
  }

  game.steer(:down)
  land(edit game)
}

test "a flyer that's left alone bumps the gargoyle on the ledge that it left" {
  var game = Game.new(two_ledges)
  expect land(edit game) == :bumped(0)
  expect game.sitters == [:pip, :moss]
  expect game.flight == Flight.new(:clink, 0, storey_height, 400)
}

test "a long fall on a lighter gargoyle launches it faster than the lander came" {
  var game = Game.new(two_ledges)
  _ = land(edit game)
  for _ in 0..4 { game.steer(:up) }
  _ = land(edit game)

  // Clink, who weighs 5, arrives at 757.
  expect game.flight.flyer == :pip and game.flight.climb == 1135
}

// On the second night, Clink beats upward three times, stops climbing after so many ticks, and
// falls on Pip. This gives the height that Clink fell from, and Pip's launch speed.
fn drop_on_pip(ticks: Int) -> (Int, Int) {
  var game = Game.new(nights[1].tower)
  for _ in 0..3 { game.steer(:up) }
  for _ in 0..ticks { _ = game.tick() }
  game.steer(:down)
  top = game.flight.height
  expect land(edit game) == :bumped(0)
  (top, game.flight.climb)
}

test "Clink doesn't launch Pip slower by falling from higher up" {
  (low_top, low_launch) = drop_on_pip(41)
  (high_top, high_launch) = drop_on_pip(45)
  expect high_top > low_top and high_launch >= low_launch
}

test "a flyer that's left alone arrives as fast as it took off" {
  var game = Game.new(nights[1].tower)
  _ = land(edit game)

  // That's 1.8 × 5 ÷ (5 + 1) of Clink's 400.
  expect game.flight.flyer == :pip and game.flight.climb == 600
}

test "a ledge catches a flyer up to its edges, and no further" {
  ticks = each(8..=22)
  var game = Game.new(two_ledges)
  expect glide_and_drop(edit game, :right, ticks)
    == if 9 <= ticks <= 21 { :bumped(1) } else { :missed }
}

test "the ledge in bay 0 reaches round to the left" {
  var game = Game.new(two_ledges)
  expect glide_and_drop(edit game, :left, 6) == :bumped(0)
}

test "a miss returns the same flyer to the lowest ledge's takeoff point, and costs five seconds" {
  var game = Game.new(two_ledges)
  _ = glide_and_drop(edit game, :right, 15)
  expect game.flight == Flight.new(:moss, bay_width, 2 * storey_height, 400)

  game.steer(:right)
  var before = game.time
  while game.tick() is none { before = game.time }
  expect game.flight == Flight.new(:moss, 0, storey_height, 400)
  expect game.sitters == [:clink, :pip] and game.misses == 1
  expect game.time == before + 40ms + 5s
}

test "the roof takes nobody while someone is away from home" {
  var game = Game.new(two_ledges)
  _ = land(edit game)
  for _ in 0..4 { game.steer(:up) }
  _ = land(edit game)
  for _ in 0..4 { game.steer(:up) }
  expect game.flight.flyer == :pip and game.flight.reach() > game.tower.roof_height()
  expect land(edit game) == :bumped(0) and not game.is_won
}

test "the night is won on the roof, and then nothing moves" {
  var game = Game.new(two_ledges)
  _ = glide_and_drop(edit game, :right, 15)
  _ = glide_and_drop(edit game, :left, 15)
  _ = glide_and_drop(edit game, :right, 15)
  expect game.is_roof_open() and not game.is_won
  expect glide_and_drop(edit game, :right, 15) == :perched
  expect game.is_won and game.flight.flyer == roof_owner

  won = game
  game.steer(:left)
  expect game.tick() is none and game == won
}

// The ways to place a tower's gargoyles are numbered from 0. The flyer takes off as after a miss.
fn arrangement(tower: Tower, number: Int) -> Game {
  var unplaced = tower.sitters_at_dusk + [tower.first_flyer]
  var sitters = List<Gargoyle>(), digits = number
  while unplaced.size > 1 {
    choices = unplaced.size
    sitters.push(unplaced.remove(digits % choices))
    digits /= choices
  }

  Game { tower, sitters, flight: lowest_takeoff(tower, unplaced[0]) }
}

fn arrangement_count(tower: Tower) -> Int {
  var count = 1
  for choices in 2..=tower.ledges.size + 1 { count *= choices }
  count
}

fn can_be_won(start: Game) -> Bool {
  var game = copy start
  play_to_the_end(edit game)
  game.is_won
}

// Every flight is proved to end in a win or a new takeoff. This test shows that a player can miss
// on purpose from there, so every position leads to one of the arrangements below.
test "from any ledge, at any launch speed, a flyer can drop between two bays" {
  tower = nights[each(0..nights.size)].tower
  for speed in min_launch..=max_launch { expect_a_way_down(tower, speed) }
}

fn expect_a_way_down(tower: Tower, speed: Int) {
  for ledge in tower.ledges {
    var game = Game.new(tower)
    game.flight = Flight.new(tower.first_flyer, ledge.bearing(), ledge.height(), speed)
    game.steer(:right)
    for _ in 0..flight.windup_ticks + 7 { expect game.tick() is none }
    for _ in 0..2 { game.steer(:down) }
    expect land(edit game) == :missed
  }
}

test "no two numbers give the same arrangement" {
  tower = nights[1].tower
  seen = Set.of(List.filled_by(720, number => arrangement(tower, number).sitters))
  expect arrangement_count(tower) == 720 and seen.size == 720
}

test "the first five nights can be won from every arrangement" {
  set_time_limit(120s)
  tower = nights[each(0..5)].tower
  for number in 0..arrangement_count(tower) { expect can_be_won(arrangement(tower, number)) }
}

// It has 362,880. To try them all, which takes a minute, leave out the `by` and use --optimized.
test "the last night can be won from a spread of arrangements" {
  set_time_limit(120s)
  tower = nights[5].tower
  for number in 0..arrangement_count(tower) by 101 { expect can_be_won(arrangement(tower, number)) }
}

test "each night can be won from a random arrangement and launch" (seed: u64) {
  var rng = random.new(seed)
  for night in nights {
    var game = arrangement(night.tower, rng.below(arrangement_count(night.tower)))
    expect can_be_won(game)

    ledge = night.tower.ledges[rng.below(game.sitters.size)]
    speed = min_launch + rng.below(max_launch - min_launch + 1)
    game.flight = Flight.new(game.flight.flyer, ledge.bearing(), ledge.height(), speed)
    expect can_be_won(game)
  }
}

test "the first ten wild nights can be won from every arrangement" {
  set_time_limit(120s)
  tower = wild_night(each(1..=10)).tower
  for number in 0..arrangement_count(tower) { expect can_be_won(arrangement(tower, number)) }
}

// `flyer` has the least launch from a ledge on which `partner` sits.
fn takeoff(tower: Tower, from: Size, flyer: Gargoyle, partner: Gargoyle) -> Game {
  everyone = tower.sitters_at_dusk + [tower.first_flyer]
  var sitters = everyone.filter(other => other != flyer and other != partner)
  sitters.insert(from, partner)
  ledge = tower.ledges[from]
  Game { tower, sitters, flight: Flight.new(flyer, ledge.bearing(), ledge.height(), min_launch) }
}

// Whether the flyer gets to ledge `to`, after trading at most so many bumps with its partner.
fn can_step(start: Game, from: Size, to: Size, trades: Int) -> Bool {
  var game = copy start
  for _ in 0..=trades {
    var trial = copy game
    if fly(edit trial, Aim { ledge: to, climbs: true }) == :bumped(to) or trial.is_won {
      return true
    }

    for _ in 0..2 { _ = fly(edit game, Aim { ledge: from, climbs: true }) }
  }

  false
}

// This is why nobody gets stuck. A flyer that steps to the next ledge, and is bumped straight off
// it, has moved along the stairs and left everyone else in place. So Husk can be fetched to lift
// the heavy ones home, from the top down, and then the light ones can walk home.
fn expect_usable_stairs(tower: Tower) {
  everyone = tower.sitters_at_dusk + [tower.first_flyer]
  for upper in 1..tower.ledges.size {
    lower = upper - 1
    is_level = tower.ledges[lower].storey == tower.ledges[upper].storey
    for flyer in everyone {
      others = everyone.filter(other => other != flyer)
      expect can_step(takeoff(tower, upper, flyer, others[0]), upper, lower, trades: 0)
      if is_level or flyer.weight < 7 {
        expect can_step(takeoff(tower, lower, flyer, others[0]), lower, upper, trades: 0)
        continue
      }

      expect others.has(:husk)
      for lifter in others.filter(other => other.weight >= 6) {
        expect can_step(takeoff(tower, lower, flyer, lifter), lower, upper, trades: 5)
      }
    }
  }
}

test "every wild night has stairs that anyone can use, and can be won from a spread of arrangements" {
  set_time_limit(240s)
  first = each(1..=3)
  var rng = random.new(first)
  for number in first..=999 by 3 {
    tower = wild_night(number).tower
    for speed in [min_launch, max_launch] { expect_a_way_down(tower, speed) }
    expect_usable_stairs(tower)
    for _ in 0..20 {
      expect can_be_won(arrangement(tower, rng.below(arrangement_count(tower))))
    }
  }
}

test "four wingbeats at dusk bring Wisp down hard enough to launch Fenn at 595" {
  var game = Game.new(nights[0].tower)
  for _ in 0..4 { game.steer(:up) }
  while game.tick() is none {}
  expect game.tower.ledges[0].owner.weight == 4 and game.sitters[0] == :wisp
  expect game.flight.flyer == :fenn and game.flight.climb == 595
}
