// Rule 7: however badly I've flown, the night can still be won.
import random
import ./flight { Steer }
import ./game { Game, game_with, land }
import ./gargoyle { Gargoyle, max_launch, min_launch }
import ./nights { nights }
import ./patient_player { play_to_the_end }
import ./pilot { Aim, fly }
import ./tower { Tower }
import ./wild { WildNumber, wild_night }

// Any flight can end in a miss

// Every flight is proved to end in a win or a new takeoff. This test shows that a player can miss
// on purpose from there, so every position leads to one of the arrangements below.
test "from any ledge, at any launch speed, a flyer can drop between two bays" {
  tower = nights[each(0..nights.size)].tower
  for speed in min_launch..=max_launch { expect_a_way_down(tower, speed) }
}

fn expect_a_way_down(tower: Tower, speed: Int) {
  for ledge in 0..tower.ledges.size {
    var game = game_with(tower, tower.sitters_at_dusk, tower.first_flyer, ledge, speed)
    game.steer(:right)
    for _ in 0..flight.windup_ticks + 7 { expect game.tick() is none }
    for _ in 0..2 { game.steer(:down) }
    expect land(edit game) == :missed
  }
}

// After a miss, any arrangement can be won

// The ways to place a tower's gargoyles are numbered from 0. The flyer takes off as after a miss.
fn arrangement(tower: Tower, number: Int) -> Game {
  var unplaced = tower.sitters_at_dusk + [tower.first_flyer]
  var sitters = List<Gargoyle>(), digits = number
  while unplaced.size > 1 {
    choices = unplaced.size
    sitters.push(unplaced.remove(digits % choices))
    digits /= choices
  }

  game_with(tower, sitters, unplaced[0], ledge: 0, speed: min_launch)
}

fn arrangement_count(tower: Tower) -> Int {
  var count = 1
  for choices in 2..=tower.ledges.size + 1 { count *= choices }
  count
}

fn can_be_won(start: Game) -> Bool {
  var game = copy start
  play_to_the_end(edit game)
  game.is_won
}

test "no two numbers give the same arrangement" {
  tower = nights[1].tower
  seen = Set.of(List.filled_by(720, number => arrangement(tower, number).sitters))
  expect arrangement_count(tower) == 720 and seen.size == 720
}

test "the first five nights can be won from every arrangement" {
  set_time_limit(120s)
  tower = nights[each(0..5)].tower
  for number in 0..arrangement_count(tower) { expect can_be_won(arrangement(tower, number)) }
}

// It has 362,880. To try them all, which takes a minute, leave out the `by` and use --optimized.
test "the last night can be won from a spread of arrangements" {
  set_time_limit(120s)
  tower = nights[5].tower
  for number in 0..arrangement_count(tower) by 101 { expect can_be_won(arrangement(tower, number)) }
}

test "each night can be won from a random arrangement and launch" (seed: u64) {
  var rng = random.new(seed)
  for night in nights {
    var game = arrangement(night.tower, rng.below(arrangement_count(night.tower)))
    expect can_be_won(game)

    ledge = rng.below(game.sitters.size)
    speed = min_launch + rng.below(max_launch - min_launch + 1)
    game = game_with(night.tower, game.sitters, game.flight.flyer, ledge, speed)
    expect can_be_won(game)
  }
}

test "the first ten wild nights can be won from every arrangement" {
  set_time_limit(120s)
  tower = wild_night(each(1..=10)).tower
  for number in 0..arrangement_count(tower) { expect can_be_won(arrangement(tower, number)) }
}

// Why that holds on every wild tower

// `flyer` has the least launch from a ledge on which `partner` sits.
fn takeoff(tower: Tower, from: Size, flyer: Gargoyle, partner: Gargoyle) -> Game {
  everyone = tower.sitters_at_dusk + [tower.first_flyer]
  var sitters = everyone.filter(other => other != flyer and other != partner)
  sitters.insert(from, partner)
  game_with(tower, sitters, flyer, ledge: from, speed: min_launch)
}

// Whether the flyer gets to ledge `to`, after trading at most so many bumps with its partner.
fn can_step(start: Game, from: Size, to: Size, trades: Int) -> Bool {
  var game = copy start
  for _ in 0..=trades {
    var trial = copy game
    if fly(edit trial, Aim { ledge: to, climbs: true }) == :bumped(to) or trial.is_won {
      return true
    }

    for _ in 0..2 { _ = fly(edit game, Aim { ledge: from, climbs: true }) }
  }

  false
}

// This is why nobody gets stuck. A flyer that steps to the next ledge, and is bumped straight off
// it, has moved along the stairs and left everyone else in place. So Husk can be fetched to lift
// the heavy ones home, from the top down, and then the light ones can walk home.
fn expect_usable_stairs(tower: Tower) {
  everyone = tower.sitters_at_dusk + [tower.first_flyer]
  for upper in 1..tower.ledges.size {
    lower = upper - 1
    is_level = tower.ledges[lower].storey == tower.ledges[upper].storey
    for flyer in everyone {
      others = everyone.filter(other => other != flyer)
      expect can_step(takeoff(tower, upper, flyer, others[0]), upper, lower, trades: 0)
      if is_level or flyer.weight < 7 {
        expect can_step(takeoff(tower, lower, flyer, others[0]), lower, upper, trades: 0)
        continue
      }

      expect others.has(:husk)
      for lifter in others.filter(other => other.weight >= 6) {
        expect can_step(takeoff(tower, lower, flyer, lifter), lower, upper, trades: 5)
      }
    }
  }
}

test "every wild night has stairs that anyone can use, and can be won from a spread of arrangements" {
  set_time_limit(240s)
  first = each(1..=3)
  var rng = random.new(first)
  for number in first..=999 by 3 {
    tower = wild_night(number).tower
    for speed in [min_launch, max_launch] { expect_a_way_down(tower, speed) }
    expect_usable_stairs(tower)
    for _ in 0..20 {
      expect can_be_won(arrangement(tower, rng.below(arrangement_count(tower))))
    }
  }
}

// The same after real play

test "a night can still be won after any keys" (keys: List<(Steer, u8)>, wild: WildNumber) {
  for night in nights + [wild_night(wild)] {
    var game = Game.new(night.tower)
    for (key, wait) in keys {
      game.steer(key)
      for _ in 0..wait { _ = game.tick() }
    }

    play_to_the_end(edit game)
    expect game.is_won
  }
}

// Random keys mostly miss, and leave the upper ledges alone. These leaps shuffle the whole tower.
test "a night can still be won after a long muddle" (seed: u64, wild: WildNumber) {
  var rng = random.new(seed)
  for night in nights + [wild_night(wild)] {
    var game = Game.new(night.tower)
    for _ in 0..100 {
      if game.is_won { break }
      _ = fly(edit game, Aim { ledge: rng.below(game.sitters.size), climbs: true })
    }

    play_to_the_end(edit game)
    expect game.is_won
  }
}
