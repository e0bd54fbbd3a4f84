// One night's play: the chain of leaps, from dusk until the last gargoyle perches on the roof.
part proofs/game

import ./flight { Flight, Steer, tick_time }
import ./gargoyle { Gargoyle, launch_speed, min_launch }
import ./tower { Ledge, Tower, homes, places, roof_owner }

pub const miss_penalty = 5s

// This is a little over the speed of a fall to the ground from the highest leap.
pub const top_fall_speed = 2200

// How a flight ended. A bump has the ledge's position in the tower's list.
pub type Landing = bumped(Size) | missed | perched

pub type Game {
  pub readonly tower: Tower,
  pub readonly sitters: List<Gargoyle>,  // Who is on each of the tower's ledges.
  pub readonly flight: Flight,
  pub readonly time: Duration = 0s,
  pub readonly misses: Size = 0,
  pub readonly is_won: Bool = false,
}
  // Each ledge holds one gargoyle, and each of the tower's gargoyles is in exactly one place.
  claim @sitters.size == @tower.ledges.size
  claim every gargoyle: Gargoyle {
    places(@sitters, @flight.flyer, gargoyle) == homes(@tower.ledges, gargoyle)
  }

  claim if @is_won {
    is_settled(@tower.ledges, @sitters) and @flight.flyer == roof_owner
  }

  // The flyer is above the ground, and never fast enough to cross a whole storey in one tick.
  claim @flight.height > 0 and @flight.energy() <= top_fall_speed * top_fall_speed

spec fn is_settled(ledges: [Ledge], sitters: [Gargoyle]) -> Bool {
  sitters.size == ledges.size and every i in 0..ledges.size { sitters[i] == ledges[i].owner }
}

spec fn comes_down_on(ledge: Ledge, before: Flight, after: Flight) -> Bool {
  after.height < ledge.storey * flight.storey_height <= before.height and ledge.spans(after.bearing)
}

pub spec fn Game.after_key(self, key: Steer) -> Game {
  var steered = self
  steered.steer(key)
  steered
}

pub spec fn Game.after_tick(self) -> Game {
  var later = self
  _ = later.tick()
  later
}

pub fn Game.new(tower: Tower) -> Game {
  spec lowest = tower.ledges[0]
  claim not result.is_won and result.tower == tower and result.sitters == tower.sitters_at_dusk
  claim result.time == 0s and result.misses == 0
  claim result.flight
    == Flight.new(tower.first_flyer, lowest.bearing(), lowest.height(), min_launch)
  claim every ledge in tower.ledges { result.flight.height <= ledge.height() }
  claim every i in 0..tower.ledges.size { result.sitters[i] != tower.ledges[i].owner }

  Game { tower, sitters: tower.sitters_at_dusk, flight: lowest_takeoff(tower, tower.first_flyer) }
}

fn lowest_takeoff(tower: Tower, flyer: Gargoyle) -> Flight {
  lowest = tower.ledges[0]
  Flight.new(flyer, lowest.bearing(), lowest.height(), min_launch)
}

pub fn Game.is_home(self, ledge: Size) -> Bool { @sitters[ledge] == @tower.ledges[ledge].owner }

pub fn Game.home_count(self) -> Size {
  claim result == range_list(0, @sitters.size).count(i => @sitters[i] == @tower.ledges[i].owner)

  List.filled_by(@sitters.size, ledge => @is_home(ledge)).count(is_home => is_home)
}

pub fn Game.is_roof_open(self) -> Bool {
  claim result == is_settled(@tower.ledges, @sitters)

  for ledge in 0..@sitters.size {
    if not @is_home(ledge) { return false }
  }

  true
}

pub fn Game.steer(edit self, steer: Steer) {
  claim @sitters == old @sitters and @flight.flyer == old @flight.flyer
  claim @is_won == old @is_won and @time == old @time
  claim @tower == old @tower and @misses == old @misses
  claim @flight == if @is_won { old @flight } else { (old @flight).after_key(steer) }

  if not @is_won { @flight.steer(steer) }
}

// Moves time on by one tick, and says how the flight ended if it did.
pub fn Game.tick(edit self) -> Landing? {
  spec before = old @flight
  spec after = before.after_tick()
  spec ledges = (old @tower).ledges
  spec is_playing = not old @is_won
  claim @tower == old @tower
  claim is_playing or (result is none and self == old self)

  // Nobody falls through a ledge, or lands on one that they didn't come down on.
  claim every i in 0..ledges.size {
    if is_playing and comes_down_on(ledges[i], before, after) { result == some(:bumped(i)) }
  }

  claim if result is some(:bumped(i)) {
    i < ledges.size
      and comes_down_on(ledges[i], before, after)
      and @sitters[i] == before.flyer
      and @flight == Flight.new(
        (old @sitters)[i],
        ledges[i].bearing(),
        ledges[i].height(),
        launch_speed(
          before.speed_at(ledges[i].height()),
          before.flyer.weight,
          (old @sitters)[i].weight,
        ),
      )
  }

  // Only the ledge that's landed on changes hands.
  claim every i in 0..ledges.size {
    result == some(:bumped(i)) or @sitters[i] == (old @sitters)[i]
  }

  // A flight goes on until it lands, and never underground.
  claim if is_playing and result is none { @flight == after and after.height > 0 }

  claim if result is some(:missed) {
    after.height <= 0
      and @flight == Flight.new(before.flyer, ledges[0].bearing(), ledges[0].height(), min_launch)
      and every ledge in ledges { @flight.height <= ledge.height() }
  }

  claim @misses == old @misses + if result is some(:missed) { 1 } else { 0 }
  claim if is_playing {
    @time == old @time + tick_time + if result is some(:missed) { 5s } else { 0s }
  }

  claim if is_playing {
    @is_won
      == (is_settled(ledges, old @sitters) and after.height < @tower.roof_height() <= before.height)
  }

  claim (result is some(:perched)) == (is_playing and @is_won)

  if @is_won { return none }
  var moved = @flight
  moved.tick()
  @time += tick_time

  landing = @landing(moved)
  match landing {
    none => @flight = moved
    some(:bumped(ledge)) => @bump(ledge)
    some(:missed) => @miss()
    some(:perched) => (@flight, @is_won) = (moved, true)
  }

  landing
}

// What the flyer comes down on in going to `moved`. On the way up it passes in front of everything.
fn Game.landing(self, moved: Flight) -> Landing? {
  if moved.height < @tower.roof_height() <= @flight.height and @is_roof_open() { return :perched }
  for index, ledge in @tower.ledges {
    if moved.height < ledge.height() <= @flight.height and ledge.spans(moved.bearing) {
      return :bumped(index)
    }
  }

  if moved.height <= 0 { :missed } else { none }
}

fn Game.bump(edit self, index: Size) {
  require not @is_won
  proved require @tower.ledges[index].height() <= @flight.height

  ledge = @tower.ledges[index]
  lander = @flight.flyer
  sitter = @sitters[index]

  // This is the speed at the ledge itself, which the flyer reaches partway through a tick.
  arrival = @flight.speed_at(ledge.height())
  speed = launch_speed(arrival, lander.weight, sitter.weight)
  @sitters[index] = lander
  @flight = Flight.new(sitter, ledge.bearing(), ledge.height(), speed)
}

fn Game.miss(edit self) {
  @flight = lowest_takeoff(@tower, @flight.flyer)
  @time += miss_penalty
  @misses += 1
}
