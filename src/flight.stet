// One gargoyle's leap through the air. It knows nothing about ledges.
//
// Everything is in whole numbers and ticks, so the same keys always give the same flight.
part proofs/flight

import ./gargoyle { Gargoyle, LaunchSpeed, min_launch }

pub const tick_time = 40ms

pub const storey_height = 10_000
pub const bay_count = 8
pub const bay_width = 1200
pub const circumference = bay_count * bay_width

pub const beats_per_flight = 4

const gravity = 20
const glide_speed = 80

// Nobody climbs faster than this, which is a little over the greatest launch with all of Pip's
// wingbeats.
const top_speed = 1640

// Speeds are whole numbers, so a wingbeat can add this much less than the flyer's lift.
const rounding_loss = top_speed / gravity + 3

// A new flyer hangs at its takeoff point for this long, so that the player can see who it is.
pub const windup_ticks = 10

// How far round the tower something is, to the right of the middle of bay 0.
pub type Bearing = Int where 0 <= it < circumference

pub type Beats = Int where 0 <= it <= beats_per_flight

// The shorter way round from one bearing to another, which is positive to the right.
pub fn turn(from: Bearing, to: Bearing) -> Int {
  claim -circumference / 2 <= result < circumference / 2
  claim (from + result).floor_mod(circumference) == to

  (to - from + circumference / 2).floor_mod(circumference) - circumference / 2
}

pub table Glide | speed: Int {
  left          | -glide_speed
  still         | 0
  right         | glide_speed
}

pub type Steer = left | right | up | down

pub type Flight {
  pub readonly flyer: Gargoyle,
  pub readonly bearing: Bearing,
  pub readonly height: Int,
  pub readonly climb: Int,  // The upward speed, which is negative in a fall.
  pub readonly glide: Glide = :still,
  pub readonly beats: Beats = beats_per_flight,
  pub readonly windup: Size = windup_ticks,
}
  claim max(@climb, 0) * max(@climb, 0) + 2 * gravity * @beats * @flyer.lift
    <= top_speed * top_speed

pub fn Flight.new(flyer: Gargoyle, bearing: Bearing, height: Int, speed: LaunchSpeed) -> Flight {
  claim result.flyer == flyer and result.bearing == bearing and result.height == height
  claim result.climb == speed and result.beats == 4 and result.glide == :still
  claim result.windup * tick_time.ms() == 400

  Flight { flyer, bearing, height, climb: speed }
}

pub spec fn Flight.after_key(self, key: Steer) -> Flight {
  var steered = self
  steered.steer(key)
  steered
}

pub spec fn Flight.after_tick(self) -> Flight {
  var later = self
  later.tick()
  later
}

// A height that the flyer can't pass, whatever keys are pressed.
pub spec fn Flight.ceiling(self) -> Int {
  claim result >= @height

  rising = max(@climb, 0)
  @height + rising * rising / (2 * gravity) + @beats * @flyer.lift
}

// The square of the greatest speed at which the flyer could hit the ground.
pub spec fn Flight.energy(self) -> Int {
  @climb * @climb + 2 * gravity * (@height + @beats * @flyer.lift)
}

// The square of the flyer's speed where its parabola passes `height`. The higher the top of the
// parabola, the greater this is.
pub spec fn Flight.squared_speed_at(self, height: Int) -> Int {
  @climb * @climb + 2 * gravity * (@height - height)
}

// How fast the flyer will be going as it falls past `height`, rounded down.
pub fn Flight.speed_at(self, height: Int) -> Size {
  proved require height <= @height
  claim result * result <= @squared_speed_at(height) < (result + 1) * (result + 1)

  drop = @height - height
  (@climb * @climb + 2 * gravity * drop).isqrt()
}

// A height that the flyer is sure to get to, by spending every wingbeat on lift before it falls.
pub fn Flight.reach(self) -> Int {
  claim result >= @height

  // No keys can better it by 0.04 storeys.
  claim result <= @ceiling() < result + 400

  @height + @rise() + @beats * (@flyer.lift - rounding_loss)
}

// How much higher the flyer will go with no more wingbeats.
pub fn Flight.rise(self) -> Int {
  // This is the top of the parabola, less a little if that comes between two ticks.
  spec rising = max(@climb, 0)
  claim result >= 0 and 0 <= rising * rising - 2 * gravity * result <= gravity * gravity / 4

  ticks = (max(@climb, 0) + gravity / 2) / gravity
  ticks * @climb - ticks * ticks * gravity / 2
}

// Left alone, a sitter rises at least 0.4 storeys, and less than 5.3.
pub proof fn a_launch_has_limits(
  flyer: Gargoyle,
  bearing: Bearing,
  height: Int,
  speed: LaunchSpeed,
) {
  spec rise = Flight.new(flyer, bearing, height, speed).rise()
  claim 4 * storey_height <= 10 * rise < 53 * storey_height
}

pub proof fn a_heavy_gargoyle_needs_a_launch(flyer: Gargoyle, bearing: Bearing, height: Int) {
  require flyer.is_heavy()
  claim Flight.new(flyer, bearing, height, min_launch).ceiling() < height + storey_height
}

pub fn Flight.steer(edit self, steer: Steer) {
  claim @flyer == old @flyer and @bearing == old @bearing and @height == old @height
  claim @windup == old @windup
  claim @ceiling() <= (old self).ceiling() and @energy() <= (old self).energy()
  claim if steer == :up { @reach() >= (old self).reach() }

  // Going faster upward, or setting off round the tower, always costs one wingbeat.
  claim @beats <= old @beats
  claim if @climb > old @climb or (@glide != old @glide and @glide != :still) {
    @beats == old @beats - 1
  }

  // A climbing wingbeat raises the top of the parabola by the flyer's lift, as nearly as a whole
  // speed can.
  claim if steer == :up and old @beats > 0 {
    spec rising = max(old @climb, 0)
    @climb * @climb <= rising * rising + 2 * gravity * @flyer.lift < (@climb + 1) * (@climb + 1)
  }

  // Each key does its own job and no other, and only ↓ works once the wingbeats are gone.
  claim match steer {
    :down => @beats == old @beats
      and @glide == :still
      and @climb
        == if old @glide == :still and @windup == 0 { min(old @climb, 0) } else { old @climb }
    _ if old @beats == 0 => self == old self
    :up => @climb > max(old @climb, 0) and @glide == old @glide
    :left | :right => @climb == old @climb
      and @glide == if steer == :left { Glide.left } else { Glide.right }
      and (@glide != old @glide or @beats == old @beats)
  }

  match steer {
    :left => @beat_sideways(:left)
    :right => @beat_sideways(:right)
    :up => @beat_upward()
    :down => @fold_wings()
  }
}

// A held key repeats, so asking for the glide that's under way is free.
fn Flight.beat_sideways(edit self, glide: Glide) {
  if @beats == 0 or @glide == glide { return }
  @beats -= 1
  @glide = glide
}

// A beat adds the same height wherever in the climb it comes, and it stops a fall.
fn Flight.beat_upward(edit self) {
  if @beats == 0 { return }
  @beats -= 1
  rising = max(@climb, 0)
  @climb = (rising * rising + 2 * gravity * @flyer.lift).isqrt()
}

// Stops a glide, or else cuts the climb short. During the windup, the key was probably meant for
// the gargoyle that has just landed, so it doesn't throw the launch away.
fn Flight.fold_wings(edit self) {
  if @glide != :still { @glide = :still } else if @windup == 0 { @climb = min(@climb, 0) }
}

pub fn Flight.tick(edit self) {
  claim @flyer == old @flyer and @beats == old @beats and @glide == old @glide
  claim @ceiling() <= (old self).ceiling() and @energy() <= (old self).energy()

  // The flyer hangs still until the windup is over, and then glides and follows a parabola.
  claim if old @windup > 0 {
    self == Flight { ..old self, windup: old @windup - 1 }
  } else {
    @windup == 0
      and turn(old @bearing, @bearing) == @glide.speed
      and @climb == old @climb - gravity
      and 2 * (@height - old @height) == old @climb + @climb
  }

  // It stays on the same parabola, so it makes no difference where in a fall the ticks come.
  claim every height: Int {
    @squared_speed_at(height) == (old self).squared_speed_at(height)
  }

  // The reach stays as it is until the flyer begins to fall.
  claim if @height >= old @height { @reach() == (old self).reach() }

  if @windup > 0 {
    @windup -= 1
    return
  }

  @bearing = (@bearing + @glide.speed).floor_mod(circumference)

  // Moving by the tick's mean speed keeps the flyer on an exact parabola.
  @height += @climb - gravity / 2
  @climb -= gravity
}
