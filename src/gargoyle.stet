// The nine gargoyles, and how hard one launches another.

pub type Weight = Int where 1 <= it <= 9

// No two weigh the same, so the screen can use a gargoyle's weight as its number. `lift` is the
// height that one upward wingbeat adds to a leap, where a storey is 10,000.
pub table Gargoyle | title: Str | weight: Weight | lift: Int {
  pip              | "Pip"      | 1              | 3600
  wisp             | "Wisp"     | 2              | 3300
  fenn             | "Fenn"     | 3              | 3000
  moss             | "Moss"     | 4              | 2800
  clink            | "Clink"    | 5              | 2600
  husk             | "Husk"     | 6              | 2400
  drum             | "Drum"     | 7              | 1400
  ogg              | "Ogg"      | 8              | 1200
  brute            | "Brute"    | 9              | 1000
}

// A heavy gargoyle can't climb a storey without a good launch. flight.stet proves it.
pub fn Gargoyle.is_heavy(self) -> Bool { @weight >= 7 }

// The chain never breaks: the softest landing still leaves the next flyer time to steer.
pub const min_launch = 400

// This is enough to go from the lowest ledge to the roof of the tallest tower.
pub const max_launch = 1450

// Speeds are in units of height per tick, as in flight.stet.
pub type LaunchSpeed = Int where min_launch <= it <= max_launch

// The speed at which `sitter` leaves a ledge when `lander` comes down on it. This is a head-on
// collision with a restitution of 0.8, so the sitter gets 1.8 × lander / (lander + sitter) of the
// arrival speed.
pub fn launch_speed(arrival: Size, lander: Weight, sitter: Weight) -> LaunchSpeed {
  // The speed is that share rounded down, unless one of the two limits holds it.
  spec share = 18 * lander * arrival
  spec whole = 10 * (lander + sitter)
  claim result == 400 or result * whole <= share
  claim result == 1450 or share < (result + 1) * whole

  (arrival * 9 * lander / (5 * (lander + sitter))).clamp(min_launch, max_launch)
}

pub proof fn arriving_faster_never_launches_slower(
  slow: Size,
  fast: Size,
  lander: Weight,
  sitter: Weight,
) {
  require slow <= fast
  claim launch_speed(slow, lander, sitter) <= launch_speed(fast, lander, sitter)
}

pub proof fn weight_helps_the_lander_and_holds_the_sitter(
  arrival: Size,
  light: Weight,
  heavy: Weight,
  other: Weight,
) {
  require light <= heavy
  claim launch_speed(arrival, light, other) <= launch_speed(arrival, heavy, other)
  claim launch_speed(arrival, other, heavy) <= launch_speed(arrival, other, light)
}

pub proof fn twice_the_weight_gains_speed(arrival: Size, lander: Weight, sitter: Weight) {
  require lander >= 2 * sitter
  claim launch_speed(arrival, lander, sitter) >= min(arrival * 6 / 5, max_launch)
}

// Apart from the least launch, a bump gives the sitter no more energy than the lander brought.
pub proof fn a_bump_makes_no_energy(arrival: Size, lander: Weight, sitter: Weight) {
  spec speed = launch_speed(arrival, lander, sitter)
  claim speed == min_launch or sitter * speed * speed <= lander * arrival * arrival
  if speed != min_launch {
    spec total = lander + sitter
    prove speed * total <= 2 * lander * arrival
    prove sitter * speed * speed <= lander * arrival * arrival
  }
}
