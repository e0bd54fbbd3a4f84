// The wild nights. Each is drawn by lot, with its number as the seed.
//
// Saved records go by a night's number, so a night must never change. wild.tests pins them all.
import random { Rng }
import ./flight { bay_count }
import ./gargoyle { Gargoyle }
import ./nights { Night }
import ./route { find_route }
import ./tower { Ledge, Storey, Tower, roof_owner }

pub const wild_night_count = 999

pub type WildNumber = Int where 1 <= it <= wild_night_count

const first_heavy_night = 6
const min_storeys = 3

// A longer flight would give a par of over two minutes.
const max_flight_time = 80s

const light_hint = "Send each gargoyle to the ledge with its number, and Pip to the roof. If you're stuck, press w to watch a way."

const heavy_hint = "7, 8 and 9 can't climb a storey by wing, so drop someone weighty on them. If you're stuck, press w to watch a way."

pub fn wild_title(number: WildNumber) -> Text { "Wild night {number}" }

// Draws towers until one has a quick enough route.
pub fn wild_night(number: WildNumber) -> Night {
  ledge_count = min(4 + (number - 1) / 5, bay_count)
  has_heavy = number >= first_heavy_night
  var rng = random.new(number)
  loop {
    ledges = draw_stairs(edit rng, draw_owners(edit rng, ledge_count, has_heavy)) else continue
    tower = draw_dusk(edit rng, ledges) else continue
    if has_heavy and not has_a_heavy_to_lift(tower) { continue }
    route = find_route(tower) else continue
    if route.time <= max_flight_time {
      hint = if has_heavy { heavy_hint } else { light_hint }
      return Night { title: wild_title(number), hint, par: par_for(route.time), tower }
    }
  }
}

fn par_for(flight_time: Duration) -> Duration {
  require 0s <= flight_time <= max_flight_time
  claim result <= 2m

  // It's the least multiple of five seconds that's at least 1.5 times the flight.
  claim result.ms() % 5000 == 0
  claim 2 * (result.ms() - 5000) < 3 * flight_time.ms() <= 2 * result.ms()

  5s * (flight_time.ms() * 3).ceil_div(2 * 5000)
}

// Wherever there are heavy gargoyles there's Husk, who can climb by itself and can lift any of
// them.
fn draw_owners(edit rng: Rng, count: Size, has_heavy: Bool) -> List<Gargoyle> {
  choices =
    Gargoyle.all.filter(owner => owner != roof_owner and (has_heavy or not owner.is_heavy()))
  loop {
    owners = rng.sample(choices, count)
    if not has_heavy or owners.has(:husk) { return owners }
  }
}

// Each ledge is within a storey and two bays of the one before. With these stairs and Husk, nobody
// can get stuck. There are none if the draw runs out of room, or stays too low.
fn draw_stairs(edit rng: Rng, owners: [Gargoyle]) -> List<Ledge>? {
  var last = Ledge { bay: 0, storey: 1, owner: owners[0] }
  var ledges: List<Ledge> = [last]
  for owner in owners[1..] {
    near = [-2, -1, 1, 2].map(step => (last.bay + step).floor_mod(bay_count))
    bay = try rng.choice(near.filter(bay => ledges.all(ledge => ledge.bay != bay)))
    last = Ledge { bay, storey: try Storey.of(last.storey + rng.below(2)), owner }
    ledges.push(last)
  }

  if last.storey >= min_storeys { ledges } else { none }
}

// Shuffles everyone. There's no tower if that leaves someone at home.
fn draw_dusk(edit rng: Rng, ledges: [Ledge]) -> Tower? {
  var sitters = ledges.map(ledge => ledge.owner) + [roof_owner]
  rng.shuffle(edit sitters)
  first_flyer = sitters.remove(ledges.size)
  for index, ledge in ledges {
    if sitters[index] == ledge.owner { return none }
  }

  Tower { ledges, sitters_at_dusk: sitters, first_flyer }
}

fn has_a_heavy_to_lift(tower: Tower) -> Bool {
  for index, sitter in tower.sitters_at_dusk {
    storey = tower.ledges[index].storey
    is_below_home = tower.ledges.any(home => home.owner == sitter and home.storey > storey)
    if sitter.is_heavy() and is_below_home { return true }
  }

  false
}

test par_for {
  40s     => 60s
  40040ms => 65s
  43320ms => 65s
  43360ms => 70s
  80s     => 2m
}
