// Finds a way to win a night. It plays copies of the game, so it can't disagree with the rules.
//
// The wild nights' towers and pars depend on what this finds, so any change here changes them.
import ./flight { Bearing, bay_width, circumference, storey_height, turn }
import ./game { Game }
import ./gargoyle { Gargoyle }
import ./leap { Leap }
import ./tower { Tower }

// The leaps that win a night from dusk, with no miss.
pub data Route { leaps: List<Leap>, time: Duration }

// The search gives up after trying every leap from this many positions, which takes about 10 ms.
const max_positions = 400

// A takeoff, and the leaps that led to it.
data Position { game: Game, leaps: List<Leap> }

// Looks for a quick route, by always going on from the position that promises the earliest win.
pub fn find_route(tower: Tower) -> Route? {
  var positions: List<Position> = [Position { game: Game.new(tower), leaps: [] }]
  var tried = Set<Int>(), waiting = Heap<(Duration, Int)>()
  waiting.push((0s, 0), (a, b) => a < b)
  while tried.size < max_positions {
    (_, index) = try waiting.pop((a, b) => a < b)
    Position { game, leaps } = copy positions[index]
    if game.is_won { return Route { leaps, time: game.time } }
    if not tried.add(likeness(game)) { continue }

    for number, ledge in tower.ledges {
      if ledge.height() > game.flight.reach() { break }
      for climbs in [false, true] {
        leap = Leap { ledge, climbs }
        var next = copy game
        if leap.fly(edit next) != :bumped(number) and not next.is_won { continue }
        waiting.push((next.time + time_to_win(next), positions.size), (a, b) => a < b)
        positions.push(Position { game: next, leaps: leaps + [leap] })
      }
    }
  }

  none
}

// Two takeoffs have the same number if everyone is in the same place, and the launches are close.
fn likeness(game: Game) -> Int {
  var number = game.flight.climb / 50 * circumference + game.flight.bearing
  for sitter in game.sitters { number = number * 10 + sitter.weight }
  number
}

// A guess at how long the rest of the night will take. It's on the high side, which keeps the
// search short.
fn time_to_win(game: Game) -> Duration {
  if game.is_won { return 0s }
  flight = game.flight
  height_with_a_glide = flight.reach() - flight.flyer.lift
  var time = time_to_get_home(game.tower, flight.flyer, flight.bearing, height_with_a_glide)
  for index, ledge in game.tower.ledges {
    if not game.is_home(index) {
      time += time_to_get_home(game.tower, game.sitters[index], ledge.bearing(), ledge.height())
    }
  }

  time
}

fn time_to_get_home(tower: Tower, gargoyle: Gargoyle, bearing: Bearing, height: Int) -> Duration {
  (home_bearing, home_height) = match tower.ledges.first_where(ledge => ledge.owner == gargoyle) {
    some(ledge) => (ledge.bearing(), ledge.height())
    none => (bearing, tower.roof_height())
  }

  per_storey = if gargoyle.is_heavy() { 7s } else { 1s }
  climb = per_storey * max(home_height - height, 0) / storey_height
  5s + climb + 500ms * (turn(bearing, home_bearing).abs() / bay_width)
}
