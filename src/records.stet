// The player's best time for each night that they've won.
import bytes { Bytes }
import ./night_id { NightId }
import ./nights { Stars }
import ./wild { WildNumber, wild_night_count }

// The stars are kept with the time, since working out every wild night's par would take a second.
pub data Win { time: Duration, stars: Stars }

pub type Records { pub readonly best: Map<NightId, Win> = Map() }
pub Records is Bytes { is_saved = true }

pub fn Records.new() -> Records { Records {} }

// The faster of two wins, or the first if it's a tie.
pub spec fn better(first: Win?, second: Win?) -> Win? {
  match (first, second) {
    (some(a), some(b)) => if b.time < a.time { second } else { first }
    (none, _) => second
    (_, none) => first
  }
}

pub fn Records.add(edit self, night: NightId, win: Win) {
  claim @best.get(night) == better((old @best).get(night), win)
  claim every other: NightId { other == night or @best.get(other) == (old @best).get(other) }

  edit best = @best.get_or_insert(night, win)
  if win.time < best.time { best = win }
}

pub fn Records.merge(edit self, other: Records) {
  claim every night: NightId {
    @best.get(night) == better((old @best).get(night), other.best.get(night))
  }

  for night, win in other.best { @add(night, win) }
}

pub fn Records.total_stars(self) -> Int { @best.values().sum(win => Int(win.stars)) }

// Whether these have every night that `other` has, with a time that's no worse.
pub fn Records.covers(self, other: Records) -> Bool {
  other.best.all((night, win) => @best.get(night) is some(own) and own.time <= win.time)
}

// The lowest wild night that hasn't been won, or 1 if they all have.
pub fn Records.next_wild_number(self) -> WildNumber {
  for number in 1..=wild_night_count {
    if not @best.has(:wild(number)) { return number }
  }

  1
}

test "the next wild night is the lowest that isn't won, or else the first" {
  var records = Records.new()
  win = Win { time: 10s, stars: 1 }
  for night in [NightId.named(1), :wild(2), :wild(4)] { records.add(night, win) }
  expect records.next_wild_number() == 1
  records.add(:wild(1), win)
  expect records.next_wild_number() == 3
  for number in 1..999 { records.add(:wild(number), win) }
  expect records.next_wild_number() == 999
  records.add(:wild(999), win)
  expect records.next_wild_number() == 1 and records.total_stars() == 1000
}
