// The player's best time for each night that they've won.
import bytes { Bytes }
import ./night_id { NightId }
import ./nights { Stars }

// The stars are kept with the time, since working out every wild night's par would take a second.
pub data Win { time: Duration, stars: Stars }

pub type Records { pub readonly best: Map<NightId, Win> = Map() }
pub Records is Bytes { is_saved = true }

pub fn Records.new() -> Records { Records {} }

// The faster of two wins, or the first if it's a tie.
pub spec fn better(first: Win?, second: Win?) -> Win? {
  match (first, second) {
    (some(a), some(b)) => if b.time < a.time { second } else { first }
    (none, _) => second
    (_, none) => first
  }
}

pub fn Records.add(edit self, night: NightId, win: Win) {
  claim @best.get(night) == better((old @best).get(night), win)
  claim every other: NightId { other == night or @best.get(other) == (old @best).get(other) }

  edit best = @best.get_or_insert(night, win)
  if win.time < best.time { best = win }
}

pub fn Records.merge(edit self, other: Records) {
  claim every night: NightId {
    @best.get(night) == better((old @best).get(night), other.best.get(night))
  }

  for night, win in other.best { @add(night, win) }
}

pub fn Records.total_stars(self) -> Int { @best.values().sum(win => Int(win.stars)) }
