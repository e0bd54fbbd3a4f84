// Which night it is: one of the six that have names, or a wild one.
import bytes { Bytes }
import ./nights { Night, nights }
import ./wild { WildNumber, wild_night, wild_title }

pub type NightNumber = Int where 0 <= it < nights.size

pub type NightId = named(NightNumber) | wild(WildNumber)
pub NightId is Bytes

// This takes a few milliseconds for a wild night, so keep the result.
pub fn NightId.night(self) -> Night {
  match self {
    :named(number) => nights[number]
    :wild(number) => wild_night(number)
  }
}

pub fn NightId.title(self) -> Text {
  match self {
    :named(number) => nights[number].title
    :wild(number) => wild_title(number)
  }
}

// The night that a win leads on to.
pub fn NightId.next(self) -> NightId? {
  claim match self {
    :named(number) => if number < 5 { result == some(:named(number + 1)) } else { result is none }
    :wild(number) => if number < 999 { result == some(:wild(number + 1)) } else { result is none }
  }

  match self {
    :named(number) => :named(try NightNumber.of(number + 1))
    :wild(number) => :wild(try WildNumber.of(number + 1))
  }
}
