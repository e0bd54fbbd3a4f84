// A tower's ledges, who owns each, and where everyone is at dusk.
import ./flight { Bearing, bay_count, bay_width, storey_height, turn }
import ./gargoyle { Gargoyle }

// The one whose home is the roof. There's no ledge for Pip, which is why someone is always
// airborne.
pub const roof_owner = Gargoyle.pip

// How far to either side of its middle a ledge catches a flyer.
pub const ledge_half_width = 480

pub type Bay = Int where 0 <= it < bay_count

// The ground is storey 0. The screen has room for five storeys of ledges.
pub type Storey = Int where 1 <= it <= 5

pub data Ledge { bay: Bay, storey: Storey, owner: Gargoyle }

pub fn Ledge.bearing(self) -> Bearing { @bay * bay_width }
pub fn Ledge.height(self) -> Int { @storey * storey_height }

pub fn Ledge.spans(self, bearing: Bearing) -> Bool {
  claim result
    == ((bearing - @bay * bay_width).abs() <= ledge_half_width
      or (@bay == 0 and bearing >= flight.circumference - ledge_half_width))

  turn(@bearing(), bearing).abs() <= ledge_half_width
}

// The ledges go from lowest to highest, and each has a bay to itself, so that none shelters
// another.
pub data Tower { ledges: List<Ledge>, sitters_at_dusk: List<Gargoyle>, first_flyer: Gargoyle }
  where ledges.size > 0
    and sitters_at_dusk.size == ledges.size
    and every i in 0..ledges.size {
      every j in 0..i {
        ledges[j].storey <= ledges[i].storey and ledges[j].bay != ledges[i].bay
      }
    }
    and every i in 0..ledges.size { sitters_at_dusk[i] != ledges[i].owner }
    and Gargoyle.all.all(gargoyle => {
      homes(ledges, gargoyle) <= 1
        and places(sitters_at_dusk, first_flyer, gargoyle) == homes(ledges, gargoyle)
    })

// How many homes a gargoyle has on the tower.
pub fn homes(ledges: [Ledge], gargoyle: Gargoyle) -> Int {
  ledges.count(ledge => ledge.owner == gargoyle) + if gargoyle == roof_owner { 1 } else { 0 }
}

// How many places a gargoyle is in.
pub fn places(sitters: [Gargoyle], flyer: Gargoyle, gargoyle: Gargoyle) -> Int {
  sitters.count(sitter => sitter == gargoyle) + if gargoyle == flyer { 1 } else { 0 }
}

pub fn Tower.roof_storey(self) -> Int { @ledges[@ledges.size - 1].storey + 1 }

pub fn Tower.roof_height(self) -> Int {
  // The roof is one storey above the highest ledge.
  claim every ledge in @ledges { ledge.height() + storey_height <= result }
  claim @ledges[@ledges.size - 1].height() + storey_height == result

  @roof_storey() * storey_height
}
