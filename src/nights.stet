// The six nights, from easiest to hardest.
import ./tower { Ledge, Tower }

pub data Night { title: Text, hint: Text, par: Duration, tower: Tower }

pub type Stars = Int where 1 <= it <= 3

pub fn Night.stars(self, time: Duration) -> Stars {
  if time <= @par { 3 } else if time <= @par * 2 { 2 } else { 1 }
}

pub const nights: List<Night> = [
  Night {
    title: "The Porch",
    hint: "Each gargoyle's home is the ledge with its number. Glide toward it, and press down when you're over it.",
    par: 20s,
    tower: Tower {
      ledges: [
        Ledge { bay: 0, storey: 1, owner: :moss },
        Ledge { bay: 1, storey: 1, owner: :wisp },
        Ledge { bay: 2, storey: 2, owner: :fenn },
      ],
      sitters_at_dusk: [:fenn, :moss, :pip],
      first_flyer: :wisp,
    },
  },
  Night {
    title: "The Spire",
    hint: "A gargoyle's number is its weight. Drop a heavy one from high up, and a light one flies to the spire.",
    par: 30s,
    tower: Tower {
      ledges: [
        Ledge { bay: 0, storey: 1, owner: :brute },
        Ledge { bay: 1, storey: 2, owner: :clink },
        Ledge { bay: 3, storey: 2, owner: :fenn },
        Ledge { bay: 4, storey: 3, owner: :husk },
        Ledge { bay: 6, storey: 4, owner: :wisp },
      ],
      sitters_at_dusk: [:pip, :fenn, :husk, :wisp, :brute],
      first_flyer: :clink,
    },
  },
  Night {
    title: "The Long Way Round",
    hint: "Pip's home is the roof, which opens last. If Pip comes out early, land it on someone who isn't home yet.",
    par: 35s,
    tower: Tower {
      ledges: [
        Ledge { bay: 0, storey: 1, owner: :husk },
        Ledge { bay: 6, storey: 1, owner: :fenn },
        Ledge { bay: 1, storey: 2, owner: :wisp },
        Ledge { bay: 7, storey: 2, owner: :clink },
        Ledge { bay: 2, storey: 3, owner: :moss },
      ],
      sitters_at_dusk: [:wisp, :clink, :husk, :fenn, :pip],
      first_flyer: :moss,
    },
  },
  Night {
    title: "Ogg's Stairs",
    hint: "Ogg can't climb a storey by wing. Take a middleweight high and drop it on Ogg, one step after another.",
    par: 45s,
    tower: Tower {
      ledges: [
        Ledge { bay: 0, storey: 1, owner: :wisp },
        Ledge { bay: 1, storey: 1, owner: :moss },
        Ledge { bay: 2, storey: 2, owner: :fenn },
        Ledge { bay: 4, storey: 3, owner: :husk },
        Ledge { bay: 6, storey: 4, owner: :ogg },
      ],
      sitters_at_dusk: [:ogg, :fenn, :pip, :moss, :husk],
      first_flyer: :wisp,
    },
  },
  Night {
    title: "Counterweight",
    hint: "Nothing lifts Brute like another heavyweight, and Drum is sitting high up. Don't waste that fall.",
    par: 55s,
    tower: Tower {
      ledges: [
        Ledge { bay: 0, storey: 1, owner: :fenn },
        Ledge { bay: 7, storey: 1, owner: :drum },
        Ledge { bay: 5, storey: 2, owner: :wisp },
        Ledge { bay: 4, storey: 3, owner: :clink },
        Ledge { bay: 2, storey: 4, owner: :brute },
        Ledge { bay: 1, storey: 4, owner: :moss },
      ],
      sitters_at_dusk: [:brute, :moss, :clink, :pip, :drum, :wisp],
      first_flyer: :fenn,
    },
  },
  Night {
    title: "Full House",
    hint: "All nine are out, and Brute lives at the very top. Pause whenever you need to plan.",
    par: 75s,
    tower: Tower {
      ledges: [
        Ledge { bay: 0, storey: 1, owner: :wisp },
        Ledge { bay: 1, storey: 1, owner: :clink },
        Ledge { bay: 2, storey: 2, owner: :ogg },
        Ledge { bay: 3, storey: 2, owner: :fenn },
        Ledge { bay: 4, storey: 3, owner: :husk },
        Ledge { bay: 5, storey: 4, owner: :drum },
        Ledge { bay: 6, storey: 4, owner: :moss },
        Ledge { bay: 7, storey: 5, owner: :brute },
      ],
      sitters_at_dusk: [:brute, :drum, :moss, :husk, :pip, :wisp, :ogg, :clink],
      first_flyer: :fenn,
    },
  },
]
