# One Ledge Too Few

A game for the terminal. At dusk the gargoyles are all on the wrong ledges of a round tower, and one
is in the air. Steer it onto a ledge, and whoever sat there is bumped into flight, and is yours to
steer. Get everyone home, and then perch Pip on the roof. There are six nights, each with a par time.

    stet build
    tmp/main

It needs a UTF-8 terminal of at least 72 by 23, and looks best in 24-bit color.

## How to play
| Key | What it does |
|-|-|
| ← → or h l | Spends a wingbeat to glide round the tower |
| ↑ or k | Spends a wingbeat to climb, or to stop a fall |
| ↓ or j | Stops gliding. If you weren't gliding, it stops climbing. Both are free |
| Space or Enter | Begins, pauses, or goes on to the next night |
| r, Esc, q | Restarts the night, goes back to the list of nights, quits |

- Each leap has four wingbeats. You land only on the way down.
- A gargoyle's number is its weight, and its home is the ledge with that number.
- The faster and heavier the lander, the higher the sitter flies. Brute (9) can send Pip (1) to the
  spire. But 7, 8 and 9 can't climb a storey on their wings, so drop someone weighty on them.
- A miss puts you back at the lowest ledge, and five seconds on the clock.
- The chart shows the tower unrolled. `(3)` is a gargoyle, `━4━` a ledge and `♥` someone at home.
  Dots show where you're heading, and `▸` marks the storeys that you're sure to reach if you spend
  the rest of your wingbeats on ↑ before you start to fall.

## What's proved
These hold for any tower and any keys, unless a number overflows, which is checked as the game runs.
- Each ledge holds one gargoyle, one more is airborne, and nobody is lost or doubled.
- Nobody falls through a ledge. The lander takes it, its sitter takes off from it at the speed that
  the arrival and the two weights give, and nobody else moves.
- Arriving faster or heavier never launches slower, and a heavier sitter never goes faster. Apart
  from the least launch, a bump gives no more energy than it was brought.
- A leap starts with four wingbeats, and each climb or new glide costs one. From the least launch,
  7, 8 and 9 can't gain a storey.
- A miss returns the same gargoyle to the lowest ledge's takeoff point, costs five seconds, and
  moves nobody else.
- A night begins with nobody at home. It's won exactly when the flyer comes down on the roof with
  every ledge holding its owner, and that flyer is Pip.

## What's only tested
- The launch formula's exact numbers, and the shape of a flight.
- That each night can be won within par, and can still be won after random keys or a long muddle.
- The keys, the screen, the forecast, the stars and the best times.
