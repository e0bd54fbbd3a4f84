# One Ledge Too Few

This is a game for the terminal. At dusk the gargoyles are all on the wrong ledges of a round tower,
and one is in the air. Steer it onto a ledge, and whoever sat there is bumped into flight, and is
yours to steer. Get everyone home, and then perch Pip on the roof. There are six nights with names
and 999 wild ones, and all are open from the start.

## Building it
The game is written in Stet. From this folder, the first command builds it and the second starts it.

    stet build
    tmp/main

It needs a UTF-8 terminal of at least 72 by 23, and looks best in 24-bit color.

## Your first leap
The game opens on the list of nights, with The Porch chosen.

1. Press space. The night begins, paused, with Wisp in the air.
2. Press →. Wisp hangs for a moment, and then glides to the right.
3. When the panel reads "↓ now lands at home", press ↓. Those words come less than a second after
   the →, and stay for half a second. If you're too late, `r` starts the night again.
4. Wisp lands, the news at the foot of the panel reads "Wisp is home.", and the heading has
   "home 1/3". Moss was on that ledge, so Moss is flying now.
5. Press space to pause and plan. The Porch's hint takes the place of the news until you press space
   again.

## How to play
A gargoyle's number is its weight, and its home is the ledge with that number. Pip's home is the
roof, which opens once everyone else is home.

Each leap has four wingbeats, and you land only on the way down. The faster and heavier the lander
is, the higher the sitter flies, so Brute (9) can send Pip (1) to the spire. But 7, 8 and 9 can't
climb a storey on their wings, so drop someone weighty on them.

Time is the score, and a night has no deadline and can't be lost. A miss puts you back at the lowest
ledge, and adds five seconds to the clock. A win within the night's par earns three stars, one
within twice par earns two, and any other earns one.

| Key | What it does |
|-|-|
| ← → or h l | Spends a wingbeat to glide round the tower |
| ↑ or k | Spends a wingbeat to climb, or to stop a fall |
| ↓ or j | Stops gliding. If you weren't gliding, it stops climbing. Both are free |
| Space or Enter | Begins a night, pauses, ends a pause, or goes on to the next night |
| Esc | Pauses a flight, leaves watching, or after a win goes to the list of nights |
| x | While your own night is paused, or after a win, goes to the list of nights |
| w | On the list, while paused or after a win, watches the game fly that night |
| t | While you watch, takes over the flight where it is |
| r | Restarts the night |
| q | Quits |

Letters work in either case. On the list, ↑ and ↓ choose a night. The wild nights are on its last
row, where you choose one with ← and →, or type its number.

The clock stops during a pause. An arrow ends your own pause and steers as well, but Esc does
nothing there, so it's safe to hold.

### The panel and the chart
The panel says where you're heading. While you glide over a ledge that you'd otherwise pass, it
reads "↓ now lands on ledge 4" or "↓ now lands at home" instead, with that landing's launch.

The chart shows the tower unrolled. `(3)` is a gargoyle, `━4━` is a ledge and `♥` is someone at
home. Dots show your path with no key pressed, and `✗` shows where that path hits the ground. `▸`
marks the storeys that you're sure to reach if you spend the rest of your wingbeats on ↑ before you
fall any further. That leaves none for a new glide, so a marked storey's ledges may be out of reach.

### Watching and taking over
Press `w` to watch the game fly a night. The panel lists each leap's keys as they're pressed. Space
pauses, and Esc takes you back to where you were.

A flight that you take over with `t` comes to you paused, and replaces any night of your own. Play
it on to the roof for practice. The win shows its time and stars, but sets no best time and adds no
stars to the list, since those have to be your own flight from dusk.

### Interruptions
A flight comes back paused after Ctrl-Z, after the terminal was too small, and after the terminal
has been frozen for two seconds. Until the screen is back you can quit or suspend the game, but
other keys do nothing.

### Records
Each night's best time is saved at the win, in the file `records`. That's in the folder
`one-ledge-too-few` under `$XDG_STATE_HOME`, or under `~/.local/state` if that's unset or empty. If
a win says "Not saved", your best times last until you quit, and the next win tries again. The list
says so too, until a save has them all.

If the list says "Records can't be read", the game leaves them untouched and saves nothing. To start
afresh, quit every copy of the game, and then remove that folder or move it away.

## Limits
- The game can't see a freeze behind a buffer that goes on taking its output, as a frozen SSH link
  does. The flight then goes on unseen, and may miss. `r` starts the night again.
- An arrow that arrives in pieces, as over a slow link, may count as Esc. On most terminals, Alt and
  a key count as Esc and then that key.
- Esc, then one of `[`, `O`, `]`, `P` and `_`, then a third key, all arriving together, may be read
  as one other key, so that none acts. For example, Esc, `O` and `Q` have the same bytes as F2.
- The file `records` can't be a link out of its folder, and the list says "Records can't be read" if
  it is. The whole folder can be a link.
- A relative `XDG_STATE_HOME` is taken from the folder that the game starts in, so a game that's
  started elsewhere has other records.

## What's proved
These hold for any tower and any keys, unless a number overflows, which is checked as the game runs.
They're about what each action and each tick of the clock does. Which key makes which action, how
often a tick comes and all that's drawn are only tested.

### Leaps and landings
- Each ledge holds one gargoyle, one more is airborne, and nobody is lost or doubled.
- Nobody falls through a ledge. The lander takes it, its sitter takes off from it, and nobody else
  moves.
- The sitter's speed comes from the arrival speed and the two weights, by the formula in NOTES.md.
  Arriving faster or heavier, or from higher up, never launches slower, and a heavier sitter never
  goes faster. A bump gives the sitter no more energy than the lander brought, except that there's a
  least launch, which even the softest landing gives.
- A leap has four wingbeats, and no keys or pauses get you more. While any are left, ↑ climbs and ←
  or → glides, and each climb or new glide costs one. From the least launch, 7, 8 and 9 can't gain a
  storey.
- A climbing wingbeat adds a fixed height for each gargoyle, less a little for rounding. That these
  are the nine heights in NOTES.md is only tested.
- A new flyer waits 0.4 seconds of the game's clock and then follows a parabola. Left alone, it
  always comes down.
- `▸` is drawn from a height that the flyer is sure to reach, if you spend every wingbeat on ↑
  before it falls any further, and press nothing else. No keys take it 0.04 storeys higher than
  that. This doesn't say that you can land on a ledge there.
- A miss returns the same gargoyle to the lowest ledge's takeoff point, costs five seconds, and
  moves nobody else. Each miss is counted once, and nothing else counts as one.

### A night
- A night begins with nobody at home, no time or misses, and its first flyer at the lowest ledge's
  takeoff point. It's won exactly when the flyer comes down on the roof with every ledge holding its
  owner, and that flyer is Pip.
- The clock runs only during a flight, and a pause changes nothing in the game.
- A restart begins the same night afresh. Going back (Esc) from your own flight only pauses it, and
  does nothing in your own pause. Leaving (`x`) works only from your own pause or after a win.
- Short of quitting, only restarting, leaving or taking over gives up a night that you haven't won.
- For a flight of up to 80 seconds, the formula for a wild night's par gives 1.5 times that, rounded
  up to a multiple of five seconds. That it's given the watched flight's time is only tested.

### Watching and taking over
- The watched flight begins the same night from dusk. Each of its ticks follows the same rules as
  yours, with at most one arrow pressed.
- Nothing while you watch changes your best times, and only taking over changes your own night.
- Taking over gives you the watched game exactly as it is, paused, and ends the watching. From then
  on only your arrows steer it. Taking over does nothing once Pip has perched, or if you aren't
  watching.

### Best times
- A night's best time changes only when you win it for the first time or faster, having flown it
  yourself from dusk, or when a save finds a new or better time in the file.
- A save keeps the better time for each night, yours or the file's, and won't replace records that
  it finds damaged. Noticing damage, and reading and writing the file itself, are only tested.
- A win counts as saved exactly when the save reports none of your best times missing from the file,
  and only another win or save changes that. That the win and the list then say "Not saved", or
  don't, is only tested.
- No file is written except by saving the records.

## What's only tested
Tests check each of these, but nothing proves them.

- The watched flight wins within par with no miss, on all 1,005 nights.
- All 999 wild nights have different towers, with the ledges, storeys and pars that NOTES.md gives,
  and none of them ever changes.
- A night can still be won however badly you've flown. The tests win the first five nights and wild
  nights 1 to 10 from every arrangement of their gargoyles, the sixth from about one in a hundred,
  and each other wild night from 20. They show that you can get to such a start by missing on
  purpose, and that on every wild tower everyone can get from each ledge to the next, the heavy ones
  with a lift.
- A win is saved before it's shown, and nothing is written before one. Records outlast a kill, a
  power cut, a failing disk and other copies of the game. A file that's cut short or has a bit
  changed is noticed, and left untouched. Links and a relative `XDG_STATE_HOME` work as the limits
  above say. The disk in these tests is simulated.
- The clock keeps real time, and the game waits for a slow or stalled terminal. The terminal in
  these tests is simulated.
- Each kind of interruption pauses a flight, and keys in one can only quit or suspend.
- Each key does its own job in each mode, and Esc and the arrows never give up a night, however
  their bytes arrive.
- Esc and the key after it both act, however close together they arrive, within the limit above.
- After taking over, the panel and the line of keys are as if you'd flown there yourself, until the
  win, except that the news of a watched landing keeps its words and color.
- The screen tells the truth, and your first leap goes as shown above. The forecast's words,
  including where ↓ lands, the news of each landing and the chart's `▸` and `✗` are compared with
  what then happens in the game. The round tower has only a few checks.
- The heading, the panel and the line of keys can be read against their background, in 24-bit color.
  With fewer colors that isn't tested.
- The stars and their total are counted as described, and times are written correctly.

## What's checked as it runs
- No number overflows, and no index is out of range.
- A wild night's tower is checked as it's drawn: each ledge has its own bay and owner, the ledges go
  from lowest to highest, and nobody starts at home. The six named nights' towers are checked for
  the same when the program is built.
