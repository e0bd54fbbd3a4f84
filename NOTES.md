# Notes

## Rules that must always hold
1. Nobody is lost or doubled. During play one gargoyle is airborne, and each ledge holds one.
2. When I come down on a ledge I land on it, and its occupant is the one that I steer next.
3. A launch follows from the arrival speed and the two weights alone. Arriving faster or heavier
   never launches anyone slower.
4. I get only a few wingbeats a flight, so a heavy gargoyle can't climb on its wings alone.
5. A miss puts the same gargoyle at the lowest ledge's takeoff point, costs time, and moves nobody
   else.
6. A night begins with nobody at home, and I win only by perching on the roof with everyone else
   at home.
7. However badly I've flown, the night can still be won.
8. After an interruption, my flight is exactly as it was when the pause began, and the clock doesn't
   move until I press a key that goes on.
9. If the screen says where ↓ lands, then one ↓ at that moment, and no other key, lands there with
   the launch shown.
10. Every wild night can be won within par, and its number always gives the same night.
11. Watching changes nothing in my own night, unless I take the flight over, which gives it up.
12. A best time is always one that I flew myself, from dusk to the roof. Once saved, it's never lost
    or made worse.
13. A flight that I take over is exactly as the watched one was when I pressed `t`, and its clock
    doesn't move until I go on.
14. After `t`, only my keys steer.
15. Esc and the arrows, however they arrive, never give up a night of mine that I haven't won.
16. Outside an interruption, Esc never swallows a key of the game that follows it. Both act, in
    order, however close together they arrive. This has one limit: Esc, then one of `[`, `O`, `]`,
    `P` and `_`, then a third key, all arriving together, may be read as one other key, so that none
    acts.
17. While the list shows a best time that couldn't be saved, it says "Not saved". Every win tries to
    save all my best times, even a win that betters none, and says "Not saved" too if any is left
    unsaved. While the records can't be read, a win counts none as saved, even one that was saved
    before. If I have no best times, no screen says it.

## Other rules
These are the ones that neither SPEC.md nor README.md gives.

### Flying
- A climbing wingbeat adds a fixed height, which the pars depend on. With a storey as 10,000, the
  lifts are Pip 3600, Wisp 3300, Fenn 3000, Moss 2800, Clink 2600, Husk 2400, Drum 1400, Ogg 1200
  and Brute 1000. Speeds are whole numbers, so a beat can add up to 85 less.
- A sitter leaves at 1.8 × lander ÷ (lander + sitter) of the arrival speed, but always fast enough
  to rise 0.4 storeys, and never for more than about 5.3. The arrival speed is the lander's speed at
  the height of the ledge, wherever the ticks fall.
- The first flyer, and one that has missed, takes off with the least launch and four wingbeats. If
  two ledges are lowest, it's from the one at the chart's left edge.
- While a new flyer waits at its takeoff point, the clock runs and wingbeats count, but ↓ can't
  cancel the launch yet.
- Asking for the glide that's already under way costs no wingbeat.
- A flyer that's left alone comes back down on the ledge that it left, and bumps its sitter, unless
  it's Pip coming down on the open roof.
- Someone who is at home can be bumped out again.
- Until every ledge holds its owner, a flyer passes in front of the roof.

### The screen
- A storey that would be cleared by less than 0.04 may have no `▸` until the wingbeats are spent.
- On the chart, the roof's words move aside while the flyer would touch them.
- Every character of the heading, the panel and the line of keys has a contrast of at least 2.5 to 1
  with its background, in 24-bit color.

### The clock and interruptions
- The clock counts ticks of 40 ms. If the terminal can't keep up, the flight and the clock slow down
  together, and if it takes no output at all they stop.
- My flight and its clock also wait while Esc is told from an arrow's first byte, which takes up to
  50 ms.
- An interruption is a terminal that's too small, Ctrl-Z, or two seconds or more in which the
  terminal takes no output, as when it stalls or the program is stopped from outside. It pauses a
  flight, whether it's mine or one that I'm watching, and leaves any other screen as it was.
- From the start of an interruption until the screen is back, only q, Ctrl-C and Ctrl-Z work. No
  key is read during a stall, so the first of those three acts when it ends, and the others are lost
  from its first moment. After a shorter stall they all act.
- A stall is counted from the first frame that the terminal doesn't take, so one that comes while a
  paused game has nothing to draw isn't an interruption. Linux reports progress in steps of about
  3.5 KB, so a terminal that takes under 2 KB a second counts as stalled.

### Wild nights
- Nights 1 to 5 have four ledges, and each further five add one, up to eight. They're on at least
  three storeys, and no two nights have the same ledges.
- Nights 1 to 5 have none of 7, 8 and 9. From night 6, one of those sits at least a storey below its
  home at dusk, and Husk is there to lift it.
- The par is the watched flight's time × 1.5, rounded up to a multiple of five seconds. It's never
  over two minutes.
- When the game starts, the list's last row has the lowest number that I haven't won, or 1 if I've
  won them all. After that it keeps the number that I last chose or played.
- On that row ← and → wrap round. On the other rows they move as ↑ and ↓ do, and digits do nothing.
- Digits typed in a row make a number, a fourth starts afresh, and a leading 0 is ignored. Any other
  key ends the number, but waiting doesn't. A tower appears within a fifth of a second.
- After a win, space goes on to the next number. From 999, and from Full House, it goes to the list.

### Watching and taking over
- The watched flight is the same every time, needn't be the fastest, and presses at most five keys a
  second.
- Its panel says where the leap will really end, and never where ↓ lands, since my ↓ does nothing
  (rule 9).
- Its news never calls a move a mistake, even if it bumps someone out of their home. After `t`, that
  news keeps its words and color until my own first landing or miss.
- Once Pip has perched, it waits and shows its time, with no stars. The line of keys offers `t` only
  until then.
- A win that I took over says that it isn't recorded (rule 12). But a flight that I take over before
  its clock has moved is all my own, so it counts, and so does one that I restart.

### Records
- Nothing is written outside the records' folder, apart from making the folders above it.
- Two copies may run at once. Each learns of the other's times when it starts and at each of its own
  wins. A save gives up if another copy holds the records for three seconds.
- Being killed while saving leaves the old records or the new.
- The list says "Records can't be read" if they're damaged or unreadable, or if neither
  XDG_STATE_HOME nor HOME is set.
