# Reviews

## 2027-01-09, at aa55d69
**No bug found.**

### What I tried
In the built program, on a terminal:
- Taking over: in a burst with other keys, twice, after my own win, after the watched Pip had
  perched, and during and after an interruption. A win that I took over set no best time, and one
  after `r` did.
- Interruptions: a small terminal, a stall, SIGSTOP, Ctrl-Z with `bg` and `fg`, and a hangup. Also a
  paste, stray bytes and half an escape sequence.
- Records that were empty, cut short, damaged or removed during play, or reached through links, and
  odd values of XDG_STATE_HOME. Three copies winning at once and then killed, and one copy holding
  the records for six seconds. Every win that wasn't saved said so.
- Sizes from 1 by 1 to 1000 by 300. The clock kept real time up to 400 by 110, and slowed with the
  flight at the largest. Each wild night appeared within 50 ms. With 16 or 256 colors, no text on
  the list or on wild night 21's panel had its background's color.

In tests that I didn't commit:
- Each wild night was won from 1,000 random arrangements.
- Each wild night was taken over one tick before the perch, won with no record, and then given 150
  random keys.

### For the owner to decide
None of these is a bug by SPEC.md, README.md or NOTES.md, but each could hurt a player. The worst is
first.
1. **A frozen SSH link can still spoil a flight.** NOTES.md counts buffered frames as taken. I stood
   in for such a link with a 2 MB buffer, began The Porch at 80 by 24, and pressed →. The game flew
   on unseen for 12 seconds, with a miss and several bumps, and came back paused at 0:17.6.
   README.md promises a pause after two frozen seconds, and doesn't mention this.
2. **Holding Esc throws the night away.** In flight, the first Esc pauses, and the key's first
   repeat goes to the list. There's no way back to that night.
3. **A win that I took over shows stars that it doesn't earn.** The Porch, taken over at 0:01.0,
   ends with "★★★" and "Taken over, so not recorded." This is the open question in NOTES.md.
4. **Good records behind a link "can't be read".** If the file `records` is a link to a file outside
   its folder, as some tools for syncing make it, the list shows no times and no win is saved. The
   file is unharmed, but README.md's only advice is to start afresh. Linking the whole folder works.
5. **Only the win's screen says "Not saved".** With the records' folder a link to nowhere, the list
   then shows the time and its stars with no warning, and they're gone after `q`.
6. **Esc and a key within 50 ms are both lost**, since they're read as Alt and that key. In flight,
   Esc and then ↑ 30 ms later neither paused nor climbed.
