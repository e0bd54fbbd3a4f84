# Reviews

## 2027-01-09, at aa55d69
**No bug found.**

### What I tried
In the built program, on a terminal:
- Taking over: in a burst with other keys, twice, after my own win, after the watched Pip had
  perched, and during and after an interruption. A win that I took over set no best time, and one
  after `r` did.
- Interruptions: a small terminal, a stall, SIGSTOP, Ctrl-Z with `bg` and `fg`, and a hangup. Also a
  paste, stray bytes and half an escape sequence.
- Records that were empty, cut short, damaged or removed during play, or reached through links, and
  odd values of XDG_STATE_HOME. Three copies winning at once and then killed, and one copy holding
  the records for six seconds. Every win that wasn't saved said so.
- Sizes from 1 by 1 to 1000 by 300. The clock kept real time up to 400 by 110, and slowed with the
  flight at the largest. Each wild night appeared within 50 ms. With 16 or 256 colors, no text on
  the list or on wild night 21's panel had its background's color.

In tests that I didn't commit:
- Each wild night was won from 1,000 random arrangements.
- Each wild night was taken over one tick before the perch, won with no record, and then given 150
  random keys.

### For the owner to decide
None of these is a bug by SPEC.md, README.md or NOTES.md, but each could hurt a player. The worst is
first.
1. **A frozen SSH link can still spoil a flight.** NOTES.md counts buffered frames as taken. I stood
   in for such a link with a 2 MB buffer, began The Porch at 80 by 24, and pressed →. The game flew
   on unseen for 12 seconds, with a miss and several bumps, and came back paused at 0:17.6.
   README.md promises a pause after two frozen seconds, and doesn't mention this.
2. **Holding Esc throws the night away.** In flight, the first Esc pauses, and the key's first
   repeat goes to the list. There's no way back to that night.
3. **A win that I took over shows stars that it doesn't earn.** The Porch, taken over at 0:01.0,
   ends with "★★★" and "Taken over, so not recorded." This is the open question in NOTES.md.
4. **Good records behind a link "can't be read".** If the file `records` is a link to a file outside
   its folder, as some tools for syncing make it, the list shows no times and no win is saved. The
   file is unharmed, but README.md's only advice is to start afresh. Linking the whole folder works.
5. **Only the win's screen says "Not saved".** With the records' folder a link to nowhere, the list
   then shows the time and its stars with no warning, and they're gone after `q`.
6. **Esc and a key within 50 ms are both lost**, since they're read as Alt and that key. In flight,
   Esc and then ↑ 30 ms later neither paused nor climbed.

## 2027-01-09, second review, at 5d8df42
**One bug found.**

### The bug: in a short stall, Esc and the key after it are both lost
- **Input.** At 80 by 24, begin The Porch and press →. After 0.3 seconds, stop the terminal's output
  for 1.2 seconds, as `tcflow(fd, TCOOFF)` on the game's terminal does. Press Esc 0.3 seconds into
  that stall, and `q` 0.6 seconds after the Esc.
- **The right answer.** The game pauses and quits when the stall ends. NOTES.md says of keys typed
  in a stall, "After a shorter stall they all act". It does quit with no stall, with space in place
  of Esc, and after a stall of three seconds.
- **What it did.** It neither paused nor quit. Wisp flew on and missed, which put five seconds on
  the clock.
- **Also seen** with ↓, ↑, space, `k`, `r`, `w`, Ctrl-C or Ctrl-Z as the second key, in a stall of
  a quarter of a second, and with a terminal that just stopped reading for 1.6 seconds. Esc alone
  pauses, and Esc twice goes to the list. Point 6 above needs two keys within 50 ms, but here they
  can be as far apart as the stall is long.

### What else I tried
In the built program, on a terminal:
- All six named nights at 72 by 23, won by a script that pressed ↓ when the panel said to, with
  three copies sharing the records. Each won within par, and a new copy showed every time.
- Saving on a real disk: a kill at each sync and at the rename, SIGTERM and SIGHUP during a save,
  each sync failing, a failed rename, a limit on file size, and a temporary file left by a kill. No
  saved time was lost, and every win that was shown but not saved said so.
- Ctrl-Z, SIGTSTP and SIGSTOP under bash, starting in the background, and a hangup with SIGHUP
  ignored. Piped input and output, a terminal with no size, `TERM=dumb` and `NO_COLOR`.
- Other forms of the arrows and Enter, function keys, mouse reports, a terminal's replies, and a
  resize between two digits.
- 4,000 random keys with resizes over three minutes. There was no panic, and memory stayed near 6 MB.

In tests that I didn't commit:
- Full House was won from all 362,880 arrangements.
- Each wild night was watched to the end at 72 by 23. At every third tick, the flyer's number, the
  forecast and the line that lists the keys were on the screen.

### For the owner to decide
These follow on from the six above, which are still open.

7. **An arrow that arrives in two pieces can throw a paused night away.** A slow link can split a
   key's bytes. With 100 ms between ↑'s first byte and the rest, it was read as Esc, and the game
   went from the pause to the list. With 20 ms it climbed.
8. **In a long stall, only the first of `q`, Ctrl-C and Ctrl-Z acts.** After Ctrl-Z and then `q`,
   the game was suspended, and `fg` brought it back paused. NOTES.md says that "those three act when
   it ends", but an owner could well want only the first.
