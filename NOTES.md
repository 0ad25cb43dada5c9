# Notes

## Rules that must always hold
1. From the first hit of a reported combo or loop to its last, my opponent never gets a frame in
   which to act.
2. A loop is called endless only if it returns to the very same state, energy and count included.
   So a repeat that a scale will end is never called endless.
3. Replaying the listed inputs gives exactly the stated score, and the game refuses none of them:
   each is paid for, and interrupts a move only where I allowed that.
4. An input works on every frame of its stated slack, and not on the frame before or after that.
5. If my fighter has an endless loop from the file's starts, I'm told, whichever opener I choose,
   and even if it only survives the scales at some counts. If I'm told that there's none, with no
   warning, then not even inputs that dash or miss before the first hit lead to one. This ends once
   the defender can act after a hit: there's no warning of what an earlier combo may have won.
6. After each hit of a finite combo, there's no way back to the state after the hit before, on any
   frame, even one in the middle of a move.
7. No finite combo scores more than the first listed. With `--opener`, that's of the combos that
   open with that move, as every listed combo and every loop's way in then does. Any move may
   follow.
8. Every hit is scaled by just the count that the hits before it have built up, in `search` as in
   `replay`. A file with no scale isn't scaled, whatever its `floor` and `counts` lines say.

## Other rules
### The move file
- A file is refused, with its line number, if a setting is unknown or repeated, a move costs more
  than the meter holds, a move without a reach has a hit's settings, or an interruption is outside
  frames 2 to the move's last.
- An `on hit` window that closes before its move can have hit is refused with that message only if
  nothing else is wrong with its line. One that only begins early is accepted, and so is `gain` with
  no `meter`.
- A scale with a number above the one before it gets "a scale can't rise", even if that number is
  also above 100 or the line is too long.
- Numbers that repeat at a scale's end are part of its length, so `100 100` lets the count reach 1.
- A move's name has only A-Z, a-z, 0-9 and `_.+-`, and doesn't begin with `-`.

### Reports
- Interrupting the opener before it hits isn't searched. `replay` refuses that, and dashing in
  first. If the opener is still under way, it says that the next input comes before the first hit.
- A combo ends with a hit that scores, so one that scores nothing isn't listed, and nor are last
  hits that are scaled to 0. A loop is listed even if it scores nothing, and one hit from one start
  is enough for `search` to take a file, whatever it scores.
- Of combos with the same score, the one with fewer inputs comes first. Loops with fewer moves come
  first among those listed. Other ties are listed as the plain search in src/plain lists them, so
  the same file always gives the same report. Of equally good ways to play a combo, `--opener` may
  list another than the whole search does, such as one from another start.
- The first input has no slack, since it starts the clock. Slack is one unbroken run of frames, so
  it stops at a gap between two windows.
- A row's score and energy are as they stand just before the next input, or after the last hit.
- An opener with no reach, such as a dash, "doesn't hit from any of the starts". So does any opener
  in a file where no move hits.
- The warning about a lunge comes straight after "There are no endless loops.", whether or not she
  can pay for the lunge, and whatever the opener. Its distance is the file's least, with no commas.

### The limit on states
- `--max-states` counts all the starts too, so a search with too many of those exits with 3 even if
  no move hits from any.
- With `--opener`, it counts just the states that follow from that move, besides the starts. An
  unknown name is refused before that limit applies, and an opener that can't hit after it. The
  search of the other openers has the same limit to itself, and counts as the whole search does.
