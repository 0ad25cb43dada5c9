# Notes

## Open questions
- May a search list another of several combos that tie in score and inputs? Today it lists the ones
  that it always has, and for that it goes through every timing of each better combo. That's why
  some edits near the ticket's still take over 10 s, as README.md says under "What stays slow".

## Rules that must always hold
1. From the first hit of a reported combo or loop to its last, my opponent never gets a frame in
   which to act.
2. A loop is called endless only if it returns to the very same state, energy and count included.
   So a repeat that a scale will end is never called endless.
3. Replaying the listed inputs gives exactly the stated score.
4. No listed input is one that the game would refuse: it's paid for, and it interrupts a move only
   where I allowed that.
5. If my fighter has an endless loop from the file's starts, I'm told, even if it only survives the
   scales at some counts. No finite combo scores more than the first listed. With `--opener`, that's
   of the combos that open with that move. Choosing an opener never hides a loop.
6. An input works on every frame of its stated slack, and not on the frame before or after that.
7. If I'm told that there are no endless loops, with no warning, then no inputs from the file's
   starts lead to one, even inputs that dash or miss before the first hit. This ends once the
   defender can act after a hit: there's no warning of what an earlier combo may have won.
8. Every hit is scaled by just the count that the hits before it have built up, in `search` as in
   `replay`.
9. A file with no scale isn't scaled or slowed, whatever its `floor` and `counts` lines say.
10. With `--opener`, every listed combo and every loop's way in opens with that move. Any move may
    follow. Without it, no answer is changed or slowed.
11. After each hit of a finite combo, there's no way back to the state after the hit before, on any
    frame, even one in the middle of a move.
12. No search without `--opener` gets slower.

## Other rules
- Interrupting the opener before it hits isn't searched. `replay` refuses that, and dashing in
  first. If the opener is still under way, it says that the next input comes before the first hit.
- A combo's score is the sum of its hits' scores, each scaled and rounded down by itself.
- A combo ends with a hit that scores, so one that scores nothing isn't listed, and nor are last
  hits that are scaled to 0. A loop is listed even if it scores nothing.
- Of combos with the same score, the one with fewer inputs comes first. Loops with fewer moves come
  first among those listed. The same file always gives the same report.
- The first input has no slack, since it starts the clock. Slack is one unbroken run of frames, so
  it stops at a gap between two windows.
- A row's score and energy are as they stand just before the next input, or after the last hit.
- A file is refused, with its line number, if a setting is unknown or repeated, a move costs more
  than the meter holds, a move without a reach has a hit's settings, a move without a windup has a
  lunge above 0, or an interruption is outside frames 2 to the move's last.
- An `on hit` window that closes before its move can have hit is refused with that message only if
  nothing else is wrong with its line. One that only begins early is accepted, and so is `gain` with
  no `meter`.
- A scale with a number above the one before it gets "a scale can't rise", even if that number is
  also above 100 or the line is too long.
- Numbers that repeat at a scale's end are part of its length, so `100 100` lets the count reach 1.
- A move's name has only A-Z, a-z, 0-9 and `_.+-`, and doesn't begin with `-`.
- `replay` starts at the file's least distance and wall, unless it's given others.
- A search that passes `--max-states`, which counts the starts too, lists nothing. The default is
  2 billion, which is also the most. It exits with 3 even if no move hits from any start.
- One hit from one start is enough for `search` to take a file, even if it scores nothing.
- With `--opener`, `--max-states` counts all the starts, and just the states that follow from that
  move. An unknown name is refused before that limit applies, and an opener that can't hit after it.
  The search of the other openers has the same limit to itself, and counts as the whole search does.
- Of equally good ways to play a combo, `--opener` may list another than the whole search does, such
  as one from another start.
- An opener with no reach, such as a dash, "doesn't hit from any of the starts". So does any opener
  in a file where no move hits.
- The warning about a lunge comes straight after "There are no endless loops.", whether or not she
  can pay for the lunge, and whatever the opener. Its distance is the file's least, with no commas.
