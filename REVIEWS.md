# Reviews

## 2027-01-07, second review, at 25462ae
I looked where the first review, below, didn't: at slack, the counts, the inputs of each listed combo,
and larger fighters. I found one wrong answer, which is rare and does little harm, and no panic. I
didn't run the first review's two bugs again, and no code has changed since.

### Bug
**The best "finite" combo can use a link of a loop, and so score too much.**

    printf 'scale lift 100 100 40\nmove toss\nreach 5\nheight 7\nlift 10\nscore 10\n' > tmp/link.moves
    printf 'move tap\nwindup 1\nactive 2\nrecovery 3\nreach 5\nheight 12\nlift 1\nscore 50\n' >> tmp/link.moves
    tmp/main search tmp/link.moves

- *The right answer* for Combo 1 is 110 points from 3 hits, which the program lists second. README.md
  says that after each hit of a finite combo, "there's no way back to the state after the hit before".
- *The program* gives 120 points, for `toss@1 tap@19 toss@26 tap@31`. But after the hit on frame 26,
  there's a way back to the state after the hit on frame 21. These inputs are in that state again on
  frame 62, a frame after their `tap` hits, and `replay` calls them endless from frame 26 to 67:

      tmp/main replay tmp/link.moves toss@1 tap@19 toss@26 toss@36 toss@38 toss@48 toss@49 toss@59 tap@60 toss@67

- The listed combo is still inescapable and scores what it says, and the loop is reported. I saw this
  only in fighters made to show it, who have a move with no stun whose lift is scaled to 0. Among
  those, the worst that I saw was 180 points where 120 is right.

### For the owner to decide
- **An `interrupt ... on hit` that closes before the move can hit is accepted, and does nothing.** So
  is `gain` with no `meter`, though other settings that can do nothing are refused. A designer who
  counts the window from the hit, or lengthens a windup, gets no warning. This fighter is called
  safe, and with `2..6` she loops. Should such a line be refused?

      printf 'move jab\nwindup 4\nrecovery 9\nreach 9\nstun 8\nscore 5\ninterrupt 2..5 on hit with jab\n' > tmp/shut.moves

- **A juggle that loops in the corner takes gigabytes over a wide `distance`,** which README.md advises
  for guarding a build. The fighter below takes 13 s and 3 GB, for 152 million states. I stopped a
  generated one of 19 moves, with the same starts, at 100 s and 15 GB. I don't count it as a bug,
  since I can't show that seconds would do. Should "Speed and size" name this case?

      echo 'scale score 100 90 80 70 60 50 40 30 20 10' > tmp/corner.moves
      awk '$1 ~ /^(reach|knockback|lunge)$/ { $2 *= 3 } 1' examples/whole.moves |
        sed 's/lift 8$/lift 14/; s/^wall.*/wall 0/; s/^distance.*/distance 0..120/' >> tmp/corner.moves

### What I tried
- 29,314 reports on random fighters, against a search in another language that keeps every frame. It
  checked the first line's counts, each row, about 950,000 slacks, each lap's points and frames, that
  each loop's moves are minimal and no set is missed, and each combo's score, its fewest inputs, that
  it's finite and that it isn't the beginning of another. All agreed. It didn't check which of two
  combos with the same score and number of inputs is listed.
- Most of those were small. About 900 had high juggles, stuns of up to 999, meters and walls in the
  thousands, up to 70 moves, many short moves in a long stun, or a real game's kind of frame data.
  84 had over 600,000 states, and the largest 7.7 million. About 60 more were too large to compare.
- 878 generated characters of 7 to 20 moves, with normals, specials, a super, a dash and often a walk,
  for time and panics. All but six took under 12 s. Five of those took 13 to 41 s, with three searches
  sharing four cores, and the sixth is the one above.
- The examples with a walk added, with ten times the energy, and with `--top 2000`: each under 2 s.
  With ten times the lengths, examples/whole.moves passes the limit of 2 billion states.
- Combos of 510,000 and 600,000 hits, for over 2^32 points. Both were right, though the shorter's
  `Replay:` line was already too long for a command. No real game has that.
- A full disk for the output, a folder or `-` for the file, and options among a replay's inputs.

## 2027-01-07, at 1712043
I found no wrong answer and no panic, but two searches that take minutes after two edits to an
example. The times are for four cores.

### Bugs, worst first
**1. One wall takes minutes, where a range that includes it takes a second.**

    sed 's/lift 8$/lift 11/; s/^wall.*/wall 200/' examples/whole.moves > tmp/one_wall.moves
    tmp/main search tmp/one_wall.moves

- *The right answer* is the `fluff` loop, within seconds. With `wall 0..200`, the same fighter has
  these 31 starts and 6,200 more, and her search takes 1.4 s and 0.7 GB.
- *The program* found the loop after 102 s and 2.2 GB. With `lift 13`, it had printed nothing when I
  stopped it at 400 s and 8 GB.
- It needs no change of lift. With `meter 300`, `distance 0..40`, `wall 200` and `cost 10` on `toss`,
  examples/whole.moves takes 86 s, against 0.8 s with `wall 0..200`. Those two runs and the one with
  `lift 13` shared the machine with others.
- README.md says that a range from 0 costs least, but its figure for one wall is "about a second".

**2. The six-move pillow fighter needs over 16 GB after a careless timing change.**

    sed 's/recovery 13/recovery 6/; s/^wall.*/wall 0..600/' examples/pillow.moves > tmp/wide.moves
    tmp/main search tmp/wide.moves

- *The right answer* is the `fluff` loop, within seconds and a laptop's memory. It's the slip that
  SPEC.md is about, and README.md says that "a wide range of `wall` costs little".
- *The program* had printed nothing when I stopped it at 128 s and 16 GB. With `wall 0..400` it found
  the loop, in 55 s and 9.2 GB, or 18 s and 3.6 GB with `--top 1`. That's 211 million states, a sixth
  of what the 1.4 s search above covers. `wall 400` alone finds the same best score, 815, in 0.8 s.
- The owner has let the slow searches that README.md describes stay, and this may be akin to its
  ties. I count it since the listed combos don't tie (815, 795 and 785), the juggle is low, and
  README.md's worst figures are 14 s and 1.9 GB.

### For the owner to decide
- **`--opener` can call a looping fighter safe.** README.md's careless pillow fighter with
  `distance 0..20` exits with 1. With `--opener feathers` she gets "There are no endless loops." and
  exit code 0, and nothing in the report says that an opener was chosen. README.md warns of this, and
  NOTES.md asks about it. Should the report say so?
- **A second `--opener` silently replaces the first.** `--opener poke --opener swing` searches only
  `swing`, though a designer may think that both were covered. Should that be refused?
- **A far wall hides a corner loop, with no warning.** examples/whole.moves with `recovery 6` on
  `jab`, `distance 0..40` and `wall 400` is called safe, and with `wall 0..400` she loops. That follows
  a settled rule, but README.md's bold advice on guarding a build names only `distance`.
- **The limit of 2 billion states can't be raised, and can stop a search that has cost little.**
  examples/whole.moves with `meter 300`, `wall 0..1000` and `stun 15` on `sweep` exits with 3 and
  lists nothing, after 0.5 s and 0.1 GB.

### What I tried
- 10,678 random fighters against a frame-by-frame search that I wrote in another language. They had
  up to seven moves, meters and reaches of up to 9,999, up to 301 walls, scales of up to 30 numbers
  and `--top` from 1 to 40. 4,207 had an opener that hits, and 2,853 had loops. The exit code, every
  listed score, each loop's moves, "Other sets of moves loop too" and the first input all agreed.
  That didn't compare slack, the counts or the order of ties, or any fighter over 600,000 states.
- About 4,500 small edits of the two examples, with and without scales and an opener, for time,
  memory and panics. I stopped 26 of them at 12 s, and those led to the bugs above.
- Openers that are empty, unknown, not UTF-8, a dash, or named `with`, `on` or `5`, and the last of a
  ring of 255 moves. The edges of `--top`, `--max-states` and an input's frame.
- A file cut short at every byte, doubled, linked, piped, with a byte-order mark, CR LF and tabs, or
  not UTF-8, and a report given as a file. Each was searched or refused.
- All 100 million starts with one move at its limits, which I stopped at 60 s and 6.4 GB. No real
  game has that, so I don't count it.
