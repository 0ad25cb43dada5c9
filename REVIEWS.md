# Reviews

## 2027-01-07, at 1712043
I found no wrong answer and no panic, but two searches that take minutes after two edits to an
example. The times are for four cores.

### Bugs, worst first
**1. One wall takes minutes, where a range that includes it takes a second.**

    sed 's/lift 8$/lift 11/; s/^wall.*/wall 200/' examples/whole.moves > tmp/one_wall.moves
    tmp/main search tmp/one_wall.moves

- *The right answer* is the `fluff` loop, within seconds. With `wall 0..200`, the same fighter has
  these 31 starts and 6,200 more, and her search takes 1.4 s and 0.7 GB.
- *The program* found the loop after 102 s and 2.2 GB. With `lift 13`, it had printed nothing when I
  stopped it at 400 s and 8 GB.
- It needs no change of lift. With `meter 300`, `distance 0..40`, `wall 200` and `cost 10` on `toss`,
  examples/whole.moves takes 86 s, against 0.8 s with `wall 0..200`. Those two runs and the one with
  `lift 13` shared the machine with others.
- README.md says that a range from 0 costs least, but its figure for one wall is "about a second".

**2. The six-move pillow fighter needs over 16 GB after a careless timing change.**

    sed 's/recovery 13/recovery 6/; s/^wall.*/wall 0..600/' examples/pillow.moves > tmp/wide.moves
    tmp/main search tmp/wide.moves

- *The right answer* is the `fluff` loop, within seconds and a laptop's memory. It's the slip that
  SPEC.md is about, and README.md says that "a wide range of `wall` costs little".
- *The program* had printed nothing when I stopped it at 128 s and 16 GB. With `wall 0..400` it found
  the loop, in 55 s and 9.2 GB, or 18 s and 3.6 GB with `--top 1`. That's 211 million states, a sixth
  of what the 1.4 s search above covers. `wall 400` alone finds the same best score, 815, in 0.8 s.
- The owner has let the slow searches that README.md describes stay, and this may be akin to its
  ties. I count it since the listed combos don't tie (815, 795 and 785), the juggle is low, and
  README.md's worst figures are 14 s and 1.9 GB.

### For the owner to decide
- **`--opener` can call a looping fighter safe.** README.md's careless pillow fighter with
  `distance 0..20` exits with 1. With `--opener feathers` she gets "There are no endless loops." and
  exit code 0, and nothing in the report says that an opener was chosen. README.md warns of this, and
  NOTES.md asks about it. Should the report say so?
- **A second `--opener` silently replaces the first.** `--opener poke --opener swing` searches only
  `swing`, though a designer may think that both were covered. Should that be refused?
- **A far wall hides a corner loop, with no warning.** examples/whole.moves with `recovery 6` on
  `jab`, `distance 0..40` and `wall 400` is called safe, and with `wall 0..400` she loops. That follows
  a settled rule, but README.md's bold advice on guarding a build names only `distance`.
- **The limit of 2 billion states can't be raised, and can stop a search that has cost little.**
  examples/whole.moves with `meter 300`, `wall 0..1000` and `stun 15` on `sweep` exits with 3 and
  lists nothing, after 0.5 s and 0.1 GB.

### What I tried
- 10,678 random fighters against a frame-by-frame search that I wrote in another language. They had
  up to seven moves, meters and reaches of up to 9,999, up to 301 walls, scales of up to 30 numbers
  and `--top` from 1 to 40. 4,207 had an opener that hits, and 2,853 had loops. The exit code, every
  listed score, each loop's moves, "Other sets of moves loop too" and the first input all agreed.
  That didn't compare slack, the counts or the order of ties, or any fighter over 600,000 states.
- About 4,500 small edits of the two examples, with and without scales and an opener, for time,
  memory and panics. I stopped 26 of them at 12 s, and those led to the bugs above.
- Openers that are empty, unknown, not UTF-8, a dash, or named `with`, `on` or `5`, and the last of a
  ring of 255 moves. The edges of `--top`, `--max-states` and an input's frame.
- A file cut short at every byte, doubled, linked, piped, with a byte-order mark, CR LF and tabs, or
  not UTF-8, and a report given as a file. Each was searched or refused.
- All 100 million starts with one move at its limits, which I stopped at 60 s and 6.4 GB. No real
  game has that, so I don't count it.
