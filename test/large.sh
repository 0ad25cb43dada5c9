#!/bin/sh
# Searches millions of states with the built program, $PROGRAM, and replays what it reports.
set -eu
here=$(dirname "$0")
. "$here/expect.sh"

# 9,999 energy pays for 9,999 hits, and each can come on any of 200 frames.
printf 'meter 9999\nmove pat\nreach 1\nstun 200\ncost 1\nscore 9999\n' > long
expect_exit 0 "$PROGRAM" search long
expect_text out 'kept 1,999,800 states'
expect_text out 'There are no endless loops.'
expect_text out 'Combo 1: 99,980,001 points from 9,999 hits in 9,999 frames'
test "$(grep -cF '199 (199 late)' out)" = 9998
"$PROGRAM" replay long $(sed -n 's/^  Replay: //p' out) > replayed
expect_text replayed '99,980,001 points from 9,999 hits'

# A juggle that needs the corner, from 3,321 starts.
cat > wide <<END
meter 40
distance 0..40
wall 0..80
move toss
  windup 8
  recovery 12
  reach 40
  knockback 4
  lift 14
  score 40
  cost 15
  interrupt 14..20 on hit with dash
move fluff
  windup 5
  active 2
  recovery 12
  reach 35
  height 60
  knockback 3
  lift 9
  score 20
move dash
  windup 6
  recovery 4
  lunge 3
  cost 10
  interrupt 5..10 with fluff
END
expect_exit 1 "$PROGRAM" search wide --top 1
grep -qE '^Stepped [0-9]+,[0-9]{3},[0-9]{3} frames from 3,321 starts' out
expect_text out 'Endless loop 1, of fluff: 20 points every 19 frames'
"$PROGRAM" replay wide $(sed -n 's/^  Replay: //p' out | head -n 1) > replayed
expect_text replayed 'Endless.'
summary=$(sed -n 's/^Combo 1: //p' out)
"$PROGRAM" replay wide $(sed -n 's/^  Replay: //p' out | tail -n 1) > replayed
expect_text replayed "$summary, and the defender never gets to act."

# Every wall that a file can give is quick to search, until there are too many states to count.
sed 's/^wall .*/wall 0..9999/' "$here/../examples/pillow.moves" > walls
expect_exit 0 "$PROGRAM" search walls
expect_text out 'Stepped 1,427,250,319 frames from 110,000 starts, and kept 126,043,570 states'
sed 's/^wall .*/wall 0..9999/' "$here/../examples/whole.moves" > walls
expect_exit 3 "$PROGRAM" search walls
test ! -s out
expect_text err 'gave up, as there are more than 2,000,000,000 states'

# Far fewer follow from her super, so its combos can be listed, but she can't be called safe.
expect_exit 3 "$PROGRAM" search walls --opener storm
expect_text out 'No endless loop opens with storm, but the other openers have too many states'
expect_text out 'from 310,000 starts'
expect_text out 'Combo 1: 180 points from 1 hit'
