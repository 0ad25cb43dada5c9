#!/bin/sh
# Searches a whole character with the built program, $PROGRAM, with and without an endless loop.
# The first two expected reports came from a search that stepped and stored each state by itself.
set -eu
here=$(dirname "$0")
. "$here/expect.sh"

expect_exit 0 "$PROGRAM" search "$here/../examples/whole.moves"
diff "$here/reports/whole.txt" out

sed 's/recovery 8$/recovery 6/' "$here/../examples/whole.moves" > looping.moves
expect_exit 1 "$PROGRAM" search looping.moves
diff "$here/reports/whole_looping.txt" out

# The longest scale, if it weakens nothing, adds states and changes no combo.
{ echo scale stun $(yes 100 | head -n 30); cat "$here/../examples/whole.moves"; } > flat.moves
expect_exit 0 "$PROGRAM" search flat.moves
sed 1d out > combos
sed 1d "$here/reports/whole.txt" | diff - combos

# Scales like a real game's cut her best combo from 58 hits to 6.
cat - "$here/../examples/whole.moves" > scaled.moves <<END
scale score 100 100 80 70 60 50 40 30 20 10
scale stun 100 100 95 90 85 80 75 70 65 60
scale lift 100 100 95 90 85 80 75 70 65 60
END
expect_exit 0 "$PROGRAM" search scaled.moves --top 1
expect_text out 'Combo 1: 274 points from 6 hits'
"$PROGRAM" replay scaled.moves $(sed -n 's/^  Replay: //p' out) > replayed
expect_text replayed '274 points from 6 hits'

# An opener's best combo is the whole search's first that opens with it.
expect_exit 0 "$PROGRAM" search scaled.moves --opener jab --top 1
diff "$here/reports/whole_jab.txt" out
"$PROGRAM" search scaled.moves --top 116 > all
test "$(grep -c 'Replay: .* jab@1 ' all)" = 1
test "$(sed -n 's/^Combo 116: //p' all)" = "$(sed -n 's/^Combo 1: //p' out)"
tail -n 1 all | grep -q ' jab@1 '

# Every loop and combo opens with the opener, whichever of her attacks that is, and none hides
# that she has a loop.
for move in jab nudge cuff sweep swing slam toss fluff feathers whirl storm; do
  expect_exit 1 "$PROGRAM" search looping.moves --opener $move
  case $move in
    jab | nudge | cuff | sweep | slam | toss) expect_text out 'Endless loop 1' ;;
    *) expect_text out "No endless loop opens with $move, but another opener leads to one." ;;
  esac
  test "$(grep -o '[a-z]*@1\b' out | sort -u)" = "$move@1"
done
