#!/bin/sh
# Searches careless edits of the examples with the built program, $PROGRAM. Each takes a few seconds
# at most, and is given far longer. The expected reports came from a search that took these walls one
# at a time, and leave out the rows of their tables.
set -eu
here=$(dirname "$0")
. "$here/expect.sh"

# Takes the names of an example and a report, and the edit.
expect_loop() {
  sed "$3" "$here/../examples/$1.moves" > edited.moves
  expect_exit 1 timeout 40 "$PROGRAM" search edited.moves
  grep -v -e '^   ' -e '^  frame' -e '^$' out | diff "$here/reports/$2.txt" -
}

# It takes over 100 inputs to get from one far wall to this loop.
expect_loop whole one_wall 's/lift 8$/lift 11/; s/^wall.*/wall 200/'

# Hundreds of walls tie for each of these combos, and each wall has thousands of ways to play it.
for last in 400 600; do
  expect_loop pillow walls_to_$last "s/recovery 13/recovery 6/; s/^wall.*/wall 0..$last/"
done
