#!/bin/sh
# Searches a whole character with the built program, $PROGRAM, with and without an endless loop.
# The expected reports came from a search that stepped and stored each state by itself.
set -eu
here=$(dirname "$0")

"$PROGRAM" search "$here/../examples/whole.moves" > out
diff "$here/reports/whole.txt" out

sed 's/recovery 8$/recovery 6/' "$here/../examples/whole.moves" > looping.moves
code=0
"$PROGRAM" search looping.moves > out || code=$?
test "$code" = 1
diff "$here/reports/whole_looping.txt" out
