#!/bin/sh
# Searches a high juggle with the built program, $PROGRAM. Each of its states has a timing of its
# own, which is the worst case for memory. src/search.tests counts the bytes of a lower one.
set -eu

printf 'move a\nreach 9999\nlift 60\nscore 1\nrecovery 30\n' > juggle
code=0
"$PROGRAM" search juggle --max-states 2000000 > out || code=$?
test "$code" = 1
grep -qF 'Stepped 6,924,913 frames from 1 start, and kept 1,459,231 states.' out
grep -qF 'Endless loop 1, of a: 1 point every 121 frames' out

code=0
"$PROGRAM" search juggle --max-states 100000 > out 2> err || code=$?
test "$code" = 3
grep -qF 'gave up, as there are more than 100,000 states' err
