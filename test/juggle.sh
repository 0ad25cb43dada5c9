#!/bin/sh
# Searches a high juggle with the built program, $PROGRAM. Each of its states has a timing of its
# own, which is the worst case for memory. src/search.tests counts the bytes of a lower one.
set -eu
here=$(dirname "$0")
. "$here/expect.sh"

printf 'move a\nreach 9999\nlift 60\nscore 1\nrecovery 30\n' > juggle
expect_exit 1 "$PROGRAM" search juggle --max-states 2000000
expect_text out 'Stepped 6,924,913 frames from 1 start, and kept 1,459,231 states.'
expect_text out 'Endless loop 1, of a: 1 point every 121 frames'

expect_exit 3 "$PROGRAM" search juggle --max-states 100000
expect_text err 'gave up, as there are more than 100,000 states'
