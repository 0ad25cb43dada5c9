#!/bin/sh
# Tests the output and exit codes of the built program, $PROGRAM. It runs in an empty folder.
set -eu
here=$(dirname "$0")
. "$here/expect.sh"

printf 'move jab\nwindup 2\nreach 5\nstun 3\nscore 10\n' > boxer
expect_exit 0 "$PROGRAM" replay boxer jab@1 jab@4
expect_text out '20 points from 2 hits'

expect_exit 1 "$PROGRAM" replay boxer jab@1 jab@5
expect_text out 'the defender can act on frame 7'

expect_exit 2 "$PROGRAM" replay missing jab@1
expect_text err 'no such file or folder'

expect_exit 0 "$PROGRAM" --help
expect_text out usage
