#!/bin/sh
# Tries the built program, $PROGRAM. It runs in an empty folder.
set -eu

echo 'fn main() { print(6 * 7); }' > answer.tet
test "$("$PROGRAM" answer.tet)" = 42
