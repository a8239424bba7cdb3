#!/bin/sh
# Runs the built program, $PROGRAM, with its output going to a full disk.
set -eu

# expect BODY_OF_MAIN TEXT_IN_THE_REPORT
expect() {
  echo "fn main() { $1 }" > a.tet
  code=0
  "$PROGRAM" a.tet > /dev/full 2> err || code=$?
  if [ "$code" != 4 ] || ! grep -q "$2" err || ! grep -q 'output was lost' err; then
    echo "'$1' ended with $code: $(cat err)"
    exit 1
  fi
}

expect 'print(1); alloc(int)[1] = 0;' 'a.tet:1: out of bounds'
