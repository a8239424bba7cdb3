#!/bin/sh
# Runs the built program, $PROGRAM, with its output going to a full disk.
set -eu

# expect BODY_OF_MAIN TEXT_IN_THE_REPORT
expect() {
  echo "fn main() { $1 }" > a.tet
  code=0
  "$PROGRAM" a.tet > /dev/full 2> err || code=$?
  if [ "$code" != 4 ] || ! grep -q "$2" err || ! grep -q 'output was lost' err; then
    echo "'$1' ended with $code: $(cat err)"
    exit 1
  fi
}

expect 'print(1); alloc(int)[1] = 0;' 'a.tet:1: out of bounds'
expect 'print(1); var p = alloc(int);' 'memory leak'
expect 'print(1); var p = alloc(int); exit();' 'memory leak'

# A clean run has no other report. Nor has one that's cut short, whose blocks haven't leaked.
for body in 'print(1);' 'var p = alloc(int); while 1 { print(1); }'; do
  expect "$body" 'the disk is full'
  test "$(wc -l < err)" -eq 1
done
