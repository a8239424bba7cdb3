#!/bin/sh
# Runs each example through the built program, $PROGRAM, and checks how it ends.
set -eu

cp "$(dirname "$0")"/../examples/*.tet .

# expect NAME EXIT_CODE OUTPUT FIRST_LINE_OF_REPORT
expect() {
  code=0
  "$PROGRAM" "$1.tet" > out 2> err || code=$?
  if [ "$code" != "$2" ] || [ "$(paste -sd ' ' out)" != "$3" ] || [ "$(head -n 1 err)" != "$4" ]; then
    echo "$1.tet ended with $code:"
    cat out err
    exit 1
  fi
}

expect list 0 '1 4 9 16 25' ''
expect stale 1 'same address: 1' 'stale.tet:13: use after free'
expect grow 1 '' 'grow.tet:10: use after free'
expect overflow 1 '' 'overflow.tet:4: out of bounds'
expect field 1 '' 'field.tet:7: out of bounds'
expect scope 1 '' 'scope.tet:8: use after scope'
expect uninitialized 1 'width 80' 'uninitialized.tet:14: uninitialized value'
expect leak 3 'Middlemarch has 880 pages' \
  'leak.tet: memory leak: the program ended with 1 unfreed block, of 12 bytes in all'
expect lost 3 '' 'lost.tet: memory leak: the program ended with 2 unfreed blocks, of 32 bytes in all'

# With both streams in one file, the report comes after what the program printed.
"$PROGRAM" stale.tet > both 2>&1 || true
test "$(head -n 1 both)" = 'same address: 1'
