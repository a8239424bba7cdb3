#!/bin/sh
# Checks that the built program, $PROGRAM, takes time only for the bytes that a program uses. Each
# case is compared with a thrifty program that does the same job, so the machine's speed cancels out.
set -eu

# compare NAME EXIT_CODE runs thrifty.tet and then a.tet, which has to print the same. It gets three
# times the processor time, rounded up to a second, and one second more.
compare() {
  limit=$(
    ("$PROGRAM" thrifty.tet > expected 2> err || true; times) |
      awk -F '[ms ]+' 'NR == 2 { print int(3 * (60 * ($1 + $3) + $2 + $4)) + 2 }'
  )
  code=0
  (ulimit -t "$limit"; exec "$PROGRAM" a.tet > out 2> err) || code=$?
  if [ "$code" != "$2" ]; then
    echo "$1: expected exit code $2 within $limit s, but got $code: $(head -n 5 err)"
    exit 1
  fi
  cmp expected out
}

# merge_sort MAKE FIRST DROP: each merge makes `t`, uses it from t[FIRST] on, and drops it.
merge_sort() {
  cat <<END
const N = 50000;
fn merge(a: *int, lo: int, mid: int, hi: int) {
  $1
  var i = lo; var j = mid;
  for var k = $2; i < mid || j < hi; k += 1 {
    if j == hi || i < mid && a[i] <= a[j] { t[k] = a[i]; i += 1; } else { t[k] = a[j]; j += 1; }
  }
  memcopy(a + lo, t + $2, (hi - lo) * 8);
  $3
}
fn sort(a: *int, lo: int, hi: int) {
  if hi - lo < 2 { return; }
  var mid = (lo + hi) / 2;
  sort(a, lo, mid); sort(a, mid, hi); merge(a, lo, mid, hi);
}
fn main() {
  var a = alloc(int, N);
  for var i = 0; i < N; i += 1 { a[i] = i * 7919 % N; }
  sort(a, 0, N);
  print(a[0], " ", a[N / 2], " ", a[N - 1]);
  free(a);
}
END
}

merge_sort 'var t = alloc(int, hi - lo);' 0 'free(t);' > thrifty.tet
merge_sort 'var t = alloc(int, N);' 0 'free(t);' > a.tet
compare 'a merge sort with a full-size block' 0
merge_sort 'var t: [N]int;' lo '' > a.tet
compare 'a merge sort with a full-size variable' 0
test "$(cat out)" = '0 25000 49999'

# scratch COUNT MAKE DROP PLACE ENDING: each of many calls makes `t`, and uses its last item and one
# other.
scratch() {
  cat <<END
const N = $1;
fn use(at: int, p: *int) -> int { $2 t[at] = p; t[N - 1] = t[at]; var n = *t[N - 1]; $3 return n; }
fn main() {
  var p = alloc(int); var sum = 0;
  for var i = 0; i < 15000; i += 1 { *p = i; sum += use($4, p); }
  print(sum);
  $5
}
END
}

# A loss makes the tool run the program again, and look in each object that ends.
try_scratch() {
  for place in 0 'i * 7919 % N'; do
    for ending in '0 free(p);' '3 p = null;'; do
      scratch 2 "$2" "$3" "$place" "${ending#* }" > thrifty.tet
      scratch "$1" "$2" "$3" "$place" "${ending#* }" > a.tet
      compare "$2 t[$place] $3 ${ending#* }" "${ending%% *}"
    done
  done
}

try_scratch 130000 'var t: [N]*int;' ''
try_scratch 8000000 'var t = alloc(*int, N);' 'free(t);'
try_scratch 8000000 'var t = alloc(*int, N);' 'free(realloc(t, 1));'
try_scratch 8000000 'var t = realloc(alloc(*int), N);' 'free(t);'

# build ITEM MAKE RESIZE SET ENDING: fills an array of 100,000 items, and may resize it for each.
build() {
  cat <<END
const N = 100000;
struct Padded { tag: byte, n: int }
fn main() {
  var unset: $1;
  var p: *$1 = $2;
  for var i = 0; i < N; i += 1 { $3 $4 }
  $5
}
END
}

build int 'alloc(int, N)' '' 'p[i] = i;' 'print(p[N - 1]); free(p);' > thrifty.tet
build int null 'p = realloc(p, i + 1);' 'p[i] = i;' 'print(p[N - 1]); free(p);' > a.tet
compare 'growing by an int at a time' 0
test "$(cat out)" = 99999

# try_growing ITEM RESIZE SET EXIT_CODE ENDING
try_growing() {
  build "$1" "alloc($1, N)" '' "$3" "$5" > thrifty.tet
  build "$1" null "$2" "$3" "$5" > a.tet
  compare "$2 $3 $5" "$4"
}

by_one='p = realloc(p, i + 1);'
try_growing byte "$by_one" 'p[i] = i;' 3 'print(p[N - 1]); exit();'
try_growing Padded "$by_one" 'p[i].tag = 1; p[i].n = i;' 3 'print(p[N - 1].n);'
try_growing int "$by_one" 'p[i / 2] = unset; p[i / 2] = 0; p[i] = i;' 0 'print(p[N - 1]); free(p);'
try_growing int 'p = realloc(realloc(p, 50 * N), i + 1);' 'p[i] = i;' 3 'print(p[N - 1]);'
try_growing int "$by_one" '' 1 'for var i = 1; i < N; i += 2 { p[i] = i; } print(p[N / 2]);'
grep -q 'It began at byte 400000 of block #50001,' err
try_growing int "$by_one" 'p[i] = i;' 1 'print(realloc(p, N) == p); print(p[0]);'
grep -q '^a.tet:7: use after free' err
try_growing '*int' "$by_one" 'p[i] = alloc(int); *p[i] = i;' 3 'print(*p[N - 1]); p = null;'
grep -q '^lost at line 7: 100,001 blocks, 1,600,000 bytes$' err

build '*int' 'alloc(*int, N)' '' 'p[i] = alloc(int);' 'free(p);' > thrifty.tet
build '*int' 'alloc(*int, N)' '' 'p[i] = alloc(int);' \
  'for var n = N; n; n -= 1 { p = realloc(p, n - 1); } free(p);' > a.tet
compare 'shrinking by a pointer at a time' 3
grep -q '^lost at line 7: 100,000 blocks, 800,000 bytes$' err
