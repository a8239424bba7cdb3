#!/bin/sh
# Checks that the built program, $PROGRAM, takes time only for the bytes that a program uses. Each
# case is compared with a thrifty program that does the same job, so the machine's speed cancels out.
set -eu

# compare NAME EXIT_CODE runs thrifty.tet and then a.tet, which has to print the same. It gets three
# times the processor time, rounded up to a second, and one second more.
compare() {
  limit=$(
    ("$PROGRAM" thrifty.tet > expected 2> err || true; times) |
      awk -F '[ms ]+' 'NR == 2 { print int(3 * (60 * ($1 + $3) + $2 + $4)) + 2 }'
  )
  code=0
  (ulimit -t "$limit"; exec "$PROGRAM" a.tet > out 2> err) || code=$?
  if [ "$code" != "$2" ]; then
    echo "$1: expected exit code $2 within $limit s, but got $code: $(head -n 5 err)"
    exit 1
  fi
  cmp expected out
}

# merge_sort MAKE FIRST DROP: each merge makes `t`, uses it from t[FIRST] on, and drops it.
merge_sort() {
  cat <<END
const N = 50000;
fn merge(a: *int, lo: int, mid: int, hi: int) {
  $1
  var i = lo; var j = mid;
  for var k = $2; i < mid || j < hi; k += 1 {
    if j == hi || i < mid && a[i] <= a[j] { t[k] = a[i]; i += 1; } else { t[k] = a[j]; j += 1; }
  }
  memcopy(a + lo, t + $2, (hi - lo) * 8);
  $3
}
fn sort(a: *int, lo: int, hi: int) {
  if hi - lo < 2 { return; }
  var mid = (lo + hi) / 2;
  sort(a, lo, mid); sort(a, mid, hi); merge(a, lo, mid, hi);
}
fn main() {
  var a = alloc(int, N);
  for var i = 0; i < N; i += 1 { a[i] = i * 7919 % N; }
  sort(a, 0, N);
  print(a[0], " ", a[N / 2], " ", a[N - 1]);
  free(a);
}
END
}

merge_sort 'var t = alloc(int, hi - lo);' 0 'free(t);' > thrifty.tet
merge_sort 'var t = alloc(int, N);' 0 'free(t);' > a.tet
compare 'a merge sort with a full-size block' 0
merge_sort 'var t: [N]int;' lo '' > a.tet
compare 'a merge sort with a full-size variable' 0
test "$(cat out)" = '0 25000 49999'
