#!/bin/sh
# Runs the built program, $PROGRAM, on a long run, a full heap and the deepest nesting.
set -eu

# run EXIT_CODE runs the program on standard input, and saves what it prints in out and err.
run() {
  cat > a.tet
  code=0
  "$PROGRAM" a.tet > out 2> err || code=$?
  if [ "$code" != "$1" ]; then
    echo "expected exit code $1, but got $code: $(head -n 20 err)"
    exit 1
  fi
}

# A freed block's history outlasts a million later objects.
run 1 <<'END'
fn fib(n: int) -> int { if n < 2 { return n; } return fib(n - 1) + fib(n - 2); }
fn main() {
  var p = alloc(int);
  free(p);
  print(fib(28));
  *p = 1;
}
END
test "$(cat out)" = 317811
grep -q 'That block was freed at line 4' err

# One block that fills the heap gets a short drawing.
run 1 <<'END'
fn main() { var n = 64 << 20; var p = alloc(byte, n); p[n - 1] = 1; p[n] = 1; }
END
grep -q 'out of bounds' err
test "$(wc -l < err)" -lt 30

# Half a million leaks are each listed once.
run 3 <<'END'
fn main() { for var i = 0; i < 500000; i += 1 { *alloc(int) = i; } }
END
test "$(grep -c '^block #' err)" = 500000
test "$(grep -o '^block #[0-9]*' err | sort -u | wc -l)" -eq 500000

repeat() { yes "$1" | head -n 990; }
{
  echo 'fn main() {'
  repeat 'if 1 {'
  echo 'print('
  repeat '('
  echo 0
  repeat '+ 1)'
  echo ');'
  repeat '}'
  echo '}'
} | run 0
test "$(cat out)" = 990

# Each structure in a full heap has its own hold.
run 1 <<'END'
struct Student { name: [8]byte, age: int }
fn main() {
  var n = 4 << 20;
  var all = alloc(Student, n);
  for var i = 0; i < n; i += 1 { all[i].name[7] = 0; }
  all[n - 1].name[8] = 0;
}
END
grep -q 'That field covers bytes 67108848-67108855 ' err

# A long ring is one loss, with one head.
run 3 <<'END'
struct N { v: int, next: *N }
fn make(next: *N) -> *N { var n = alloc(N); n.next = next; return n; }
fn main() {
  var last = make(null);
  var head = last;
  for var i = 1; i < 200000; i += 1 { head = make(head); }
  last.next = head;
  last = null;
  for var i = 0; i < 200000; i += 1 { head = head.next; }
  head = null;
}
END
grep -q '^lost at line 10: 200,000 blocks, 3,200,000 bytes$' err
test "$(grep -c 'lost with block #200000$' err)" = 199999

# Each block in a deep recursion keeps only the calls that a report shows.
run 3 <<'END'
fn even(n: int) { var p = alloc(int); if n { odd(n - 1); } }
fn odd(n: int) { var p = alloc(int); even(n - 1); free(p); }
fn main() { even(30000); }
END
test "$(grep -c '^lost at line 1: ' err)" = 2
grep -q '^  ⋮ 29,991 more calls$' err

# A block that fills the heap can still be resized.
run 0 <<'END'
fn main() {
  var n = 64 << 20;
  var p = alloc(byte, n - 1);
  p[n - 2] = 7;
  p = realloc(p, n);
  print(p[n - 2]);
  free(p);
}
END
test "$(cat out)" = 7

# A million resizes keep the first item, and leave nothing unfreed.
run 0 <<'END'
fn main() {
  var p = alloc(int);
  *p = 7;
  for var i = 0; i < 1000000; i += 1 { p = realloc(p, 1 + i % 30); }
  print(*p);
  free(p);
}
END
test "$(cat out)" = 7

# A large object is uninitialized, whatever the earlier ones at its address held.
run 1 <<'END'
const N = 100000;
fn use(at: int, from: int) -> int {
  var local: [N]int;
  var block = alloc(int, N);
  local[at] = at;
  block[at] = local[at];
  var got = block[from];
  free(block);
  return got;
}
fn main() {
  var sum = 0;
  for var i = 0; i < N; i += 1 { sum += use(i, i); }
  print(sum);
  print(use(0, N - 1));
}
END
test "$(cat out)" = 4999950000
grep -q '^a.tet:15: uninitialized value' err
