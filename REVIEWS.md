# Reviews

## 2027-01-07, after `realloc` (2621af8)
One bug, of speed. No wrong answer or crash turned up.

### Bug: growing an array by an item at a time takes minutes
```
fn main() {
  var p: *int = null;
  for var i = 0; i < 100000; i += 1 { p = realloc(p, i + 1); p[i] = i; }
  free(p);
}
```
- **The right answer** is exit code 0 within seconds. The ticket calls a growing array an early
  exercise, and this is how many students first write it. The array ends at 800,000 bytes, about 1% of
  the heap. The same loop takes 2 ms in C, and 0.1 s here if it doubles the array.
- **What it did:** it exited with 0 after more than five minutes (316 s and 323 s in two runs), which
  looks like an endless loop. 20,000 ints take 2.5 s, 50,000 take 35 s, and 20,000 structures of
  64 bytes take 80 s. README.md advises doubling, but doesn't say that the other way can take minutes.

### For the owner to decide
README.md or NOTES.md names each of these, and the program does as they say.
- **`realloc` gets around a hold** (the open question in NOTES.md). With
  `struct S { name: [8]byte, age: int }` and `var s = alloc(S);`, the mistake
  `var q = realloc(s.name, 16);` isn't stopped. Then `q[8]` reads the old `age`, and
  `memcopy(q, "Bartholomew", 12)` overwrites it. After `free(q)`, the run exits with 0.
- **A bit that has been set can count as uninitialized.** `var b = alloc(byte); *b |= 1; if *b & 1 { }`
  is stopped, so a bitmap has to be cleared before it's used.
- **Killing the tool loses piped output.** `print("here"); while 1 { }` shows nothing through a pipe, even
  after Ctrl-C, which misleads a student who is hunting an endless loop.
- **A runaway allocation needs 1.5 GB before it's reported.** That goes for
  `while 1 { var p = alloc(int); }` and for endless doubling by `realloc`, with the usual heap. A small
  computer may not have that much.

### What was tried
- `realloc` by hand: null, stale, inner, held and forged pointers, variables and literals, counts that are
  0, negative or huge, a heap that's exactly full, a result that's dropped, and a shrink that cuts off
  a pointer or part of one.
- 5,000 generated programs against a separate model of bytes, addresses, room, stops and the line of
  each loss. All agreed.
- 15,000 generated programs with nested calls, structure values and `exit()`, and 8,000 examples that were
  cut short or given odd characters. None crashed, and the generated ones listed each leak once.
- A million leaks, 30,000 groups of them, chains of a million operators, and the deepest nesting. Each
  took seconds at most.
- CRLF, a byte order mark, text that isn't UTF-8, a link, a folder, a full disk, and the edges of `--heap`
  and `--stack`.

## 2027-01-07, a second look (ea770ff)
One more bug of speed, without `realloc`. No wrong answer or crash turned up.

### Bug: a large scratch array that's barely used makes a merge sort take minutes
```
const N = 200000;
fn sort(a: *int, lo: int, hi: int) {
  if hi - lo < 2 { return; }
  var mid = (lo + hi) / 2;
  sort(a, lo, mid); sort(a, mid, hi);
  var t = alloc(int, N);
  var i = lo; var j = mid;
  for var k = 0; k < hi - lo; k += 1 {
    if j == hi || i < mid && a[i] <= a[j] { t[k] = a[i]; i += 1; } else { t[k] = a[j]; j += 1; }
  }
  memcopy(a + lo, t, (hi - lo) * 8);
  free(t);
}
fn main() {
  var a = alloc(int, N);
  for var i = 0; i < N; i += 1 { a[i] = i * 7919 % N; }
  sort(a, 0, N);
  print(a[0], " ", a[N - 1]);
  free(a);
}
```
- **The right answer** is `0 199999` within seconds. A scratch array of the full size is a common way to
  write this exercise, and the two arrays take 5% of the heap. It takes 0.03 s in C, and 5.5 s here with
  `alloc(int, hi - lo)`, which reads and writes just the same items.
- **What it did:** it printed that after 298 s. A variable is slow too: with `N = 100000`, and
  `var t: [N]int;` in a separate `merge` function, the sort takes about 90 s. README.md doesn't say that
  bytes which are never used cost time.

### For the owner to decide
No document rules these out. The first three aren't mentioned in README.md or NOTES.md.
- **C's `--x` is accepted, and does nothing.** It's read as two minus signs. With
  `var a: [3]int = {10, 20, 30}; var top = 2;`, `a[--top]` gives 30 and leaves `top` at 2, where C gives
  20 and 1. `var n = 3; while --n { }` never ends. There's no warning, though `->` gets a helpful error.
- **A leading 0 is ignored.** `0644` is 644, where in C it's 420.
- **An initializer can't see its own variable.** `var n: Node = {1, &n};`, the usual start of a ring, is
  refused with "there's no variable named `n`". If an outer `n` of that type exists, it silently points
  to that one.
- **Only array fields are protected,** as README.md says. With `struct S { a: Inner, age: int }`, the
  mistake `memfill(&s.a, 0, sizeof(S))` wipes `age` and exits with 0. In a `[2][2]int`, `m[0][2]` reads
  `m[1][0]`.
- **A far field of null isn't called null,** as NOTES.md says. With `struct B { d: [1000]int, n: int }`
  and a null `b`, `b.n = 1` is stopped as a "pointer with no origin". The drawing does show that `b` is null.

### What was tried
- 2,000 generated programs against the same programs in C, for operators and their precedence, constants,
  narrow numbers, layouts, initializer lists, structures as arguments and results, shadowing, `break` and
  `continue`. All agreed, as did the labels and numbers on 5,376 rows of their drawings.
- Reports read by hand: a global's initializer that uses a later global or calls `main` through another
  function, an uninitialized field of a result, a returned variable's address, and a text with no 0 in its field.
- The speed of a list of two million nodes, a sieve to ten million, and large structures passed by value,
  which took 22 s at most. Inserting 50,000 ints at the front of an array by `memcopy` took 48 s.
- Chains of 200,000 fields, indexes, casts, `else if`s and nested structures, a list of 200,000 items, and
  50,000 functions. Each ran or was refused cleanly. Only the `else if`s were slow (33 s).
- Code inside strings, control characters in comments, a program read from a pipe, closed output streams,
  both streams in one pipe, and Ctrl-C at a terminal.
