# Reviews

## 2027-01-07, after `realloc` (2621af8)
One bug, of speed. No wrong answer or crash turned up.

### Bug: growing an array by an item at a time takes minutes
```
fn main() {
  var p: *int = null;
  for var i = 0; i < 100000; i += 1 { p = realloc(p, i + 1); p[i] = i; }
  free(p);
}
```
- **The right answer** is exit code 0 within seconds. The ticket calls a growing array an early
  exercise, and this is how many students first write it. The array ends at 800,000 bytes, about 1% of
  the heap. The same loop takes 2 ms in C, and 0.1 s here if it doubles the array.
- **What it did:** it exited with 0 after more than five minutes (316 s and 323 s in two runs), which
  looks like an endless loop. 20,000 ints take 2.5 s, 50,000 take 35 s, and 20,000 structures of
  64 bytes take 80 s. README.md advises doubling, but doesn't say that the other way can take minutes.

### For the owner to decide
README.md or NOTES.md names each of these, and the program does as they say.
- **`realloc` gets around a hold** (the open question in NOTES.md). With
  `struct S { name: [8]byte, age: int }` and `var s = alloc(S);`, the mistake
  `var q = realloc(s.name, 16);` isn't stopped. Then `q[8]` reads the old `age`, and
  `memcopy(q, "Bartholomew", 12)` overwrites it. After `free(q)`, the run exits with 0.
- **A bit that has been set can count as uninitialized.** `var b = alloc(byte); *b |= 1; if *b & 1 { }`
  is stopped, so a bitmap has to be cleared before it's used.
- **Killing the tool loses piped output.** `print("here"); while 1 { }` shows nothing through a pipe, even
  after Ctrl-C, which misleads a student who is hunting an endless loop.
- **A runaway allocation needs 1.5 GB before it's reported.** That goes for
  `while 1 { var p = alloc(int); }` and for endless doubling by `realloc`, with the usual heap. A small
  computer may not have that much.

### What was tried
- `realloc` by hand: null, stale, inner, held and forged pointers, variables and literals, counts that are
  0, negative or huge, a heap that's exactly full, a result that's dropped, and a shrink that cuts off
  a pointer or part of one.
- 5,000 generated programs against a separate model of bytes, addresses, room, stops and the line of
  each loss. All agreed.
- 15,000 generated programs with nested calls, structure values and `exit()`, and 8,000 examples that were
  cut short or given odd characters. None crashed, and the generated ones listed each leak once.
- A million leaks, 30,000 groups of them, chains of a million operators, and the deepest nesting. Each
  took seconds at most.
- CRLF, a byte order mark, text that isn't UTF-8, a link, a folder, a full disk, and the edges of `--heap`
  and `--stack`.
