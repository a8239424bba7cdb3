import ./helpers { Reported, in_main, outcome, run }
import ./machine { Capacity, Machine }

test "an array grows from null, and only its last block needs freeing" {
  ended = run(`
    struct Vec { items: *int, size: int, room: int }
    fn push(v: *Vec, x: int) {
      if v.size == v.room {
        v.room = v.room * 2 + 1;
        v.items = realloc(v.items, v.room);
      }
      v.items[v.size] = x;
      v.size += 1;
    }
    fn main() {
      var v: Vec = {null, 0, 0};
      for var i = 1; i <= 1000; i += 1 { push(&v, i); }
      var sum = 0;
      for var i = 0; i < v.size; i += 1 { sum += v.items[i]; }
      print(sum, " ", v.room);
      free(v.items);
    }
    `)
  expect ended.printed == "500500 1023\n" and ended.report == ""
}

test "a smaller block has just the first items" {
  expect in_main(`
    var p = alloc(i32, 10);
    for var i = 0; i < 10; i += 1 { p[i] = i * i; }
    p = realloc(p, 3);
    print(p[2]);
    print(p[3]);
    `)
    == "4\n[5: out of bounds]"
}

test "a larger block's further bytes are uninitialized" {
  expect in_main("var p = alloc(int); *p = 7; p = realloc(p, 4); print(p[0]);\nprint(p[1]);")
    == "7\n[2: uninitialized value]"
}

test "bytes that are cut off and added again are uninitialized, in a block of any size" {
  count = each(2, 64, 65, 128, 129, 1000)
  kept = each(1, count - 1)
  ended = run("""
    fn main() \{
      var p = alloc(int, {count}); memfill(p, 0, 8 * {count});
      p = realloc(realloc(p, {kept}), {count});
      p = realloc(p, 2 * {count});
      print(p[{kept - 1}]);
      print(p[{count - 1}]);
    }
    """)
  expect ended.printed == "0\n" and ended.report.starts_with("a.tet:6: uninitialized value")
  expect ended.report.contains("It began at byte {8 * (count - 1)} of block #3,")
}

test "a large block's history says whether the kept bytes were all initialized just then" {
  (change, remark) =
    each(("", ""), ("p[70] = unset;", " (not all initialized)"), ("p[70] = unset; p[70] = 1;", ""))
  ended = run("""
    fn main() \{
      var unset: int; var p = alloc(int, 200); memfill(p, 0, 1600); p = realloc(p, 200); {change}
      p = realloc(p, 201);
    }
    """)
  expect ended.objects()[0].history == ["line 3: created", "line 3: wrote bytes 0-1599{remark}"]
}

test "each block has the next number, and the address that it would get after a free" {
  ended = run(`
    fn main() {
      var p = alloc(byte, 3);
      memfill(p, 65, 3);
      var first = p as int;
      p = realloc(p, 16);
      print((p as int) - first);
      p = realloc(p, 17);
      print((p as int) - first);
      p = realloc(p, 2);
      print((p as int) - first, " ", p[1]);
      p = realloc(p, 0);
    }
    `)
  expect ended.printed == "0\n16\n0 65\n" and ended.report.contains("block #5: [0]byte, 0 bytes")
  expect ended.objects() == [Reported { name: "block #5", history: ["line 11: created"] }]
}

test "the heap needs room for only the new block, and keeps the old one if it has none" {
  program = `
    fn main() {
      var p = alloc(int, 100);
      memfill(p, 0, 800);
      p[99] = 5;
      p = realloc(p, 128);
      print(p[99]);
      p = realloc(p, 129);
    }
    `
  ended = run(program, Machine.new(Capacity { heap: 1024 }))
  expect ended.printed == "5\n" and ended.report.starts_with("a.tet:7: out of memory")
  expect ended.report.contains("It holds 1 unfreed block, of 1,024 bytes in all.")
}

fn with_block(body: Str) -> Text { in_main("var p = alloc(int, 4); var unset: int; {body}") }

// The pointer is checked before the count.
test with_block {
  "realloc(p + 1, -1);"              => "[1: invalid free]"
  "realloc(p + 1, unset);"           => "[1: invalid free]"
  "realloc(&unset, 1 << 40);"        => "[1: invalid free]"
  `realloc("text", 1);`              => "[1: invalid free]"
  "realloc(p - (p as int) / 8, 1);"  => "[1: invalid free]"
  "free(p); realloc(p, -1);"         => "[1: double free]"
  "realloc(p as int as *int, -1);"   => "[1: pointer with no origin]"
  "realloc((null as *int) + 1, -1);" => "[1: null pointer]"
  "var q: *int; realloc(q, -1);"     => "[1: uninitialized value]"
  "realloc(p, unset);"               => "[1: uninitialized value]"
  "print(1); p = realloc(p, -1);"    => "1\n[1: invalid size]"
  "realloc(null as *int, -1);"       => "[1: invalid size]"
  "realloc(p, 1 << 61);"             => "[1: invalid size]"
  "realloc(p, 1 << 40);"             => "[1: out of memory]"
}

// The old block is gone even if the new one has its address.
test with_block {
  "print(realloc(p, 4) == p); *p = 1;" => "1\n[1: use after free]"
  "realloc(p, 4); free(p);"            => "[1: double free]"
}

test "pointers to the old block and the new one may be equal, but have no order" {
  expect in_main(`
    var p = alloc(int, 2);
    var end = p + 2;
    print(end - p);
    p = realloc(p, 2);
    print(p + 2 == end);
    print(p < end);
    `)
    == "2\n1\n[6: unrelated pointers]"
}

test with_block {
  "print(1); p = realloc(null, 4);" => "[1: expected a pointer, but this is `null`]"
  "realloc(0, 4);"                  => "[1: expected a pointer, but this is `int`]"
  "realloc(p, p);"                  => "[1: expected a number, but this is `*int`]"
  "realloc(p);"                     => "[1: `realloc` takes 2 arguments, but it's given 1]"
  "var q: *byte = realloc(p, 1);"   => "[1: expected `*byte`, but this is `*int`]"
}

test outcome {
  `fn realloc() { } fn main() { }`                                        => "[1: `realloc` is already defined]"
  `fn main() { var realloc = 2; print(realloc); realloc(&realloc, -1); }` => "2\n[1: invalid free]"
  `var realloc = 2; fn main() { realloc(alloc(int), realloc)[1] = 1; }`   => ""
  `const realloc = 2; fn main() { print(realloc); }`                      => "2\n"
}

test "a global that's named `realloc` is an ordinary one, and doesn't hide the function" {
  ended = run(`
    var realloc = 3;
    fn main() {
      var p = realloc(alloc(int), realloc);
      p[2] = realloc;
      print(p[2]);
      free(p);
      free(&realloc);
    }
    `)
  expect ended.printed == "3\n" and ended.report.starts_with("a.tet:7: invalid free\n")
  expect ended.report.contains("Only a block from `alloc` or `realloc` can be freed.")
}

test "a program can't define a `realloc` of its own, even one that it never calls" {
  expect outcome(`
    fn main() { print(1); }
    fn realloc(p: *int, n: int) -> *int { return p; }
    `)
    == "[2: `realloc` is already defined]"
}

test "the count is of what the pointer points to, whatever the block was made for" {
  expect with_block(`
    *p = 0x030201;
    var bytes = realloc(p as *byte, 3);
    print(bytes[2]);
    print(bytes[3]);
    `)
    == "3\n[4: out of bounds]"
}

test "the pointer's own hold is ignored, and a pointer in the block keeps its hold" {
  expect outcome(`
    struct S { name: [8]byte, other: *byte }
    fn main() {
      var local: S;
      var s = alloc(S);
      s.other = local.name;
      s = realloc(s.name, 32) as *S;
      s[1].other = s.other;
      s[1].other[7] = 5;
      print(local.name[7]);
      s.other[8] = 5;
    }
    `)
    == "5\n[10: out of bounds]"
}

test "both histories show the bytes that were kept, and the calls under way" {
  ended = run(`
    fn shrink(p: *int) -> *int { return realloc(p, 2); }
    fn main() {
      var p = alloc(int, 3);
      p = shrink(p);
      print(p[1]);
    }
    `)
  expect ended.report.contains("It began at byte 8 of block #1")
  call = "in shrink, called at line 4"
  expect ended.objects() == [
    Reported {
      name: "block #2",
      history: [
        "line 1: created",
        call,
        "line 1: wrote bytes 0-15 (not all initialized)",
        "line 5: read bytes 8-15",
      ],
    },
    Reported {
      name: "block #1",
      history: ["line 3: created", "line 1: read bytes 0-15", "line 1: freed", call],
    },
  ]
}

test "a block isn't read if none of its bytes are kept" {
  (before, after) = each((0, 1), (1, 0))
  ended = run("fn main() \{ var p = alloc(int, {before});\nrealloc(p, {after});\nfree(p); }")
  expect ended.objects()[0].history == ["line 1: created", "line 2: freed"]
}

test "a block is lost when its pointer is cut off, but not while a byte of that is kept" {
  ended = run(`
    fn main() {
      var all = alloc(*int, 3);
      for var i = 0; i < 3; i += 1 { all[i] = alloc(int); }
      var kept = realloc(all as *byte, 9);
      realloc(kept, 100);
    }
    `)
  expect ended.outline() == [
    "lost at line 4: 1 block, 8 bytes",
    "#4 lost when block #1 was freed with its pointer inside",
    "lost at line 5: 3 blocks, 116 bytes",
    "#6 lost when its pointer was a value that wasn't kept",
    "#2 lost with block #6",
    "#3 lost with block #6",
  ]
}

type SmallSize = Int where 0 <= it <= 70

// The models have no addresses, and no limit on the heap.
test "addresses and room are those of a free and then an alloc" (steps: List<(Bool, SmallSize)>) {
  var resized = "", replaced = ""
  for (is_first, size) in steps {
    name = if is_first { "a" } else { "b" }
    resized.add("{name} = realloc({name}, {size}); print({name} as int);\n")
    replaced.add("free({name}); {name} = alloc(byte, {size}); print({name} as int);\n")
  }

  expect in_small_heap(resized) == in_small_heap(replaced)
}

// What's printed, and the first line of any report.
fn in_small_heap(body: Str) -> Text {
  program = "fn main() \{ var a: *byte = null; var b = a;\n{body} free(a); free(b); }"
  ended = run(program, Machine.new(Capacity { heap: 128 }))
  ended.printed + ended.report.cut('\n').0
}
