import ./helpers { run }

const nodes = `
  struct N { v: int, next: *N }
  fn make(next: *N) -> *N { var n = alloc(N); n.v = 1; n.next = next; return n; }
  `

// The text begins at line 3.
fn outline(text: Str) -> Text { run("{nodes}\n{text}").outline().join("\n") }

test "the blocks of an emptied bucket are one loss" {
  ended = run(`
    struct Node { key: *byte, count: int, next: *Node }
    struct Table { buckets: **Node, size: int }
    fn length(s: *byte) -> int { var n = 0; while s[n] { n += 1; } return n; }
    fn duplicate(s: *byte) -> *byte {
      var t = alloc(byte, length(s) + 1);
      memcopy(t, s, length(s) + 1);
      return t;
    }
    fn make(key: *byte, next: *Node) -> *Node {
      var n = alloc(Node);
      n.key = duplicate(key); n.count = 1; n.next = next;
      return n;
    }
    fn destroy(n: *Node) { free(n.key); free(n); }
    fn add(t: *Table, key: *byte) { var b = key[0] % t.size; t.buckets[b] = make(key, t.buckets[b]); }
    fn drop_first(t: *Table, b: int) {
      var n = t.buckets[b];
      t.buckets[b] = null;   // the bug: should be n.next
      destroy(n);
    }
    fn clear(t: *Table) {
      for var b = 0; b < t.size; b += 1 {
        var n = t.buckets[b];
        while n { var next = n.next; destroy(n); n = next; }
      }
      free(t.buckets);
    }
    fn main() {
      var t: Table = {alloc(*Node, 2), 2};
      memfill(t.buckets, 0, 16);
      add(&t, "ant"); add(&t, "bee"); add(&t, "cat"); add(&t, "eel");
      drop_first(&t, 1);
      clear(&t);
    }
    `)
  expect ended.report.starts_with(`
    a.tet: memory leak: the program ended with 4 unfreed blocks, of 56 bytes in all

    lost at line 14: 4 blocks, 56 bytes
      14 │ fn destroy(n: *Node) { free(n.key); free(n); }
         │                                     ^^^^^^^^
      in destroy, called at line 19
      in drop_first, called at line 32

    block #6: Node, 24 bytes
    `)
  expect ended.outline()[3..] == [
    "#6 lost when block #8 was freed with its pointer inside",
    "#2 lost with block #6",
    "#3 lost with block #6",
    "#7 lost with block #6",
  ]
}

test "a ring is lost when the last pointer from outside goes" {
  expect outline(`
    fn main() {
      var first = make(null);
      var head = make(make(first));
      first.next = head;
      head = null;
      print(first.next.next.v);
      first = null;
      print("done");
    }
    `)
    == """
      lost at line 9: 3 blocks, 48 bytes
      #1 lost when its pointer was overwritten in variable `first`
      #2 lost with block #1
      #3 lost with block #1
      """
}

test "a loop's losses share a group" {
  expect outline(`
    fn main() {
      for var i = 0; i < 12; i += 1 {
        make(null);
      }
    }
    `)
    .starts_with(
      "lost at line 5: 12 blocks, 192 bytes\n#1 lost when its pointer was a value that wasn't kept\n"
    )
}

test "a wandering pointer keeps a block, but a number or a stale pointer doesn't" {
  ended = run(`
    fn main() {
      var stale = alloc(int);
      free(stale);
      var p = alloc(int);
      var number = p as int;
      var far = p + 100;
      print(stale == p);
      p = null;
      far = null;
      exit();
    }
    `)
  expect ended.printed == "1\n" and ended.outline()[0] == "lost at line 9: 1 block, 8 bytes"
}

test "exit ends nothing, so blocks can be still reachable" {
  expect outline(`
    var kept: *N = null;
    fn main() {
      kept = make(make(null));
      var mine = make(null);
      make(null);
      exit();
    }
    `)
    == """
      lost at line 7: 1 block, 16 bytes
      #4 lost when its pointer was a value that wasn't kept
      still reachable: 3 blocks, 48 bytes
      #1 reachable from global `kept`
      #2 reachable from global `kept`
      #3 reachable from variable `mine`
      """
}

test "a pointer that's kept in pieces keeps its block" {
  ended = run(`
    fn main() {
      var p = alloc(byte);
      var bytes: [8]int;
      for var i = 0; i < 8; i += 1 { bytes[i] = (&p as *byte)[i]; }
      p = null;
      for var i = 0; i < 8; i += 1 { (&p as *byte)[i] = bytes[i]; }
      memfill(bytes, 0, 64);
      *p = 7;
      print(*p);
    }
    `)
  expect ended.printed == "7\n"
    and ended.outline() == [
      "lost at line 10: 1 block, 1 byte",
      "#1 lost when variable `p` went out of scope with its pointer inside",
    ]
}

test "freeing the first node of a list loses the rest" {
  expect outline(`
    fn main() {
      var list = make(make(make(null)));
      free(list);
    }
    `)
    == `
      lost at line 5: 2 blocks, 32 bytes
      #2 lost when block #3 was freed with its pointer inside
      #1 lost with block #2
      `
}

// The entries for the body of `main`, in short.
fn fates(body: Str) -> Text {
  entries =
    outline("fn main() \{ {body}\n}").lines().filter(line => line.starts_with("#")).join(", ")
  entries
    .replace("lost when its pointer was ", "")
    .replace("a value that wasn't kept", "not kept")
    .replace("`", "")
}

test "whatever uses up a value can lose its block" {
  use = each(
    "var n = alloc(int) as int;",
    "var n = alloc(int) == null;",
    "var n = alloc(int) && 1;",
    "var n = *alloc(int);",
    "var n: int; var p = alloc(int) + n;",
    "if alloc(int) \{ }",
    "print(alloc(int));",
    "memfill(alloc(int), 0, 0);",
    "memfill(alloc(int), 0, 8);",
    "memcopy(null, alloc(int), 0);",
    "var n: int; memcopy(&n, alloc(int), 8);",
  )
  expect fates(use) == "#1 not kept"
}

test fates {
  "alloc(N).next = alloc(N);"                       => "#1 not kept, #2 lost with block #1"
  "make(null).next = make(null);"                   => "#1 not kept, #2 lost with block #1"
  "make(make(null)).next = null;"                   => "#1 overwritten in block #2, #2 not kept"
  "make(make(null)).next += 1;"                     => "#2 not kept, #1 lost with block #2"
  "var p = make(null); memcopy(&p, &p.next, 8);"    => "#1 overwritten in variable p"
  "var p = make(null); memfill(&p, 0, 8);"          => "#1 overwritten in variable p"
  "var p = make(null); memfill(&p, 0, 7); exit();"  => "#1 reachable from variable p"
  "var q: **N; var p = make(null); q = &p; exit();" => "#1 reachable from variable p"
}

test "a pointer that one step both overwrites and uses up is said to be overwritten" {
  ended = run(`fn main() { var p = alloc(int); *p = 0; memcopy(&p, p, 8); print(p); }`)
  expect ended.printed == "null\n"
  expect ended.outline().last() == "#1 lost when its pointer was overwritten in variable `p`"
}

test "a `realloc` that keeps one byte of a pointer doesn't lose its block" {
  ended = run(`
    fn main() {
      var all = alloc(*int, 4);
      for var i = 0; i < 4; i += 1 { all[i] = alloc(int, i + 1); }
      var kept = realloc(all as *byte, 9);
      print("cut");
      exit();
    }
    `)
  expect ended.printed == "cut\n" and ended.outline()[0] == "lost at line 4: 2 blocks, 56 bytes"
}

test "a narrow parameter loses a block whose only byte is a high one" {
  expect outline(`
    fn high() -> int { var p = alloc(int); var n = 0; memcopy(&n as *byte + 1, &p, 1); return n; }
    fn low(b: byte) {
    }
    fn main() { low(high()); }
    `)
    .starts_with("lost at line 4: 1 block, 8 bytes\nin low, called at line 6\n")
}

test "a held pointer keeps its block" {
  expect outline(`
    struct S { n: int, name: [8]byte }
    var name = alloc(S).name;
    fn main() { }
    `)
    == "still reachable: 1 block, 16 bytes\n#1 reachable from global `name`"
}

test "a global's initializer can overwrite a pointer" {
  expect outline(`
    fn early() -> int { late = make(null); return 0; }
    var n = early();
    var late: *N = null;
    fn main() { }
    `)
    .starts_with("lost at line 5: 1 block, 16 bytes\n#1 lost when its pointer was overwritten")
}

test "a block's pointer to itself isn't blamed" {
  expect outline(`
    fn knot() -> *N { var n = make(null); n.next = n; return n; }
    fn main() { knot().next = null; }
    `)
    .ends_with("a value that wasn't kept")
}

test "a block is lost with the oldest head that leads to it, even through another head" {
  expect outline(`
    fn main() {
      var heads: [3]*N = {make(null), make(make(null)), make(null)};
      heads[0].next = heads[2];
      heads[2].next = heads[1].next;
    }
    `)
    .ends_with("\n#2 lost with block #1")
}

test "losses share a group if their calls are from the same lines, in any order" {
  ended = run(`
    fn f(path: *byte) {
      if *path == 'a' { f(path + 1); }
      if *path == 'b' { f(path + 1); }
      if !*path { *alloc(int) = 1; }
    }
    fn main() { f("aab"); f("a"); f("ba"); f("abab"); f("aa"); }
    `)
  expect ended.outline().filter(line => not line.starts_with("#")) == [
    "lost at line 4: 3 blocks, 24 bytes",
    "in f, called at line 3",
    "in f, called at line 2 (2 times)",
    "in f, called at line 6",
    "lost at line 4: 2 blocks, 16 bytes",
    "in f, called at line 2",
    "in f, called at line 6",
  ]
}

test "a call that's too deep to be shown still makes another group" {
  ended = run(`
    fn a(n: int, other: int) { if n { b(n - 1, other); } else { *alloc(int) = 1; } }
    fn b(n: int, other: int) { if n != other { a(n, other); return; }
      a(n, other); }
    fn main() { a(30, -1); a(30, 20); a(30, 21); }
    `)
  expect ended.outline().filter(line => line.starts_with("lost at"))
    == ["lost at line 1: 1 block, 8 bytes", "lost at line 1: 2 blocks, 16 bytes"]
  expect not ended.report.contains("called at line 3")
}

test "the first of each group is drawn before any other" {
  (groups, drawn) = each(
    (4, "1 2 3 4 5 6 7 8 9 10"),
    (8, "1 2 3 4 7 10 13 16 19 22"),
    (12, "1 4 7 10 13 16 19 22 25 28"),
  )
  ended = run("fn main() \{ {"print(alloc(int), alloc(int), alloc(int));\n".repeat(groups)} }")
  expect ended.objects().size == 3 * groups
  with_boxes = ended.pictures().filter(picture => not picture.shown.is_empty())
  expect with_boxes.map(picture => picture.name.replace("block #", "")).join(" ") == drawn
}
