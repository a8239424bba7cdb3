import ./helpers { run }

const nodes = `
  struct N { v: int, next: *N }
  fn make(next: *N) -> *N { var n = alloc(N); n.v = 1; n.next = next; return n; }
  `

// The text begins at line 3.
fn outline(text: Str) -> Text { run("{nodes}\n{text}").outline().join("\n") }

test "the blocks of an emptied bucket are one loss" {
  ended = run(`
    struct Node { key: *byte, count: int, next: *Node }
    struct Table { buckets: **Node, size: int }
    fn length(s: *byte) -> int { var n = 0; while s[n] { n += 1; } return n; }
    fn duplicate(s: *byte) -> *byte {
      var t = alloc(byte, length(s) + 1);
      memcopy(t, s, length(s) + 1);
      return t;
    }
    fn make(key: *byte, next: *Node) -> *Node {
      var n = alloc(Node);
      n.key = duplicate(key); n.count = 1; n.next = next;
      return n;
    }
    fn destroy(n: *Node) { free(n.key); free(n); }
    fn add(t: *Table, key: *byte) { var b = key[0] % t.size; t.buckets[b] = make(key, t.buckets[b]); }
    fn drop_first(t: *Table, b: int) {
      var n = t.buckets[b];
      t.buckets[b] = null;   // the bug: should be n.next
      destroy(n);
    }
    fn clear(t: *Table) {
      for var b = 0; b < t.size; b += 1 {
        var n = t.buckets[b];
        while n { var next = n.next; destroy(n); n = next; }
      }
      free(t.buckets);
    }
    fn main() {
      var t: Table = {alloc(*Node, 2), 2};
      memfill(t.buckets, 0, 16);
      add(&t, "ant"); add(&t, "bee"); add(&t, "cat"); add(&t, "eel");
      drop_first(&t, 1);
      clear(&t);
    }
    `)
  expect ended.report.starts_with(`
    a.tet: memory leak: the program ended with 4 unfreed blocks, of 56 bytes in all

    lost at line 14: 4 blocks, 56 bytes
      14 │ fn destroy(n: *Node) { free(n.key); free(n); }
         │                                     ^^^^^^^^
      in destroy, called at line 19
      in drop_first, called at line 32

    block #6: Node, 24 bytes
    `)
  expect ended.outline()[3..] == [
    "#6 lost when block #8 was freed with its pointer inside",
    "#2 lost with block #6",
    "#3 lost with block #6",
    "#7 lost with block #6",
  ]
}

test "a ring is lost when the last pointer from outside goes" {
  expect outline(`
    fn main() {
      var first = make(null);
      var head = make(make(first));
      first.next = head;
      head = null;
      print(first.next.next.v);
      first = null;
      print("done");
    }
    `)
    == """
      lost at line 9: 3 blocks, 48 bytes
      #1 lost when its pointer was overwritten in variable `first`
      #2 lost with block #1
      #3 lost with block #1
      """
}

test "a loop's losses share a group" {
  expect outline(`
    fn main() {
      for var i = 0; i < 12; i += 1 {
        make(null);
      }
    }
    `)
    .starts_with(
      "lost at line 5: 12 blocks, 192 bytes\n#1 lost when its pointer was a value that wasn't kept\n"
    )
}

test "a wandering pointer keeps a block, but a number or a stale pointer doesn't" {
  ended = run(`
    fn main() {
      var stale = alloc(int);
      free(stale);
      var p = alloc(int);
      var number = p as int;
      var far = p + 100;
      print(stale == p);
      p = null;
      far = null;
      exit();
    }
    `)
  expect ended.printed == "1\n" and ended.outline()[0] == "lost at line 9: 1 block, 8 bytes"
}

test "exit ends nothing, so blocks can be still reachable" {
  expect outline(`
    var kept: *N = null;
    fn main() {
      kept = make(make(null));
      var mine = make(null);
      make(null);
      exit();
    }
    `)
    == """
      lost at line 7: 1 block, 16 bytes
      #4 lost when its pointer was a value that wasn't kept
      still reachable: 3 blocks, 48 bytes
      #1 reachable from global `kept`
      #2 reachable from global `kept`
      #3 reachable from variable `mine`
      """
}

test "a pointer that's kept in pieces keeps its block" {
  ended = run(`
    fn main() {
      var p = alloc(byte);
      var bytes: [8]int;
      for var i = 0; i < 8; i += 1 { bytes[i] = (&p as *byte)[i]; }
      p = null;
      for var i = 0; i < 8; i += 1 { (&p as *byte)[i] = bytes[i]; }
      memfill(bytes, 0, 64);
      *p = 7;
      print(*p);
    }
    `)
  expect ended.printed == "7\n"
    and ended.outline() == [
      "lost at line 10: 1 block, 1 byte",
      "#1 lost when variable `p` went out of scope with its pointer inside",
    ]
}

test "freeing the first node of a list loses the rest" {
  expect outline(`
    fn main() {
      var list = make(make(make(null)));
      free(list);
    }
    `)
    == `
      lost at line 5: 2 blocks, 32 bytes
      #2 lost when block #3 was freed with its pointer inside
      #1 lost with block #2
      `
}
