import ./helpers { Reported, Run, in_main, run }

// Just the sentences, for the body of `main`.
fn sentences(body: Str) -> Text {
  report = run("fn main() \{ {body}\n}").stop_report()
  (report.split_text("\n\n").get(1) else panic("a report has sentences")).trim()
}

test "a use after free draws the freed block, and the one that has its address now" {
  program = `
    fn set(p: *int) { *p = 2; }
    fn main() {
      var old = alloc(int);
      free(old);
      var new = alloc(i32, 2);
      new[0] = 1;
      set(old);
    }
    `
  expect run(program).stop_report() == `
    a.tet:1: use after free
      1 │ fn set(p: *int) { *p = 2; }
        │                   ^^
      in set, called at line 7

    This writes 8 bytes at 0x110000, through a pointer that came from block #1.
    That block was freed at line 4.
    Some of that memory belongs to block #2, but a pointer can reach only its own object.

    block #1: int, 8 bytes at 0x110000, freed
               ┌─────────────────────────┐
      0x110000 │ xx xx xx xx xx xx xx xx │
               │ ^^ ^^ ^^ ^^ ^^ ^^ ^^ ^^ │ ← this write
               └─────────────────────────┘
      line 3  created  var old = alloc(int);
      line 4  freed    free(old);

    block #2: [2]i32, 8 bytes at 0x110000
               ┌─────────────────────────┐
      0x110000 │ 01 00 00 00             │ [0] = 1
               │ ^^ ^^ ^^ ^^             │ ← the same addresses
      0x110004 │ ?? ?? ?? ??             │ [1] uninitialized
               │ ^^ ^^ ^^ ^^             │
               └─────────────────────────┘
      line 5  created          var new = alloc(i32, 2);
      line 6  wrote bytes 0-3  new[0] = 1;

    `
}

test "each fault has its own explanation" {
  bodies = [
    "var a: [2]int; var b = 1; a[2] = 1;",
    "var a: [2]byte; write(*(a as *int));",
    `var p: *int; { var x = 1; p = &x; } *p = 1;`,
    "var p = alloc(int, 2); free(p + 1);",
    "var p = alloc(int); free(p); free(p);",
    "var x = 1; free(&x);",
    `*"a" = 1;`,
    "var x = 1; *(&x as int as *int) = 1;",
    "free(null as *int + 1);",
    "var x = 1; write(&x - 0 as *int);",
    "var n: int; memfill(&n, 0, n);",
    "write(1 << 64);",
    "var p = alloc(int, -2);",
    "var p = alloc(int); p = alloc(int, 1 << 40);",
  ]

  expect bodies.map(body => sentences(body)).join("\n\n") == """
    This writes 8 bytes at 0x10020, through a pointer that came from variable `a`.
    That object has 16 bytes, and this starts at offset 16.
    Some of that memory belongs to variable `b`, but a pointer can reach only its own object.

    This reads 8 bytes at 0x10010, through a pointer that came from variable `a`.
    That object has 2 bytes, and this starts at offset 0.

    This writes 8 bytes at 0x10018, through a pointer that came from variable `x`.
    That variable went out of scope at line 1.

    This frees 0x110008, through a pointer that came from block #1.
    A block has to be freed by its start, and this is at offset 8.

    This frees 0x110000, through a pointer that came from block #1.
    That block was freed at line 1.

    This frees 0x10010, through a pointer that came from variable `x`.
    Only a block from `alloc` or `realloc` can be freed.

    This writes 1 byte at 0x110000, through a pointer that came from the string on line 1.
    A string literal can't be changed.

    This writes 8 bytes at 0x10010, through a pointer that has no origin.
    It was made from a number or from null, or its bytes were overwritten.
    Some of that memory belongs to variable `x`, but a pointer can reach only its own object.

    This frees 0x8, through a pointer that's 8 bytes past null.

    Pointers have an order and a distance only if they come from the same object.
    The left one came from variable `x`.
    The right one, 0x0, has no origin.

    This uses a size that isn't initialized.
    It comes from variable `n`, where byte 0 is uninitialized.

    This can't be worked out: a shift has to be by 0 to 63 bits, and this one is by 64.

    No object could be that size, since the count is -2.

    The heap has no room for this. --heap sets its size.
    It holds 1 unfreed block, of 8 bytes in all.
    """
}

expect run("fn f() -> int \{ }\nfn main() \{ f(); }")
  .stop_report()
  .ends_with("called at line 2\n\nThe function reached its end without returning a value.\n")

// Uninitialized values

test "an uninitialized value is traced to where it began" {
  program = `
    fn main() {
      var pair = alloc(int, 2);
      pair[0] = 1;
      var sum = pair[0] + pair[1];
      if sum > 0 { }
    }
    `
  expect run(program).stop_report() == """
    a.tet:5: uninitialized value
      5 │   if sum > 0 \{ }
        │      ^^^^^^^

    This branches on a value that isn't initialized.
    It comes from variable `sum`, and was copied or computed from elsewhere.
    It began at byte 8 of block #1, which hadn't been set.

    variable `sum`: int, 8 bytes at 0x10018
              ┌─────────────────────────┐
      0x10018 │ ?? ?? ?? ?? ?? ?? ?? ?? │ uninitialized
              │ ^^ ^^ ^^ ^^ ^^ ^^ ^^ ^^ │ ← read from here
              └─────────────────────────┘
      line 4  created                                var sum = pair[0] + pair[1];
      line 4  wrote bytes 0-7 (not all initialized)  var sum = pair[0] + pair[1];
      line 5  read bytes 0-7                         if sum > 0 \{ }

    block #1: [2]int, 16 bytes at 0x110000
               ┌─────────────────────────┐
      0x110000 │ 01 00 00 00 00 00 00 00 │ [0] = 1
      0x110008 │ ?? ?? ?? ?? ?? ?? ?? ?? │ [1] uninitialized
               │ ^^                      │ ← it began here
               └─────────────────────────┘
      line 2  created                     var pair = alloc(int, 2);
      line 3  wrote bytes 0-7             pair[0] = 1;
      line 4  read 2 times in bytes 0-15  var sum = pair[0] + pair[1];

    """
}

test "a byte that has been set since isn't called uninitialized" {
  expect sentences(`var x: int; x += 1; *(&x as *byte) = 1; if x { }`) == """
    This branches on a value that isn't initialized.
    It comes from variable `x`, and was copied or computed from byte 0 before that was set.
    """
}

expect run(`fn f() -> int { var x: int; return x; } fn main() { if f() { } }`)
  .stop_report()
  .contains("It comes from variable `x`, where byte 0 was uninitialized.")

// Null, and other pointers with no origin

test "a pointer with no origin is shown where it was kept" {
  program = `
    struct User { name: [8]byte, friend: *User }
    fn main() {
      var user: User;
      user.friend = &user;
      memcopy(&user, "Margaret", 9);
      print(user.friend.friend);
    }
    `
  expect run(program).stop_report() == """
    a.tet:6: pointer with no origin
      6 │   print(user.friend.friend);
        │         ^^^^^^^^^^^^^^^^^^

    This reads 8 bytes at 0x10008, through a pointer that has no origin.
    It was made from a number or from null, or its bytes were overwritten.
    The pointer was read from variable `user`.

    variable `user`: User, 16 bytes at 0x10010
              ┌─────────────────────────┐
      0x10010 │ 4d 61 72 67 61 72 65 74 │ .name[0-7] "Margaret"
      0x10018 │ 00 00 01 00 00 00 00 00 │ .friend = 0x10000, with no origin
              │ ^^ ^^ ^^ ^^ ^^ ^^ ^^ ^^ │ ← the pointer
              └─────────────────────────┘
      line 3  created           var user: User;
      line 4  wrote bytes 8-15  user.friend = &user;
      line 5  wrote bytes 0-8   memcopy(&user, "Margaret", 9);
      line 6  read bytes 8-15   print(user.friend.friend);

    """
  expect sentences("var p: *int = null; p[1] = 0;")
    == "This writes 8 bytes at 0x8, through a pointer that's 8 bytes past null.\nThe pointer was read from variable `p`."
}

test "a small number that's used as a pointer isn't said to be null" {
  expect sentences("*(42 as *int) = 1;")
    == "This writes 8 bytes at 0x2a, through a pointer that's 42 bytes past null."
}

test "a far field of null is said to be past null" {
  text =
    run(`struct B { d: [1000]int, n: int } fn main() { var b: *B = null; b.n = 1; }`).stop_report()
  expect text.starts_with("a.tet:1: null pointer\n") and text.contains("8,000 bytes past null.")
}

type LowAddress = Int where -2 <= it <= 70_000

test "any use with no origin is of null exactly at addresses 0 to 65,535" (drawn: LowAddress) {
  address = each(drawn, 65_535, 65_536)
  use = each(
    "*p = 1;",
    "write(p);",
    "memfill(p, 0, 9);",
    "memcopy(&p, p, 8);",
    "free(p);",
    "realloc(p, 1);",
  )
  title = if 0 <= address <= 65_535 { "null pointer" } else { "pointer with no origin" }

  // Null itself may be freed or resized.
  line = if address == 0 and use is "free(p);" | "realloc(p, 1);" { 2 } else { 1 }
  expect in_main("var p = {address} as *byte; {use}\n*p = 1;") == "[{line}: {title}]"
}

test "a report says that a pointer is null exactly when the program finds it so" {
  address = each(-1, 0, 1, 8, 4095, 4096)
  use = each("*p = 1;", "write(*p);", "write(p);", "memfill(p, 0, 9);")
  ended = run("fn main() \{ var p = {address} as *byte; write(p == null); {use} }")
  expect ended.report.contains("a pointer that's null.") == (ended.printed == "1")
}

// Array fields

test "a run out of an array field names it, and marks the neighbor that would have been hit" {
  program = `
    struct Student { name: [8]byte, age: int }
    fn main() {
      var s = alloc(Student);
      s.age = 20;
      memcopy(s.name, "Bartholomew", 12);
    }
    `
  expect run(program).stop_report() == """
    a.tet:5: out of bounds
      5 │   memcopy(s.name, "Bartholomew", 12);
        │   ^^^^^^^^^^^^^^^^^^^^^^^^^^^^^^^^^^^

    This writes 12 bytes at 0x110010, through a pointer that came from block #1.
    It runs out of the array field `name` of `Student`, which the pointer is held to.
    That field covers bytes 0-7 of the object, and this starts at offset 0.

    block #1: Student, 16 bytes at 0x110010
               ┌─────────────────────────┐
      0x110010 │ ?? ?? ?? ?? ?? ?? ?? ?? │ .name[0-7] uninitialized
               │ ^^ ^^ ^^ ^^ ^^ ^^ ^^ ^^ │ ← this write
      0x110018 │ 14 00 00 00 00 00 00 00 │ .age = 20
               │ ^^ ^^ ^^ ^^             │
               └─────────────────────────┘
      line 3  created           var s = alloc(Student);
      line 4  wrote bytes 8-15  s.age = 20;

    """
}

// The sentences that say why a use is out of bounds. `t` has 24 bytes.
fn bounds_reason(use: Str) -> Text {
  structures = `struct Row { name: [4]byte, x: i32 } struct Table { rows: [2]Row, spare: Row }`
  report = run("{structures} fn main() \{ var t = alloc(Table); {use} = 1; }").stop_report()
  report.lines().filter(line => line.starts_with("It ") or line.starts_with("That ")).join("\n")
}

test "a report names the field that the use really ran out of" {
  (use, field, covered, offset) = each(
    ("t.rows[1].name[4]", "`name` of `Row`", "bytes 8-11", 12),
    ("t.rows[1].name[8]", "`name` of `Row`", "bytes 8-11", 16),
    ("t.rows[1].name[-1]", "`name` of `Row`", "bytes 8-11", 7),
    ("t.rows[0].name[1 << 63]", "`name` of `Row`", "bytes 0-3", Int.min_value()),
    ("t.rows[0].name[(1 << 63) - 1]", "`name` of `Row`", "bytes 0-3", Int.max_value()),
    ("t.rows[2].name[0]", "`rows` of `Table`", "bytes 0-15", 16),
    ("t.rows[9].name[0]", "`rows` of `Table`", "bytes 0-15", 72),
    ("t.rows[-9].name[0]", "`rows` of `Table`", "bytes 0-15", -72),
    ("t.rows[9].name[-72]", "`name` of `Row`", "no bytes", 0),
    ("((t.rows as *byte + 14) as *Row).name[2]", "`rows` of `Table`", "bytes 0-15", 16),
    ("((t.rows as *byte + 14) as *Row).name[-1]", "`name` of `Row`", "bytes 14-17", 13),
    ("((t as *byte + 23) as *Row).name[4]", "`name` of `Row`", "byte 23", 27),
  )
  expect bounds_reason(use) == """
    It runs out of the array field {field}, which the pointer is held to.
    That field covers {covered} of the object, and this starts at offset {offset}.
    """
}

test "a use that's inside its field but outside the object is put down to the object" {
  use = each("((t as *byte + 23) as *Row).name[1]", "t[1].rows[0].name[0]")
  expect bounds_reason(use) == "That object has 24 bytes, and this starts at offset 24."
}

// Marks

// Each mark in the report on the body of `main`, as its row's address, its size and its note.
fn marks(body: Str) -> List<Text> {
  report = run(
    "fn main() \{ {body} }\nstruct Trio \{ a: i32, b: i32, c: i32 }\nfn same(t: Trio) -> Trio \{ return t; }"
  ).stop_report()

  var found = List<Text>(), address = ""
  for line in report.split_text("\n\n").list()[2..].join("\n").lines() {
    if line.trim().starts_with("0x") { address = line.trim().cut(' ').0 }
    if line.contains("^^") {
      found.push("{address} {line.count("^^")} {line.cut_text("← ").1 else ""}".trim())
    }
  }

  found
}

test "a report marks just the bytes that were involved" {
  expect marks(`var t: Trio; if same(t).b { }`)
    == ["0x10034 4 read from here", "0x10014 1 it began here"]
  expect marks(`var t: Trio; if t.b as *int { }`) == ["0x10014 4 read from here"]
  expect marks(`var b: byte; if b as i32 { }`) == ["0x10010 1 read from here"]
  expect marks(`var t: Trio; t.a = t.c; if t.a { }`)
    == ["0x10010 4 read from here", "0x10018 1 it began here"]
  expect marks(`var a = 1; var b = 2; write(&a < &b);`)
    == ["0x10010 1 the left pointer", "0x10018 1 the right pointer"]
}

test "of the objects that a bad use runs into, the first is drawn" {
  expect marks(`var a: [12]byte; var b: i32 = 1; var c: i32 = 2; memfill(a + 8, 0, 12);`) == [
    "0x10018 4 this write",
    "0x1001c 8 this write, outside it",
    "0x10018 4 the same addresses, outside it",
    "0x1001c 4 the same addresses",
    "0x10020 4 the same addresses, outside it",
  ]
}

// The lines in a history

test "an object that has ended keeps all of a long history" {
  (name, start, end, ending) = each(
    ("block #1", "p = alloc(int, 40);", "free(p);", "freed"),
    ("variable `a`", "\{ var a: [40]int; p = a;", "}", "out of scope"),
  )

  var text = "fn main() \{ var p: *int; {start}\n", history: List<Text> = ["line 1: created"]
  for at in 0..40 {
    text.add("p[{at}] = 1;\n")
    history.push("line {at + 2}: wrote bytes {8 * at}-{8 * at + 7}")
  }

  history.push("line 42: {ending}")
  expect run("{text}{end}\n*p = 1; }").objects() == [Reported { name, history }]
}

test "a variable ends at the line that leaves its block" {
  program = `
    var p: *int;
    fn f(parameter: int) {
      for var counter = 0; counter < 1; counter += 1 {
        var outer = 1;
        if 1 {
          var inner = 2;
          p = &NAME;
          LEAVE
          write();
        }
        write();
      }
      write();
    }
    fn main() { f(0); *p = 1; }
    `
  (leave, lines) = each(
    ("", [10, 12, 12, 14]),
    ("continue;", [8, 8, 12, 14]),
    ("break;", [8, 8, 12, 14]),
    ("return;", [8, 8, 8, 8]),
  )

  for at, name in ["inner", "outer", "counter", "parameter"] {
    ended = run(program.replace("NAME", name).replace("LEAVE", leave))
    expect ended.report.contains("That variable went out of scope at line {lines[at]}.\n")
    expect ended.objects()[0].history.last() == "line {lines[at]}: out of scope"
  }
}

test "a variable that `continue` ended stays so, though the next one has its address" {
  ended = run(`
    fn main() {
      var p: *int = null;
      for var i = 0; i < 2; i += 1 {
        var x = i + 5;
        if i == 0 { p = &x; print(*p); continue; }
        print(p == &x);
        print(*p);
      }
    }
    `)
  expect ended.printed == "5\n1\n" and ended.report.starts_with("a.tet:7: use after scope\n")
  expect ended.report.contains("That variable went out of scope at line 5.")
}

const spread_out = `
  fn pass(
    given: int,
  ) -> *int {
    var copy =
      given;
    return
      RESULT;
  }
  fn main() {
    var block = alloc(int,
      2);
    block[
      0] =
      1;
    memfill(block,
      0,
      8);
    memcopy(block + 1,
      block,
      8);
    var first = 0 +
      block[
        1];
    free(
      block);
    *TARGET = 0;
  }
  `

fn run_spread_out(returned: Str, target: Str) -> Run {
  run(spread_out.replace("RESULT", returned).replace("TARGET", target))
}

test "what's spread over several lines is at the line where it begins" {
  expect run_spread_out("null", "block").objects()[0].history == [
    "line 10: created",
    "line 12: wrote bytes 0-7",
    "line 15: wrote bytes 0-7",
    "line 18: read bytes 0-7",
    "line 18: wrote bytes 8-15",
    "line 22: read bytes 8-15",
    "line 24: freed",
  ]

  expect run_spread_out("null", "(block + *\nblock)").report.starts_with("a.tet:26: use after free")
  expect run_spread_out("&given", "pass(1)").objects()[0].history == [
    "line 2: created",
    "line 2: wrote bytes 0-7",
    "line 5: read bytes 0-7",
    "line 6: out of scope",
  ]
  expect run_spread_out("&copy", "pass(1)").objects()[0].history
    == ["line 4: created", "line 4: wrote bytes 0-7", "line 6: out of scope"]
  expect run_spread_out("&copy + 1 / 0", "pass(\n1)").report
    .contains("  in pass, called at line 26\n")
}

test "printing a text reads its bytes at that line" {
  program = `
    fn main() {
      var text = "hi";
      print(text);
      *text = 0;
    }
    `
  expect run(program).objects() == [
    Reported {
      name: "the string on line 2",
      history: ["line 2: created", "line 3: read 3 times in bytes 0-2"],
    },
  ]
}

// Chains of calls

test "a deep chain of calls is abridged" {
  expect run("fn f() \{ f(); }\nfn main() \{ f(); }").stop_report() == `
    a.tet:1: stack overflow
      1 │ fn f() { f(); }
        │          ^^^^
      in f, called at line 1 (65,534 times)
      in f, called at line 2

    The stack has no room for this. --stack sets its size.

    `
  mutual = run("fn f() \{ g(); }\nfn g() \{ f(); }\nfn main() \{ f(); }").stop_report()
  expect mutual.count("called at") == 10
  expect mutual.contains("  ⋮ 65,525 more calls\n  in f, called at line 3\n")
}

test "a block's history has the calls that created and freed it" {
  ended = run(`
    struct N { v: int, next: *N }
    fn make(next: *N) -> *N { var n = alloc(N); n.v = 1; n.next = next; return n; }
    fn destroy(n: *N) { free(n); }
    fn main() {
      var a = make(null);
      var b = a;
      destroy(a);
      print("once");
      destroy(b);
    }
    `)
  expect ended.printed == "once\n" and ended.report.starts_with("a.tet:3: double free\n")
  expect ended.report.cut_text("┘\n").1 == `
      line 2  created                      fn make(next: *N) -> *N { var n = alloc(N); n.v = 1; n.next…
        in make, called at line 5
      line 2  wrote 2 times in bytes 0-15  fn make(next: *N) -> *N { var n = alloc(N); n.v = 1; n.next…
      line 3  freed                        fn destroy(n: *N) { free(n); }
        in destroy, called at line 7

    `
}

test "the calls in a history are shortened as a stop's are" {
  depth = each(0, 7, 8, 9, 500)
  report = run(
    `
      fn last(n: int) { if n { last(n - 1); } var p = alloc(int); free(p); *p = 1; }
      fn even(n: int) { if n { odd(n - 1); } last(3); }
      fn odd(n: int) { if n { even(n - 1); } last(3); }
      fn main() { even(DEPTH); }
      `.replace("DEPTH", "{depth}")
  ).stop_report()
  chain = report.cut_text("\n\n").0.lines()[3..].map(line => "  {line}\n").join("")
  expect chain.starts_with("    in last, called at line 1 (3 times)\n")
  expect chain.contains("more call") == (depth > 7)
  expect report.contains("\n{chain}  line 1  freed") and report.ends_with(chain)
}

test "a variable's history has no calls" {
  ended = run("fn f() -> *int \{ var x: int; return &x; }\nfn main() \{ *f() = 1; }")
  expect ended.objects()[0].history == ["line 1: created", "line 1: out of scope"]
}
