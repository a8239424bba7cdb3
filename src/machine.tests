import ./compiler
import ./helpers { in_main, outcome }

// Numbers and control flow

test "arithmetic" {
  expect in_main("print(1 + 2 * 3); print(-7 / 2, ~0, !5, !0);") == "7\n-3-101\n"
  expect in_main("write(6 & 3 == 2, 1 << 4); put('!');") == "116!"
  expect in_main("print(1);\nprint(2, 1 % 0); print(3);") == "1\n[2: invalid arithmetic]"
}

test "&& and || give 0 or 1, and skip what they don't need" {
  expect in_main("write(2 && 3, 2 && 0, 0 && 1 / 0, 0 || 3, 0 || 0, 2 || 1 / 0);") == "100101"
}

test "a variable keeps the low bytes of what's stored in it" {
  expect in_main("var b: byte = 257; var h: i32 = 0xffffffff; b -= 2; print(b, h);") == "255-1\n"
  expect in_main(`var x = 1; { var x = x + 1; write(x); } write(x);`) == "21"
}

test "loops and branches" {
  body = `
    for var i = 0; i < 9; i += 1 {
      var square = i * i;
      if i == 1 { continue; } else if square > 20 { var last = 0; break; } else { write(square); }
    }
    var n = 3;
    while n { n -= 1; write(n); }
    `
  expect in_main(body) == "04916210"
}

test "only the first arm that's true runs, and each condition has its own line" {
  body = `
    var unset: int;
    if N == 0 { write(0); }
    else if N <= 1 { write(1); }
    else if N <= 2 || unset { write(2); }
    else { write(3); }
    `
  results = ["0", "1", "2", "3"].map(number => in_main(body.replace("N", number)))
  expect results == ["0", "1", "2", "[4: uninitialized value]"]
}

expect in_main(`if 1 << 32 { write(1); }`) == "1"

expect in_main("write(1); exit(); write(2);") == "1"

// Uninitialized values

test "an uninitialized value can be copied and computed with, but not branched on" {
  use = each(`if y { }`, `while !y { }`, `for ; y < 0; { }`, "y = y && 1;", "y = y || 1;")
  expect in_main("var x: int;\nvar y = x * 0 + 1; write(1);\n{use}") == "1[3: uninitialized value]"
}

test "an uninitialized value can't be printed or divided by" {
  expect in_main("var x: byte; {each("print(x);", "put(x);", "x = 1 / x;", "x = 1 << x;")}")
    == "[1: uninitialized value]"
}

expect in_main("var p: *int; print(p);") == "[1: uninitialized value]"

test "a variable in a loop starts uninitialized each time around" {
  expect in_main(`for var i = 0; i < 2; i += 1 { var x: int; if i == 0 { x = 7; } write(x); }`)
    == "7[1: uninitialized value]"
}

test "storing an uninitialized value makes a variable uninitialized again" {
  expect in_main("var x = 1; var y: i32; x = y; print(x);") == "[1: uninitialized value]"
  expect in_main("var x = 1; var y: i32; y = x; print(y);") == "1\n"
}

test "an uninitialized value passes through calls" {
  program = `
    fn same(x: i32) -> i32 { return x; }
    fn main() { var x: i32; var y = same(x); write(1);
      if y { } }
    `
  expect outcome(program) == "1[3: uninitialized value]"
}

test "each byte is initialized by itself" {
  body = "var x: i32; var p = &x as *byte; p[0] = 1; p[1] = 1; p[2] = 0; write(x as byte);\n"
  expect in_main(body + "write(x);") == "1[2: uninitialized value]"
  expect in_main(body + "p[3] = 0; write(x);") == "1257"
}

test "a narrow number that's widened is uninitialized in just the bytes that depend on it" {
  widened = "var wide: int = narrow; write((&wide as *byte)[7]);"
  expect in_main("var narrow: byte; {widened}") == "0"
  expect in_main("var narrow: i32; memfill(&narrow, 0, 3); {widened}") == "[1: uninitialized value]"
  expect in_main("var narrow: i32; (&narrow as *byte)[3] = 0x80; {widened}") == "255"
}

test "globals are initialized in order before main, and are otherwise uninitialized" {
  program = `
    var first = twice(2);
    var table: [2]int = {first, first + 1};
    var unset: int;
    fn twice(n: int) -> int { return 2 * n; }
    fn main() { table[0] += 1; write(table[0], table[1]); write(unset); }
    `
  expect outcome(program) == "55[5: uninitialized value]"
  expect outcome(`var huge: [1 << 30]byte; fn main() { }`) == "[1: out of memory]"
}

// Calls and the stack

test "functions can be recursive, and come in any order" {
  program = `
    fn main() { print(fib(12)); print(minus(1, 2)); fib(1); }
    fn fib(n: int) -> int { if n < 2 { return n; } var a = fib(n - 1); return a + fib(n - 2); }
    fn minus(a: int, b: byte) -> byte { while 1 { var c = a - b; return c; } }
    `
  expect outcome(program) == "144\n255\n"
}

expect outcome("fn main() \{ f(); }\nfn f() -> int \{\n}") == "[3: missing result]"

expect outcome(`fn main() { main(); }`) == "[1: stack overflow]"

test "a structure that's waiting for a call to return takes room on the stack" {
  text = `
    struct Big { bytes: [1000]byte }
    var big: Big;
    fn second(unused: Big, n: int) -> int { return n; }
    fn forever() -> int { write(1); return second(big, forever()); }
    fn main() { forever(); }
    `
  ended = helpers.run(text, Machine.new(Capacity { stack: 4096 }))
  expect ended.printed.size == 4 and ended.report.starts_with("a.tet:4: stack overflow")
}

test "wherever a runaway recursion leaves its values, the machine holds about a stack of them" {
  count = each(1, 10, 50)
  many = "1, ".repeat(count)
  statement = each(
    "return second(big, forever());",
    "var kept = big; return forever();",
    "var pair: Pair = \{big, forever()};",
    "var list: [{count + 1}]int = \{{many}forever()};",
    "print({many}forever());",
    "return {"1 + (".repeat(count)}forever(){")".repeat(count)};",
  )
  program = compiler.compile("""
    struct Big \{ words: [{count}]int }
    struct Pair \{ big: Big, n: int }
    var big: Big;
    fn second(unused: Big, n: int) -> int \{ return n; }
    fn forever() -> int \{ {statement} }
    fn main() \{ forever(); }
    """)

  var machine = Machine.new(Capacity { stack: 4096 })
  expect machine.run(program, _ => {})?.fault == :stack_overflow

  // The last call's values are those that didn't fit.
  waiting = machine.values.sum(value => if value is :mixed(cells, _) { cells.size } else { 8 })
  expect waiting <= 4096 + 8 * count

  // Nor is it stopped early: a call needs its values, 16 bytes and some padding.
  expect machine.frames.size >= 4096 / (8 * count + 32)
}

test "the stack and the heap get their room back, so a valid program never runs out" {
  body = each(
    `{ var a: [400]byte; }`,
    `while 1 { var a: [400]byte; break; }`,
    `var a: [400]byte; continue;`,
    `nothing();`,
    `returns_early();`,
    `free(alloc(byte, 512));`,
  )
  text = """
    fn nothing() \{ }
    fn returns_early() \{ while 1 \{ var a: [400]byte; return; } }
    fn main() \{ for var i = 0; i < 100; i += 1 \{ {body} } write(1); }
    """
  expect helpers.run(text, Machine.new(Capacity { stack: 512, heap: 512 })).seen()
    == ("1", :clean, "")
}

// Scopes

test "a variable ends however its block is left" {
  block = each(
    `{ var x = 1; p = &x; }`,
    `while 1 { var x = 1; { p = &x; break; } }`,
    `for var i = 0; i < 1; i += 1 { var x = 1; p = &x; continue; }`,
    `for var i = 0; i < 1; i += 1 { p = &i; }`,
  )
  expect in_main("var p: *int; {block} var y = 2;\nwrite(*p);") == "[2: use after scope]"
}

test "a function's variables and parameters end when it returns" {
  program = "fn f(a: int) -> *int \{ var b = a; return &{each("a", "b")}; }\n"
  expect outcome(program + `fn main() { write(*f(1)); }`) == "[2: use after scope]"
}

// Structures

const shapes = `
  const CORNERS = 1 + 2;
  struct Point { tag: byte, x: i32, y: int }
  struct Shape { corners: [CORNERS]Point, next: *Shape }
  fn moved(p: Point) -> Point { p.x += 10; return p; }
  `

fn with_shapes(body: Str) -> Text { outcome("fn main() \{ {body} }\n{shapes}") }

test "structures are values, and `.` follows a pointer" {
  body = `
    var s: Shape = {{{1, 2, 3}, {4, 5, 6}, {7, 8, 9}}, null};
    s.next = &s;
    s.next.next.corners[0] = moved(s.corners[CORNERS - 1]);
    write(s.corners[0].x, s.corners[2].x, moved(s.corners[1]).y, sizeof(Shape));
    `
  expect with_shapes(body) == "188656"
}

test "copying a structure keeps which fields and padding are initialized" {
  start = "var a: Point; a.tag = 1; a.x = 2; var b = moved(a); write(b.x);"
  rest = each("write(b.y);", "write(moved(b).y);", "write((&b as *byte)[1]);")
  expect with_shapes(start + rest) == "12[1: uninitialized value]"
}

// Pointers and their bounds

test "arrays, and pointers into them" {
  body = `
    var grid: [2][3]i32;
    for var p: *i32 = grid[0]; p < grid[1] + 3; p += 1 { *p = p - grid[0]; }
    var row = grid + 1;
    var saved: [3]i32 = *row;
    (*row)[0] = 9;
    write(grid[1][0], saved[0], *(&saved[2] - 1), row != null, sizeof([2][3]i32));
    `
  expect in_main(body) == "934124"
}

test "a pointer may wander off, as long as it's back before it's used" {
  expect in_main("var x = 5; var p = &x + 1000; write(p[-1000]);") == "5"
}

test "an index so large that the address wraps around can land back in its own object" {
  expect in_main("var a: [2]int; a[1 << 61] = 7; write(a[0]);") == "7"
  expect in_main("var a: [2]int; var b = 1; a[(1 << 61) + 2] = 7;") == "[1: out of bounds]"
}

test "a pointer can't reach the next variable, though it has its address" {
  expect in_main("var a: [2]int; var b = 7; write(a + 2 == &b);\na[2] = 1;")
    == "1[2: out of bounds]"
  expect in_main("var a = 1; var b = 2; write(*(&a + (&b as int - &a as int) / 8));")
    == "[1: out of bounds]"
  expect in_main("var b: byte = 1; write(*(&b as *i32));") == "[1: out of bounds]"
}

test "pointers to different objects have no order and no distance" {
  expect in_main("var a = 1; var b = 2; write(&a {each("<", "<=", ">", ">=", "-")} &b);")
    == "[1: unrelated pointers]"
}

// Null

test "null, a number and an uninitialized pointer reach nothing" {
  expect in_main("var p: *int = null; p[3] = 1;") == "[1: null pointer]"
  expect in_main("var x = 1; write(*(&x as int as *int));") == "[1: pointer with no origin]"
  expect in_main("var p: *int; *p = 1;") == "[1: uninitialized value]"
  expect in_main("var a: [2]int; var i: int; a[i] = 1;") == "[1: uninitialized value]"
}

test "a field of null is still null" {
  expect with_shapes("var s: *Shape = null; s.next = s;") == "[1: null pointer]"
}

test "a pointer that has been moved to address 0 equals null, but freeing it is invalid" {
  start = "var p = alloc(byte); var zero = p - p as int; write(zero == null);"
  expect in_main("{start}\nfree(zero);") == "1[2: invalid free]"
  expect in_main("{start} free(p);\nfree(zero);") == "1[2: double free]"
  expect in_main("{start}\n*zero = 1;") == "1[2: out of bounds]"
  expect in_main("{start}\nfree(zero as int as *byte);") == "1"
}

// Pointers that are pieced together from bytes

test "a pointer that's copied a byte at a time keeps its origin, unless a byte is computed" {
  program = `
    fn main() {
      var x = 7; var p = &x; var q: *int;
      for var i = 0; i < 8; i += 1 { var b: int = (&p as *byte)[i]; (&q as *byte)[i] = COPY; }
      write(*q);
    }
    `
  expect outcome(program.replace("COPY", each("b", "b as byte"))) == "7"
  expect outcome(program.replace("COPY", "b + 0")) == "[4: pointer with no origin]"
}

test "a cast between a pointer and a number leaves no origin in any byte" {
  // `half` and `number` have the low four bytes of a pointer, which go back over those of `p`.
  program = `
    fn main() {
      var x = 7; var p = &x;
      var half: *int = null; memcopy(&half, &p, 4);
      var number = 0; memcopy(&number, &p, 4);
      var low = LOW; memcopy(&p, &low, 4);
      write(*p);
    }
    `
  expect outcome(program.replace("LOW", each("half", "number", "half as *byte"))) == "7"
  expect outcome(program.replace("LOW", each("half as int", "half as i32", "number as *int")))
    == "[6: pointer with no origin]"
}

test "a pointer with any byte from a pointer to another object has no origin" {
  // The two blocks have the same address, so the bytes' values don't change.
  at = each(0..8)
  expect in_main("""
    var stale = alloc(int); free(stale); var p = alloc(int);
    (&p as *byte)[{at}] = (&stale as *byte)[{at}]; write(p == stale); *p = 1;
    """)
    == "1[2: pointer with no origin]"
}

test "bytes from two pointers to one object make a pointer that reaches only that object" {
  body = "var a = alloc(byte, SIZE); var p = a + 1; var q = a + 512; memcopy(&q, &p, 1); *q = 1;"
  expect in_main(body.replace("SIZE", "514") + "write(q - a);") == "513"
  expect in_main(body.replace("SIZE", "513")) == "[1: out of bounds]"
}

// Blocks

test "a block lives until it's freed, and starts uninitialized" {
  expect in_main("var p = alloc(int, 2); p[1] = 4; write(p[1]); free(p); free(null);") == "4"
  expect in_main("var p = alloc(int); *p = 1; free(p); p = alloc(int);\nwrite(*p);")
    == "[2: uninitialized value]"
}

test "a stale pointer can't use or free the block that has its address now" {
  start = "var old = alloc(int); free(old); var new = alloc(int); *new = 1; write(old == new);\n"
  use = each("write(*old);", "*old = 2;", "memcopy(new, old, 1);", "memfill(old, 0, 1);")
  expect in_main(start + use) == "1[2: use after free]"
  expect in_main(start + "free(old);") == "1[2: double free]"
}

test "a block's bounds are exact, whatever room it takes" {
  use = each("p[3] = 1;", "p[-1] = 1;", "memfill(p, 0, 4);", "memcopy(p + 1, p, 3);")
  expect in_main("var p = alloc(byte, 3); memfill(p, 0, 3);\n{use}") == "[2: out of bounds]"
  expect in_main("*alloc(byte, 0) = 1;") == "[1: out of bounds]"
}

test in_main {
  "var x = 1; free(&x);"             => "[1: invalid free]"
  "free(alloc(int, 2) + 1);"         => "[1: invalid free]"
  "free(alloc(int) as int as *int);" => "[1: pointer with no origin]"
  "var p: *int; free(p);"            => "[1: uninitialized value]"
}

// Copying and filling

test "memcopy keeps initialization and origins" {
  start = `
    var x = 5; var a = alloc(*int, 2); var b = alloc(*int, 2);
    a[0] = &x; b[1] = &x; memcopy(b, a, 16); write(*b[0]);
    `
  expect in_main(start + "\nwrite(*b[1]);") == "5[3: uninitialized value]"
}

test "memfill makes nulls of zeros, and spreads an uninitialized byte" {
  expect in_main("var p: *int; memfill(&p, 256, 8); write(p == null);") == "1"
  expect in_main("var x = 1; var b: byte; memfill(&x, b, 1); write(x);")
    == "[1: uninitialized value]"
}

// Sizes

test in_main {
  "var n: int; var p = alloc(int, n);"           => "[1: uninitialized value]"
  "var n: int; memcopy(&n, &n, n);"              => "[1: uninitialized value]"
  "var p = alloc(int, -1);"                      => "[1: invalid size]"
  "var n = 1; memcopy(&n, &n, -1);"              => "[1: invalid size]"
  "var n = 1; memfill(&n, 0, -1);"               => "[1: invalid size]"
  "var p = alloc(int, 1 << 55);"                 => "[1: out of memory]"
  "var p = alloc(byte, 1 << 30);"                => "[1: out of memory]"
  "var p = alloc([0xffffffff]byte, 0xffffffff);" => "[1: out of memory]"
  "memcopy(null, null, 0); memfill(null, 0, 0);" => ""
}

// Literals and printing

test in_main {
  `var s: [3]byte = "hi"; s[0] = 'H'; print(s, ", ", "é" + 2, null);` => "Hi, null\n"
  `var x = 1; write(&x, " ", -1 as *int);`         => "0x10010 0xffffffffffffffff"
  `var s = "hi"; s[0] = 'H';`                      => "[1: write to a literal]"
  `free("hi");`                                    => "[1: invalid free]"
  `var s: [2]byte = {'h', 'i'}; print(s);`         => "[1: out of bounds]"
  `var s: [3]byte; memcopy(s, "hi", 2); print(s);` => "[1: uninitialized value]"
}

test "a literal that's longer than two pages can be read to its end, but not written" {
  digits = "0123456789".repeat(110)
  expect in_main("""
    var s = "{digits}";
    print(s + 1097, " ", s[1100]);
    s[1099] = 'x';
    """)
    == "789 0\n[3: write to a literal]"
}

test "a print that's stopped prints none of its arguments" {
  expect in_main(`var x: int; write(1); print("x is ", x);`) == "1[1: uninitialized value]"
}

// What the machine remembers

// A program that makes and ends many objects whenever it calls `churn`.
fn with_churn(body: Str) -> Text {
  helpers = `
    fn churn() -> int { for var i = 0; i < 1000; i += 1 { var x = alloc(int); free(x); } return 0; }
    fn dangling() -> *int { var x = 1; return &x; }
    fn unset() -> int { var x: int; var y = x; return y; }
    `
  "fn main() \{ {body} }\n{helpers}"
}

test "ended objects are forgotten, unless memory or a pending value still mentions them" {
  (body, kept) = each(
    ("churn();", 0),
    ("var p = dangling(); churn(); write(*p);", 1),
    ("write(dangling()[churn()]);", 1),
    ("var n = unset(); churn(); write(n);", 1),
    ("write(unset() + churn());", 2),
  )

  program = compiler.compile(with_churn(body))
  var machine = Machine.new()
  ending = machine.run(program, _ => {})
  expect (ending is none) == (kept == 0)
  expect machine.memory.objects.size < 300

  // Lines 3 and 4 have the variables of `dangling` and `unset`.
  expect machine.memory.objects.count((_, object) => object.created >= 3) == kept
}

test "a second run finds where the last pointer to each block went, and ends as the first did" {
  program = compiler.compile(`
    fn f(n: int) { if n { f(n - 1); return; }
      var p = alloc(int);
    }
    fn main() {
      var p = alloc(*int);
      *p = alloc(int);
      *p = alloc(int) + 1;
      free(p);
      f(2);
      print(alloc(int));
    }
    `)
  var machine = Machine.new()
  expect machine.run(program, _ => {}) is none
  first = machine.memory
  trail = machine.retrace(program, Set.of(first.unfreed()))
  expect machine.memory == first

  drops = first.unfreed().map(id => trail.last_drops[id])
  expect drops.map(drop => "{drop.step.span.line} {drop.step.callers.lines}")
    == ["7 []", "8 []", "3 [1, 9]", "10 []"]
  expect drops.map(drop => drop.cause)
    is [:overwritten(_), :holder_ended(_), :holder_ended(_), :not_kept]
}
