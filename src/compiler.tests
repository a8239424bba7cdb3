import ./helpers { in_main, outcome }

test in_main {
  "x = 1;"                   => "[1: there's no variable named `x`]"
  `{ var x = 1; } print(x);` => "[1: there's no variable named `x`]"
  "var x = 1; var x = 2;"    => "[1: `x` is already declared in this block]"
  "var x;"                   => "[1: a variable needs a type or a value]"
  "var x: float;"            => "[1: there's no type named `float`]"
  "1 + 1 = 2;"               => "[1: this is only a value, with no place in memory]"
  "break;"                   => "[1: this isn't inside a loop]"
  "put(1, 2);"               => "[1: `put` takes 1 argument, but it's given 2]"
}

// An initializer doesn't see its own variable.
test outcome {
  `fn main() { var x = 1; { var x = x + 1; print(x); } }` => "2\n"
  `var x = 1; fn main() { var x = &x; print(*x); }`       => "1\n"
  `fn main() { var x: int = x; }`                         => "[1: there's no variable named `x`]"
  `var x: int = x; fn main() { }`                         => "[1: there's no variable named `x`]"
}

test outcome {
  ""                                        => "[1: a program needs a `fn main()`]"
  `fn main() -> int { return 0; }`          => "[1: `main` has no parameters and no result]"
  `fn main() { } fn main() { }`             => "[1: `main` is already defined]"
  `fn print() { }`                          => "[1: `print` is already defined]"
  `fn main() { return 1; }`                 => "[1: this function has no result]"
  `fn main() { print(main()); }`            => "[1: `main` has no result]"
  `fn main() { } fn f() -> int { return; }` => "[1: this has to return `int`]"
  `fn main() { } fn f(a: int, a: int) { }`  => "[1: `a` is already declared in this block]"
  `fn main() { f(); } fn f(a: int) { }`     => "[1: `f` takes 1 argument, but it's given 0]"
}

test "what may share the name of a built-in function" {
  name = each("print", "write", "put", "realloc", "free", "memcopy", "memfill", "exit")
  (declaration, is_allowed) = each(
    ("fn {name}() \{ }", false),
    ("var {name} = 1;", name == "realloc"),
    ("const {name} = 1;", name == "realloc"),
    ("struct {name} \{ {name}: int }", true),
    ("fn f({name}: int) \{ \{ var {name} = 1; } }", true),
  )
  expected = if is_allowed { "" } else { "[1: `{name}` is already defined]" }
  expect outcome("{declaration} fn main() \{ }") == expected
}

test in_main {
  "var p = null;"                     => "[1: a variable that starts as null needs a type]"
  "var p: *int = 0;"                  => "[1: expected `*int`, but this is `int`]"
  "var x = 1; var p: *byte = &x;"     => "[1: expected `*byte`, but this is `*int`]"
  "var x = 1; *x = 2;"                => "[1: expected a pointer, but this is `int`]"
  "var p: *int; p = p * 2;"           => "[1: `*` can't take `*int` and `int`]"
  "var p: *int; p -= p;"              => "[1: expected `*int`, but this is `int`]"
  "var a: [2]int; a += 1;"            => "[1: expected `[2]int`, but this is `*int`]"
  "var a: [2]int; var b: [3]int = a;" => "[1: expected `[3]int`, but this is `[2]int`]"
  "write(1 as [2]int);"               => "[1: `int` can't be cast to `[2]int`]"
  "var n = 2; var a: [n]int;"         => "[1: this has to be a constant]"
  "var a: [1 - 1]int;"                => "[1: an array needs at least one item]"
  "var a: [1 / 0]int;"                => "[1: the divisor is 0]"
  "var a: [1 << 62]int;"              => "[1: an object has to be smaller than 4 GiB]"
  "var a: [1 << 20]int;"              => "[1: stack overflow]"
}

test outcome {
  `struct A { a: A }`                                    => "[1: `A` isn't complete yet, so only a pointer to it can go here]"
  `struct A { }`                                         => "[1: a structure needs at least one field]"
  `struct A { x: int, x: int }`                          => "[1: `x` is already defined]"
  `struct int { x: byte }`                               => "[1: `int` is already defined]"
  `struct A { x: [0xffffffff]byte, y: byte }`            => "[1: an object has to be smaller than 4 GiB]"
  `const A = B; const B = 1;`                            => "[1: this has to be a constant]"
  `const N = 1; fn main() { var N = 2; var a: [N]int; }` => "[1: this has to be a constant]"
  `struct A { x: int } fn main() { var a: A; a.y = 1; }` => "[1: `A` has no field named `y`]"
  `struct A { x: int } fn main() { var a: A = {1, 2}; }` => "[1: `A` needs 1 item, but this has 2]"
  `fn main() { var a = {1}; }`                           => "[1: only an array or a structure can be given a list of items]"
}

fn with_structure(body: Str) -> Text {
  outcome("struct S \{ a: [2]int } fn f() -> S \{ var s: S; return s; } fn main() \{ {body} }")
}

test with_structure {
  "print(f());"      => "[1: expected a number or a pointer, but this is `S`]"
  `if f() { }`       => "[1: expected a number or a pointer, but this is `S`]"
  "put(null);"       => "[1: expected a number, but this is `null`]"
  "free(1);"         => "[1: expected a pointer, but this is `int`]"
  "f().a.x = 1;"     => "[1: expected a structure, but this is `[2]int`]"
  "print(f().a[0]);" => "[1: this is only a value, with no place in memory]"
  "var a: [2]int = f().a; var b: [-(-sizeof(S))]byte; b[15] = 1;" => ""
}

test "an endless chain of operators is a mistake, and not a crash" {
  chain = "1" + " + 1".repeat(3000)
  expect outcome(each("const N = {chain};", "fn main() \{ print({chain}); }"))
    == "[1: this is too long or nested too deeply]"
}

test "a type can't be nested without limit by taking addresses" {
  lines = List.filled_by(2000, at => "var p{at + 1} = &p{at};")
  expect outcome("fn main() \{ var p0 = 1;\n{lines.join("\n")} }")
    == "[1001: this variable's type is nested too deeply]"
}

test "a variable's type has the same limit, whether it's written or worked out" {
  levels = each(1000, 1001)
  inner = "*".repeat(levels - 2) + "int"
  variables = each(
    "var b: *{inner};",
    "var a: {inner}; var b = &a;",
    "var a: [1]{inner[1..]}; var b = &a;",
    "var b = alloc({inner});",
  )
  ended = outcome(each("fn main() \{ {variables} }", "{variables} fn main() \{ }"))
  if levels == 1000 { expect ended == "" } else { expect ended.ends_with("nested too deeply]") }
}
