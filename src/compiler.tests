import ./helpers { in_main, outcome }

test in_main {
  "x = 1;"                   => "[1: there's no variable named `x`]"
  `{ var x = 1; } print(x);` => "[1: there's no variable named `x`]"
  "var x = 1; var x = 2;"    => "[1: `x` is already declared in this block]"
  "var x;"                   => "[1: a variable needs a type or a value]"
  "var x: float;"            => "[1: there's no type named `float`]"
  "1 + 1 = 2;"               => "[1: this is only a value, with no place in memory]"
  "break;"                   => "[1: this isn't inside a loop]"
  "put(1, 2);"               => "[1: `put` takes 1 argument, but it's given 2]"
}

test outcome {
  ""                                        => "[1: a program needs a `fn main()`]"
  `fn main() -> int { return 0; }`          => "[1: `main` has no parameters and no result]"
  `fn main() { } fn main() { }`             => "[1: `main` is already defined]"
  `fn print() { }`                          => "[1: `print` is already defined]"
  `fn main() { return 1; }`                 => "[1: this function has no result]"
  `fn main() { print(main()); }`            => "[1: `main` has no result]"
  `fn main() { } fn f() -> int { return; }` => "[1: this has to return `int`]"
  `fn main() { } fn f(a: int, a: int) { }`  => "[1: `a` is already declared in this block]"
  `fn main() { f(); } fn f(a: int) { }`     => "[1: `f` takes 1 argument, but it's given 0]"
}
