import ./helpers { in_main }

test in_main {
  "x = 1;"                   => "[1: there's no variable named `x`]"
  `{ var x = 1; } print(x);` => "[1: there's no variable named `x`]"
  "var x = 1; var x = 2;"    => "[1: `x` is already declared in this block]"
  "var x;"                   => "[1: a variable needs a type or a value]"
  "var x: float;"            => "[1: there's no type named `float`]"
  "1 + 1 = 2;"               => "[1: this is only a value, with no place in memory]"
  "break;"                   => "[1: this isn't inside a loop]"
  "put(1, 2);"               => "[1: `put` takes 1 argument, but it's given 2]"
}
