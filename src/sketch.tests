// A small part of the language, for generated programs. A program is a list of lines.
//
// Each name has one type, and is a global unless a variable hides it. So any name can go anywhere.

pub table Held | spelling: Str | words: Int {
  int          | "int"         | 1
  pointer      | "*int"        | 1
  array        | "[2]int"      | 2
}

pub table Name | held: Held {
  i            | :int
  m            | :int
  n            | :int
  p            | :pointer
  q            | :pointer
  a            | :array
}

pub type Place = named(Name) | item(pointer: Expr, index: Int)

pub type Expr =
  | number(Int)
  | null
  | read(Place)
  | address_of(Place)
  | allocate(Held, count: Int)
  | sum(Expr, Expr)
  | moved(pointer: Expr, count: Int)
  | is_before(pointer: Expr, other: Expr)
  | both(Expr, Expr)
  | either(Expr, Expr)

pub table Routine | returns: Held? {
  main            | none
}

pub type Line =
  | declare(Name, initial: List<Expr>)  // no value, one value, or one for each word
  | assign(Place, Expr)
  | add_to(Place, Expr)
  | print(Expr)
  | free(Expr)
  | copy_words(to: Expr, from: Expr, count: Int)
  | break_loop
  | continue_loop
  | function(Routine)
  | block
  | branch(Expr)
  | otherwise
  | count_to_two
  | repeat(Expr)
  | close

pub fn Line.opens(self) -> Bool {
  self is :function(_) | :block | :branch(_) | :otherwise | :count_to_two | :repeat(_)
}

pub fn Line.closes(self) -> Bool { self is :otherwise | :close }

// The position of the line that closes the block that's opened at this one.
pub fn end_of(lines: [Line], opener: Int) -> Int {
  var at = opener + 1
  while not lines[at].closes() { at = after(lines, at) }
  at
}

// The position after the whole statement that begins at this one.
pub fn after(lines: [Line], first: Int) -> Int {
  if lines[first].opens() { after(lines, end_of(lines, first)) } else { first + 1 }
}

pub fn source_of(lines: [Line]) -> Text { lines.map(line => line.source()).join("\n") }

fn Line.source(self) -> Text {
  match self {
    :declare(name, initial) => "var {name.name}: {name.held.spelling}{initializer(initial)};"
    :assign(place, value) => "{place.source()} = {value.source()};"
    :add_to(place, value) => "{place.source()} += {value.source()};"
    :print(value) => "print({value.source()});"
    :free(pointer) => "free({pointer.source()});"
    :copy_words(to, from, count) => "memcopy({to.source()}, {from.source()}, {8 * count});"
    :break_loop => "break;"
    :continue_loop => "continue;"
    :function(routine) => "fn {routine.name}() \{"
    :block => "\{"
    :branch(condition) => "if {condition.source()} \{"
    :otherwise => "} else \{"
    :count_to_two => "for var i = 0; i < 2; i += 1 \{"
    :repeat(condition) => "while {condition.source()} \{"
    :close => "}"
  }
}

fn initializer(values: [Expr]) -> Text {
  match values.size {
    0 => ""
    1 => " = {listed(values)}"
    else => " = \{{listed(values)}}"
  }
}

fn listed(values: [Expr]) -> Text { values.map(value => value.source()).join(", ") }

fn Place.source(self) -> Text {
  match self {
    :named(name) => name.name
    :item(pointer, 0) => "(*{pointer.source()})"
    :item(pointer, index) => "{pointer.source()}[{index}]"
  }
}

fn Expr.source(self) -> Text {
  match self {
    :number(number) => "{number}"
    :null => "(null as *int)"
    :read(place) => place.source()
    :address_of(:named(name)) if name.held is :array => name.name
    :address_of(place) => "(&{place.source()})"
    :allocate(held, count) => "alloc({held.spelling}, {count})"
    :sum(left, right) => "({left.source()} + {right.source()})"
    :moved(pointer, count) => "({pointer.source()} + {count})"
    :is_before(pointer, other) => "({pointer.source()} < {other.source()})"
    :both(left, right) => "({left.source()} && {right.source()})"
    :either(left, right) => "({left.source()} || {right.source()})"
  }
}
