// A small part of the language, for generated programs. A program is a list of lines.
//
// Each name has one type, and is a global unless a variable hides it. So any name can go anywhere.

pub table Type | spelling: Str | words: Int {
  int          | "int"         | 1
  pointer      | "*int"        | 1
  array        | "[2]int"      | 2
  pair         | "Pair"        | 2
  pair_pointer | "*Pair"       | 1
}

pub table Name | type: Type {
  i            | :int
  m            | :int
  n            | :int
  p            | :pointer
  q            | :pointer
  a            | :array
  s            | :pair
  t            | :pair
  r            | :pair_pointer
}

pub type Field = value | link

const structures = `struct Pair { value: int, link: *int } struct One { items: [1]int }`

pub type Place =
  | named(Name)
  | item(pointer: Expr, index: Int)
  | pair_at(pointer: Expr)
  | field(pair: Place, Field)

pub type Expr =
  | number(Int)
  | null
  | read(Place)
  | address_of(Place)
  | allocate(Type, count: Int)
  | reallocate(pointer: Expr, item: Type, count: Int)
  | sum(Expr, Expr)
  | moved(pointer: Expr, count: Int)
  | through_field(pointer: Expr)  // the same address, as an array field of one word
  | is_before(pointer: Expr, other: Expr)
  | both(Expr, Expr)
  | either(Expr, Expr)
  | call(Routine, arguments: List<Expr>)
  | field_of(call: Expr, Field)

pub table Routine | returns: Type? {
  main            | none
  visit           | none
  count           | :int
  find            | :pointer
  build           | :pair
}

pub fn Routine.parameters(self) -> List<Name> {
  if self is :main { [] } else { [:n, :p, :s] }
}

pub type Line =
  | declare(Name, initial: List<Expr>)  // no value, one value, or one for each word
  | assign(Place, Expr)
  | add_to(Place, Expr)
  | print(Expr)
  | free(Expr)
  | copy_words(to: Expr, from: Expr, count: Int)
  | evaluate(call: Expr)
  | leave(Expr?)
  | exit
  | break_loop
  | continue_loop
  | function(Routine)
  | block
  | branch(Expr)
  | otherwise
  | count_to_two
  | repeat(Expr)
  | close

pub fn Line.opens(self) -> Bool {
  self is :function(_) | :block | :branch(_) | :otherwise | :count_to_two | :repeat(_)
}

pub fn Line.closes(self) -> Bool { self is :otherwise | :close }

// The position of the line that closes the block that's opened at this one.
pub fn end_of(lines: [Line], opener: Int) -> Int {
  var at = opener + 1
  while not lines[at].closes() { at = after(lines, at) }
  at
}

// The position after the whole statement that begins at this one.
pub fn after(lines: [Line], first: Int) -> Int {
  if lines[first].opens() { after(lines, end_of(lines, first)) } else { first + 1 }
}

pub fn source_of(lines: [Line]) -> Text {
  "{lines.map(line => line.source()).join("\n")}\n{structures}"
}

fn Line.source(self) -> Text {
  match self {
    :declare(name, initial) => "var {name.name}: {name.type.spelling}{initializer(initial)};"
    :assign(place, value) => "{place.source()} = {value.source()};"
    :add_to(place, value) => "{place.source()} += {value.source()};"
    :print(value) => "print({value.source()});"
    :free(pointer) => "free({pointer.source()});"
    :copy_words(to, from, count) => "memcopy({to.source()}, {from.source()}, {8 * count});"
    :evaluate(call) => "{call.source()};"
    :leave(none) => "return;"
    :leave(some(value)) => "return {value.source()};"
    :exit => "exit();"
    :break_loop => "break;"
    :continue_loop => "continue;"
    :function(routine) => {
      parameters = routine.parameters().map(name => "{name.name}: {name.type.spelling}")
      returns = if routine.returns is some(type) { " -> {type.spelling}" } else { "" }
      "fn {routine.name}({parameters.join(", ")}){returns} \{"
    }
    :block => "\{"
    :branch(condition) => "if {condition.source()} \{"
    :otherwise => "} else \{"
    :count_to_two => "for var i = 0; i < 2; i += 1 \{"
    :repeat(condition) => "while {condition.source()} \{"
    :close => "}"
  }
}

fn initializer(values: [Expr]) -> Text {
  match values.size {
    0 => ""
    1 => " = {listed(values)}"
    else => " = \{{listed(values)}}"
  }
}

fn listed(values: [Expr]) -> Text { values.map(value => value.source()).join(", ") }

fn Place.source(self) -> Text {
  match self {
    :named(name) => name.name
    :field(:pair_at(pointer), field) => "{pointer.source()}.{field.name}"
    :field(pair, field) => "{pair.source()}.{field.name}"
    :item(pointer, 0) | :pair_at(pointer) => "(*{pointer.source()})"
    :item(pointer, index) => "{pointer.source()}[{index}]"
  }
}

fn Expr.source(self) -> Text {
  match self {
    :number(number) => "{number}"
    :null => "(null as *int)"
    :read(place) => place.source()
    :address_of(:named(name)) if name.type is :array => name.name
    :address_of(place) => "(&{place.source()})"
    :allocate(type, count) => "alloc({type.spelling}, {count})"
    :reallocate(pointer, _, count) => "realloc({pointer.source()}, {count})"
    :sum(left, right) => "({left.source()} + {right.source()})"
    :moved(pointer, count) => "({pointer.source()} + {count})"
    :through_field(pointer) => "({pointer.source()} as *One).items"
    :is_before(pointer, other) => "({pointer.source()} < {other.source()})"
    :both(left, right) => "({left.source()} && {right.source()})"
    :either(left, right) => "({left.source()} || {right.source()})"
    :call(routine, arguments) => "{routine.name}({listed(arguments)})"
    :field_of(call, field) => "{call.source()}.{field.name}"
  }
}
