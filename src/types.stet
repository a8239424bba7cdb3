// The language's types, and how they're laid out in memory.
import ./values { Shape }

pub table Number | shape: Shape {
  byte           | :byte
  i32            | :half_word
  int            | :word
}

pub type Type =
  | number(Number)
  | null  // The type of `null`, which converts to any pointer.
  | pointer(Type)
  | array(count: Int, item: Type)
  | structure(Text)

pub const int = Type.number(:int)
pub const byte = Type.number(:byte)

pub fn Type.spelling(self) -> Text {
  match self {
    :number(number) => number.name
    :null => "null"
    :pointer(target) => "*{target.spelling()}"
    :array(count, item) => "[{count}]{item.spelling()}"
    :structure(name) => name
  }
}

pub fn Type.is_scalar(self) -> Bool { self is :number(_) | :null | :pointer(_) }

// `int` has one level, and `*[3]int` has three.
pub fn Type.levels(self) -> Int {
  match self {
    :pointer(inner) | :array(_, inner) => 1 + inner.levels()
    :number(_) | :null | :structure(_) => 1
  }
}

pub data Field { name: Text, type: Type, offset: Int }
pub data Structure { fields: List<Field>, size: Int, alignment: Int }

// The structures that have been defined so far.
pub type Layouts { structures: Map<Text, Structure> = Map() }

pub fn Layouts.new() -> Layouts { Layouts {} }

pub fn Layouts.has(self, name: Str) -> Bool { @structures.has(name) }

pub fn Layouts.structure(self, name: Str) -> read Structure {
  @structures.get(name) else panic("a structure is defined before its layout is needed")
}

// As in C, each field is aligned to its own size, and the whole is padded to its widest field's.
pub fn Layouts.define(edit self, name: Str, members: [(Text, Type)]) {
  var fields = List<Field>(), end = 0, alignment = 1
  for (field_name, type) in members {
    offset = end.round_up(@alignment(type))
    fields.push(Field { name: field_name, type, offset })
    end = offset + @size(type)
    alignment = max(alignment, @alignment(type))
  }

  @structures[name] = Structure { fields, size: end.round_up(alignment), alignment }
}

pub fn Layouts.size(self, measured: Type) -> Int {
  match measured {
    :number(number) => number.shape.size()
    :null | :pointer(_) => 8
    :array(count, item) => count * @size(item)
    :structure(name) => @structure(name).size
  }
}

pub fn Layouts.alignment(self, aligned: Type) -> Int {
  match aligned {
    :number(_) | :null | :pointer(_) => @size(aligned)
    :array(_, item) => @alignment(item)
    :structure(name) => @structure(name).alignment
  }
}

pub fn Layouts.shape(self, stored: Type) -> Shape {
  match stored {
    :number(number) => number.shape
    :null | :pointer(_) => :pointer
    :array(..) | :structure(_) => :aggregate(@size(stored))
  }
}

test "fields are padded as they are in C" {
  var layouts = Layouts.new()
  layouts.define("Pair", [("tag", byte), ("count", :number(:i32)), ("last", byte)])
  layouts.define("Box", [("pairs", :array(3, :structure("Pair"))), ("next", :pointer(int))])

  expect layouts.structure("Pair").fields.map(field => field.offset) == [0, 4, 8]
  expect layouts.size(:structure("Pair")) == 12
  expect layouts.structure("Box").fields.map(field => field.offset) == [0, 40]
  expect layouts.shape(:structure("Box")) == :aggregate(48)
}

expect Type.pointer(:array(3, :structure("Pair"))).spelling() == "*[3]Pair"
