// Compares the whole tool with a plain model of SPEC.md, on generated programs. The model has no
// addresses: a pointer is a block, an offset and the array fields that it came through.
import ./helpers { Run, outcome, run }
import ./leak_model { Graph, Ledger, Node }

type Name = a | b | c
type Offset = Int where -2 <= it <= 17
type Count = Int where 1 <= it <= 17
type NewSize = Int where 0 <= it <= 17
type Width = byte | i32 | int

type Index = Int where 0 <= it < 8

const structures = `struct S { x: [3]byte, n: i32, y: [8]byte } struct T { z: [2]int }`

table Field | structure: Str | offset: Int | size: Int {
  x         | "S"            | 0           | 3
  y         | "S"            | 8           | 8
  z         | "T"            | 0           | 16
}

type Step =
  | allocate(Name, Count)
  | resize(Name, NewSize)
  | release(Name)
  | point(Name, at: Name, Offset)
  | enter(Name, at: Name, Offset, Field)
  | splice(Name, Offset, Field, Index)  // with a byte of itself, after that has entered a field
  | set(Name, Offset, Width)
  | assign(to: Name, Offset, from: Name, Offset, Width)
  | copy_bytes(to: Name, from: Name, Count)
  | save_pointer(Name, into: Name)
  | restore_pointer(Name, from: Name)
  | branch(Name, Offset, Width)

fn place(name: Name, offset: Int, width: Width) -> Text {
  "*(({name.name} + {offset}) as *{width.name})"
}

fn field_of(name: Name, offset: Int, field: Field) -> Text {
  "(({name.name} + {offset}) as *{field.structure}).{field.name} as *byte"
}

fn Step.source(self) -> Text {
  match self {
    :allocate(name, size) => "{name.name} = alloc(byte, {size});"
    :resize(name, size) => "{name.name} = realloc({name.name}, {size});"
    :release(name) => "free({name.name});"
    :point(name, at, offset) => "{name.name} = {at.name} + {offset};"
    :enter(name, at, offset, field) => "{name.name} = {field_of(at, offset, field)};"
    :splice(name, offset, field, index) =>
      "\{ var t = {field_of(name, offset, field)} - {offset + field.offset}; "
        + "(&{name.name} as *byte)[{index}] = (&t as *byte)[{index}]; if {name.name} < t \{ } }"
    :set(name, offset, width) => "{place(name, offset, width)} = 1;"
    :assign(to, to_offset, from, from_offset, width) =>
      "\{ var t = {place(from, from_offset, width)}; {place(to, to_offset, width)} = t; }"
    :copy_bytes(to, from, size) => "memcopy({to.name}, {from.name}, {size});"
    :save_pointer(name, into) => "*({into.name} as **byte) = {name.name};"
    :restore_pointer(name, from) => "{name.name} = *({from.name} as **byte);"
    :branch(name, offset, width) => "if {place(name, offset, width)} \{ }"
  }
}

table Width.bytes(self) -> Int {
  :byte => 1
  :i32  => 4
  :int  => 8
}

data Entered { field: Field, start: Int }
data Target { block: Int, offset: Int, fields: List<Entered> = [] }
type Byte = unset | set | of_pointer(Target, index: Int)
data Block { bytes: List<Byte>, created: Int, touched: Set<Int> = Set(), freed: Int? = none }
data Model { blocks: List<Block>, pointers: List<Target> }

// The title of the report that the step should get, and the block that it should draw first. It
// has to say one of the `reasons`.
type Invalid { title: Text, block: Int, reasons: List<Text> = [""] }

// The model can't say what pointer these bytes would make.
type Unknown {}

fn Entered.covers(self, offset: Int) -> Bool { @start <= offset < @start + @field.size }

fn Target.enter(self, offset: Int, field: Field) -> Target {
  start = @offset + offset + field.offset
  Target { block: @block, offset: start, fields: @fields + [Entered { field, start }] }
}

fn Block.covered_by(self, fields: [Entered]) -> List<Int> {
  List.filled_by(@bytes.size, at => at).filter(at => fields.all(field => field.covers(at)))
}

// What a report may say of a use of these bytes that's out of bounds.
fn Block.reasons(self, fields: [Entered], start: Int, end: Int) -> List<Text> {
  var reasons = List<Text>()
  if start < 0 or end > @bytes.size { reasons.push("That object has {@bytes.size} byte") }
  for entered in fields {
    if entered.covers(start) and entered.covers(end - 1) { continue }
    covered = match @covered_by([entered]) {
      [] => "no bytes"
      [only] => "byte {only}"
      [first, .., last] => "bytes {first}-{last}"
    }

    name = "`{entered.field.name}` of `{entered.field.structure}`"
    reasons.push("{name}, which the pointer is held to.\nThat field covers {covered} of")
  }

  reasons
}

fn Model.touch(edit self, name: Name, offset: Int, size: Int, line: Int) -> Target {
  pointer = @pointers[Int(name)]
  start = pointer.offset + offset
  edit block = @blocks[pointer.block]
  if block.freed is not none {
    fail Invalid { title: "use after free", block: pointer.block }
  }

  if block.covered_by(pointer.fields).count(at => start <= at < start + size) < size {
    reasons = block.reasons(pointer.fields, start, start + size)
    fail Invalid { title: "out of bounds", block: pointer.block, reasons }
  }

  block.touched.add(line)
  Target { block: pointer.block, offset: start }
}

fn Model.get(edit self, name: Name, offset: Int, size: Int, line: Int) -> List<Byte> {
  at = @touch(name, offset, size, line)
  copy @blocks[at.block].bytes[at.offset..at.offset + size]
}

fn Model.put(edit self, name: Name, offset: Int, bytes: [Byte], line: Int) {
  at = @touch(name, offset, bytes.size, line)
  for index, byte in bytes { @blocks[at.block].bytes[at.offset + index] = byte }
}

fn bytes_of(pointer: Target) -> List<Byte> {
  List.filled_by(8, index => Byte.of_pointer(pointer, index))
}

fn Model.allocate(edit self, name: Name, size: Int, line: Int) {
  @pointers[Int(name)] = Target { block: @blocks.size, offset: 0 }
  @blocks.push(Block { bytes: List.filled(size, Byte.unset), created: line })
}

fn Model.take_step(edit self, step: Step, line: Int) {
  match step {
    :allocate(name, size) => @allocate(name, size, line)
    :resize(name, size) => {
      earlier = @pointers[Int(name)].block
      kept = copy @blocks[earlier].bytes.first_items(size)
      @take_step(:release(name), line)
      @allocate(name, size, line)
      if not kept.is_empty() {
        @blocks[earlier].touched.add(line)
        @put(name, 0, kept, line)
      }
    }
    :release(name) => {
      pointer = @pointers[Int(name)]
      if @blocks[pointer.block].freed is not none {
        fail Invalid { title: "double free", block: pointer.block }
      }

      if pointer.offset != 0 { fail Invalid { title: "invalid free", block: pointer.block } }
      @blocks[pointer.block].freed = line
    }
    :point(name, at, offset) => {
      pointer = @pointers[Int(at)]
      @pointers[Int(name)] = Target { ..pointer, offset: pointer.offset + offset }
    }
    :enter(name, at, offset, field) =>
      @pointers[Int(name)] = @pointers[Int(at)].enter(offset, field)
    :splice(name, offset, field, index) => {
      pointer = @pointers[Int(name)]
      other = pointer.enter(offset, field)
      block = @blocks[pointer.block]
      if block.covered_by(pointer.fields) != block.covered_by(other.fields) {
        fail Invalid { title: "unrelated pointers", block: pointer.block, reasons: ["no origin"] }
      }

      if index == 0 { @pointers[Int(name)].fields = other.fields }
    }
    :set(name, offset, width) => @put(name, offset, List.filled(width.bytes(), Byte.set), line)
    :assign(to, to_offset, from, from_offset, width) =>
      @put(to, to_offset, @get(from, from_offset, width.bytes(), line), line)
    :copy_bytes(to, from, size) => @put(to, 0, @get(from, 0, size, line), line)
    :save_pointer(name, into) => @put(into, 0, bytes_of(@pointers[Int(name)]), line)
    :restore_pointer(name, from) => {
      bytes = @get(from, 0, 8, line)
      :of_pointer(pointer, _) = bytes[0] else fail Unknown {}
      if bytes != bytes_of(pointer) { fail Unknown {} }
      @pointers[Int(name)] = pointer
    }
    :branch(name, offset, width) => if @get(name, offset, width.bytes(), line).has(:unset) {
      fail Invalid { title: "uninitialized value", block: @pointers[Int(name)].block }
    }
  }
}

// The blocks come first, and then the variables.
fn Model.graph(self, variables_in_scope: Int = 3) -> Graph {
  var nodes = List<Node>()
  for at, block in @blocks {
    points_to =
      block.bytes.filter_map(byte => if byte is :of_pointer(to, _) { to.block } else { none })
    nodes.push(Node {
      name: "block #{at + 1}",
      size: block.bytes.size,
      is_live: block.freed is none,
      points_to,
    })
  }

  for at, pointer in @pointers {
    name = "variable `{Name.all[at].name}`"
    nodes.push(Node { name, size: 8, is_live: at < variables_in_scope, points_to: [pointer.block] })
  }

  Graph { nodes }
}

// No step here has a value that's the only pointer to its block.
fn pointers_gone(before: Graph, after: Graph) -> Map<Int, Text> {
  var gone = Map<Int, Text>()
  for earlier in before.nodes.filter(node => node.is_live) {
    later = after.nodes.first_where(node => node.name == earlier.name) else panic("it's kept")
    for block in earlier.points_to {
      if not later.is_live { gone[block] = leak_model.ended_with(later.name) }
      if not later.points_to.has(block) { gone[block] = leak_model.overwritten_in(later.name) }
    }
  }

  gone
}

fn add_step(edit ledger: Ledger, before: Graph, after: Graph, line: Int) {
  ledger.add_step(after, pointers_gone(before, after), line, [])
}

fn program_of(lines: [Text]) -> Text { "fn main() \{ {lines.join("\n")}\n}\n{structures}" }

// Each block in the report, with the lines that it names for that block.
fn reported_blocks(ended: Run) -> List<(Int, Set<Int>)> {
  ended.objects().filter_map(object => {
    number = try (try object.name.strip_prefix("block #")).to_int()
    var lines = Set<Int>()
    for entry in object.history {
      lines.extend(entry.cut(':').0.replace(",", " ").words().filter_map(word => word.to_int()))
    }

    (number, lines)
  })
}

fn Block.lines(self) -> Set<Int> { @touched.union(Set.of([@created, @freed else @created])) }

// An invalid step has to stop the run. It's then left out, so that the later steps are tried too.
test "the machine agrees with a plain model" (steps: List<Step>) {
  var lines: List<Text> = [
    "var a = alloc(byte, 16); var b = alloc(byte, 16); var c = alloc(byte, 16);",
  ]
  var model = Model {
    blocks: List.filled(3, Block { bytes: List.filled(16, Byte.unset), created: 1 }),
    pointers: List.filled_by(3, block => Target { block, offset: 0 }),
  }

  var ledger = Ledger.new()
  for step in steps {
    var next = model
    next.take_step(step, lines.size + 1) catch e {
      if e is Invalid(invalid) {
        text = program_of(lines + [step.source()])
        expect outcome(text) == "[{lines.size + 1}: {invalid.title}]"

        ended = run(text)
        expect invalid.reasons.any(reason => ended.report.contains(reason))

        drawn = reported_blocks(ended)
        expect drawn.first()?.0 == invalid.block + 1
        for (number, named) in drawn { expect named == next.blocks[number - 1].lines() }
      }

      continue
    }

    add_step(edit ledger, model.graph(), next.graph(), lines.size + 1)
    model = next
    lines.push(step.source())
  }

  for in_scope in reverse 0..3 {
    add_step(edit ledger, model.graph(in_scope + 1), model.graph(in_scope), lines.size + 1)
  }

  expected = ledger.report(model.graph(0))
  ended = run(program_of(lines))
  expect outcome(program_of(lines)) == ""
  expect ended.outline() == expected.outline
  expect reported_blocks(ended)
    == expected.blocks.map(((at, _)) => (at + 1, model.blocks[at].lines()))
}
