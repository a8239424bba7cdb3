// Draws one object: what it is, its bytes, and the lines that created, touched and ended it. The
// wording that both reports use is here too.
import unicode
import ./addresses { address_text }
import ./calls { Calls }
import ./cells { Cell }
import ./code { Program }
import ./histories { Touch }
import ./memory { Memory }
import ./objects { Kind, Object }
import ./pointers { ObjectId, Pointer }
import ./rows { Row }
import ./source { Source, Span }
import ./types { Type }
import ./values

// All that a report is made from.
pub data Scene { source: read Source, program: read Program, memory: read Memory }

// Bytes to point out, by their offset in the object. They may be partly or wholly outside it.
pub data Mark { start: i128, end: i128, note: Text }

pub fn Scene.name(self, id: ObjectId) -> Text {
  object = @memory.object(id)
  @name_of(object.kind, object.site)
}

pub fn Scene.name_of(self, kind: Kind, site: Int) -> Text {
  match kind {
    :block(number) => "block #{number}"
    :local => "variable `{@program.sites[site].name}`"
    :global => "global `{@program.sites[site].name}`"
    :literal => "the string on line {@program.sites[site].span.line}"
  }
}

fn Scene.type_of(self, object: Object) -> Type {
  site = @program.sites[object.site]
  if object.size == site.size { site.type } else { :array(object.size / site.size, site.type) }
}

fn ending(object: Object) -> Str {
  if object.kind is :block(_) { "freed" } else { "out of scope" }
}

pub fn bytes_text(count: Int) -> Text {
  "{count.with_commas()} {if count == 1 { "byte" } else { "bytes" }}"
}

pub fn Scene.total(self, unfreed: [ObjectId]) -> Text {
  size = unfreed.sum(id => @memory.object(id).size)
  "{unfreed.size.with_noun("unfreed block")}, of {bytes_text(size)} in all"
}

fn Scene.heading(self, id: ObjectId) -> Text {
  object = @memory.object(id)
  state = if object.ended is none { "" } else { ", {ending(object)}" }
  place = "{bytes_text(object.size)} at {address_text(object.address)}"
  "{@name(id)}: {@type_of(object).spelling()}, {place}{state}"
}

// `fate` says what became of a leaked block.
pub fn Scene.draw(self, id: ObjectId, marks: [Mark], fate: Str? = none) -> Text {
  object = @memory.object(id)
  caption = if fate is some(text) { "  {text}\n" } else { "" }
  "{@heading(id)}\n{caption}{@picture(object, marks)}{@history(object)}"
}

// One line in place of a drawing.
pub fn Scene.summary(self, id: ObjectId, fate: Str) -> Text {
  object = @memory.object(id)
  var lines = object.touches.map(touch => touch.line).sorted()
  lines.dedup()
  numbers = lines.map(line => "{line}").join(", ")
  touched = match lines.size {
    0 => "never touched"
    1 => "touched at line {numbers}"
    else => "touched at lines {numbers}"
  }

  "{@heading(id)}, created at line {object.created}, {touched}; {fate}\n"
}

// A line of a picture. The middle has room for eight bytes and the box's sides.
data Strip { address: Text = "", middle: Text, note: Text = "" }

const inner_width = 25

fn boxed(inside: Str) -> Text { "│{unicode.pad_end(inside, inner_width)}│" }

fn Scene.picture(self, object: Object, marks: [Mark]) -> Text {
  var strips = marks.filter_map(mark => outside_strip(object, mark, mark.start, min(mark.end, 0)))
  strips.push(Strip { middle: "┌{"─".repeat(inner_width)}┐" })
  strips.append(@inside_strips(object, marks))
  strips.push(Strip { middle: "└{"─".repeat(inner_width)}┘" })
  for mark in marks {
    after = outside_strip(object, mark, max(mark.start, object.size), mark.end)
    if after is some(strip) { strips.push(strip) }
  }

  width = strips.map(strip => strip.address.size).max() else panic("a box has a top")
  var text = ""
  for strip in strips {
    text.add("  {strip.address.pad_start(width)} {strip.middle} {strip.note}".trim_end())
    text.push('\n')
  }

  text
}

// The part of a mark from `start` to `end`, all of which is outside the object.
fn outside_strip(object: Object, mark: Mark, start: i128, end: i128) -> Strip? {
  if start >= end { return none }
  Strip {
    address: address_text(Int.wrap(start + object.address)),
    middle: " " + " ^^".repeat(Int(min(end - start, 8))).pad_end(inner_width + 1),
    note: "← {mark.note}, outside it",
  }
}

fn Scene.inside_strips(self, object: Object, marks: [Mark]) -> List<Strip> {
  // The first and last byte of each mark, of those that are in the object.
  of_interest = marks
    .filter(mark => max(mark.start, 0) < min(mark.end, object.size))
    .flat_map(mark => [Int(max(mark.start, 0)), Int(min(mark.end, object.size) - 1)])

  var strips = List<Strip>(), drawn_to = 0
  for row in rows.rows_to_show(@program.layouts, @type_of(object), of_interest) {
    if row.start > drawn_to {
      strips.push(Strip { middle: boxed(" ⋮ {bytes_text(row.start - drawn_to)}") })
    }

    strips.push(@row_strip(object, row))
    strips.append(marks.filter_map(mark => mark_strip(row, mark)))
    drawn_to = row.end()
  }

  strips
}

fn mark_strip(row: Row, mark: Mark) -> Strip? {
  if mark.end <= row.start or mark.start >= row.end() { return none }
  var carets = ""
  for offset in row.start..row.end() {
    carets.add(if mark.start <= offset < mark.end { " ^^" } else { "   " })
  }

  is_first = row.start <= max(mark.start, 0)
  Strip { middle: boxed(carets), note: if is_first { "← {mark.note}" } else { "" } }
}

fn Scene.row_strip(self, object: Object, row: Row) -> Strip {
  address = address_text(object.address + row.start)
  label = if row.content is :padding { "padding" } else { row.label }
  if object.ended is not none {
    return Strip { address, middle: boxed(" xx".repeat(row.size)), note: label }
  }

  cells = object.cells.read(row.start, row.end())
  digits = cells.map(cell => if cell.byte() is some(byte) { " {byte.hex(2)}" } else { " ??" })
  Strip { address, middle: boxed(digits.join("")), note: "{label} {@meaning(row, cells)}".trim() }
}

fn Scene.meaning(self, row: Row, cells: [Cell]) -> Text {
  blanks = cells.count(cell => cell is :blank(..))
  match row.content {
    :padding => ""
    _ if blanks == cells.size => "uninitialized"
    :text => "\"{cells.map(cell => glyph(cell)).join("")}\""
    :scalar(type) => {
      value = values.decode(copy cells, @program.layouts.shape(type), none, @memory.holds)
      pointer = value.known_pointer() catch _ { return "partly uninitialized" }
      if type is :number(_) { "= {pointer.address}" } else { @target(pointer) }
    }
  }
}

fn glyph(cell: Cell) -> Text {
  match cell.byte() {
    none => "?"
    some(0) => `\0`
    some(byte) if byte is ' '..='~' => "{Char(byte)}"
    some(_) => "·"
  }
}

fn Scene.target(self, pointer: Pointer) -> Text {
  origin = pointer.origin else {
    return if pointer.address == 0 {
      "= null"
    } else {
      "= {address_text(pointer.address)}, with no origin"
    }
  }

  object = @memory.object(origin)
  offset = i128(pointer.address) - object.address
  shift = if offset > 0 { " + {offset}" } else if offset < 0 { " - {-offset}" } else { "" }
  state = if object.ended is none { "" } else { " ({ending(object)})" }
  "→ {@name(origin)}{shift}{state}"
}

pub fn range_text(start: Int, end: Int) -> Text {
  if end - start == 1 { "byte {start}" } else { "bytes {start}-{end - 1}" }
}

fn touch_text(touch: Touch) -> Text {
  range = range_text(touch.start, touch.end)
  times = if touch.count == 1 { "" } else { " {touch.count.with_commas()} times in" }
  match touch.action {
    :read => "read{times} {range}"
    :wrote => "wrote{times} {range}"
    :wrote_blank => "wrote{times} {range} (not all initialized)"
  }
}

pub fn Scene.whereabouts(self, span: Span, under_way: Calls) -> Text {
  @source.underline(span) + @call_chain(under_way, "  ")
}

// The innermost call comes first.
fn Scene.call_chain(self, under_way: Calls, indent: Str) -> Text {
  var text = ""
  for at, repeat in reverse under_way {
    if under_way.get(at + 1) is some(inner) and inner.depth > repeat.end() {
      text.add("{indent}⋮ {(inner.depth - repeat.end()).with_noun("more call")}\n")
    }

    name = @program.routines[repeat.call.routine].name
    times = if repeat.times == 1 { "" } else { " ({repeat.times.with_commas()} times)" }
    text.add("{indent}in {name}, called at line {repeat.call.line}{times}\n")
  }

  text
}

fn Scene.history(self, object: Object) -> Text {
  var events: List<(Int, Text)> = [(object.created, "created")]
  for touch in object.touches { events.push((touch.line, touch_text(touch))) }
  if object.ended is some(line) { events.push((line, ending(object))) }

  columns = events.map(((line, what)) => ["  line {line}", what, @source.excerpt(line)].list())
  var text = unicode.format_table(columns, [:left, :left, :left])
  text.insert(text.find_or_end('\n') + 1, @call_chain(object.created_in, "    "))
  text + @call_chain(object.ended_in, "    ")
}
