// The values that a program computes with. A value keeps all that memory knew about its bytes, so
// moving bytes through a variable, an argument or a result loses nothing.
import ./cells { Cell, carried_origins, carries_origin }
import ./holds { HoldId, Holds, reach_of }
import ./pointers { ObjectId, ObjectSize, Pointer, Region }

// How a value is laid out in memory.
pub type Shape = byte | half_word | word | pointer | aggregate(ObjectSize)

pub fn Shape.size(self) -> ObjectSize {
  match self {
    :byte => 1
    :half_word => 4
    :word | :pointer => 8
    :aggregate(size) => size
  }
}

// The first two cases are quick forms of eight cells, for the commonest values.
pub type Value =
  | number(Int)
  | pointer(address: Int, origin: ObjectId, hold: HoldId?)
  | mixed(cells: List<Cell>, read_from: Region?)

pub fn Value.size(self) -> Size {
  if self is :mixed(cells, _) { cells.size } else { 8 }
}

// An uninitialized byte: where it was created, and where the value that holds it was last read.
pub data Uninitialized { source: Region, read_from: Region? }

pub spec fn Value.has_blank(self) -> Bool {
  self is :mixed(cells, _) and cells.any(cell => cell is :blank(..))
}

// The object that a value can reach, if it's used as a pointer.
pub spec fn origin_of(value: Value) -> ObjectId? {
  if value is :pointer(_, origin, _) { origin } else { none }
}

// One of a value's bytes, whichever form it's in.
pub spec fn cell_at(value: Value, at: Int) -> Cell? {
  match value {
    :mixed(cells, _) => cells.get(at)
    _ if not 0 <= at < 8 => none
    :number(number) => Cell.plain(byte_at(number, at))
    :pointer(address, origin, hold) => Cell.piece(byte_at(address, at), u8(at), origin, hold)
  }
}

// Whether no program could tell two bytes apart. They're equal, except that bytes of pointers may
// have come to the same reach through different fields.
pub spec fn are_alike(one: Cell?, other: Cell?, holds: Holds) -> Bool {
  some(:piece(byte, index, origin, hold)) = one else return one == other
  other is some(:piece(_, _, _, other_hold))
    and other == Cell.piece(byte, index, origin, other_hold)
    and reach_of(holds, hold) == reach_of(holds, other_hold)
}

// Whether a report on this value could have to draw that object.
pub spec fn Value.mentions(self, id: ObjectId) -> Bool {
  match self {
    :number(_) => false
    :pointer(_, origin, _) => origin == id
    :mixed(cells, read_from) =>
      read_from?.object == id or cells.any(cell => cell.mentioned_object() == id)
  }
}

// A pointer that's stored and loaded again can be used just as before.
pub proof fn a_pointer_survives_a_copy(
  address: Int,
  origin: ObjectId,
  hold: HoldId?,
  read_from: Region?,
  holds: Holds,
) {
  spec stored = Value.pointer(address, origin, hold).encode(:pointer)
  claim if decode(stored, :pointer, read_from, holds) returns loaded {
    loaded == :pointer(address, origin, hold)
  }
}

// Loading bytes and storing them again changes nothing that a program could notice.
pub proof fn bytes_survive_a_copy(
  cells: List<Cell>,
  shape: Shape,
  read_from: Region?,
  holds: Holds,
) {
  require cells.size == shape.size()

  claim if decode(cells, shape, read_from, holds) returns loaded {
    every at, cell in cells { are_alike(loaded.encode(shape).get(at), cell, holds) }
  }
}

fn byte_at(number: Int, index: Int) -> u8 {
  require 0 <= index < 8

  u8.wrap(number >> (8 * index))
}

// The number that eight initialized cells spell, low byte first.
fn number_in(cells: [Cell]) -> Int {
  claim every index in 0..8 { cells[index].byte() == byte_at(result, index) }

  var bytes = [u8(0); 8]
  for index in 0..8 {
    bytes[index] = cells[index].byte() else panic("the caller looks for uninitialized bytes")
  }

  Int.wrap(bytes.load_le64(0))
}

spec fn are_pieces_of(cells: [Cell], id: ObjectId, hold: HoldId?, holds: Holds) -> Bool {
  every at in 0..8 {
    cells.get(at) is some(:piece(_, index, own, own_hold))
      and index == at
      and own == id
      and reach_of(holds, own_hold) == reach_of(holds, hold)
  }
}

// The origin and the hold, if these are eight pieces, in order, of pointers that may all reach the
// same bytes.
inline fn whole_pointer_in(cells: [Cell], holds: Holds) -> (ObjectId, HoldId?)? {
  claim if result is some((id, hold)) { are_pieces_of(cells, id, hold, holds) }
  claim if cells[0] is :piece(_, _, id, hold) and are_pieces_of(cells, id, hold, holds) {
    result == (id, hold)
  }

  :piece(_, _, origin, hold) = cells[0] else return none
  for index in 0..8 {
    :piece(_, position, own_origin, own_hold) = cells[index] else return none
    if position != index or own_origin != origin { return none }
    if own_hold != hold and holds.reach(own_hold) != holds.reach(hold) { return none }
  }

  (origin, hold)
}

// What a narrow number is padded with, to make a word. A `byte` has no sign, and an `i32` has.
fn padding(shape: Shape, top: Cell) -> Cell {
  if shape is :byte { return :plain(0) }
  byte = top.byte() else return top
  :plain(if byte >= 0x80 { 0xff } else { 0 })
}

pub fn decode(take cells: List<Cell>, shape: Shape, read_from: Region?, holds: Holds) -> Value {
  require cells.size == shape.size()

  claim never panics except [Set.key_at]  // That looks up a hold by its id.
  claim if result is :mixed(kept, _) { kept.size >= shape.size() }
  claim result.has_blank() == (old cells).any(cell => cell is :blank(..))
  claim result.carries_any_origin() == (old cells).any(cell => cell is :piece(..))
  claim every id: ObjectId { result.carries_origin(id) == carries_origin(old cells, id) }
  claim every at, cell in old cells { are_alike(cell_at(result, at), cell, holds) }
  claim if shape is :pointer and (old cells)[0] is :piece(_, _, id, hold) {
    (result is :pointer(..)) == are_pieces_of(old cells, id, hold, holds)
  }

  if shape is :aggregate(_) { return :mixed(cells, read_from) }
  cells.grow_to(8, padding(shape, cells[cells.size - 1]))
  if whole_pointer_in(cells, holds) is some((origin, hold)) {
    return :pointer(number_in(cells), origin, hold)
  }

  // A pointer with no origin stays in the long form, which says where it was read from.
  if shape is not :pointer and cells.all(cell => cell is :plain(_)) {
    return :number(number_in(cells))
  }

  :mixed(cells, read_from)
}

// The value's cells. A narrow shape keeps just the low ones.
pub fn Value.encode(self, shape: Shape) -> List<Cell> {
  require shape.size() <= @size()

  claim never panics
  claim result.size == shape.size() and every at, cell in result { cell_at(self, at) == cell }

  match self {
    :number(number) => List.filled_by(shape.size(), at => Cell.plain(byte_at(number, at)))
    :pointer(address, origin, hold) =>
      List.filled_by(shape.size(), at => Cell.piece(byte_at(address, at), u8(at), origin, hold))
    :mixed(cells, _) => copy cells[..shape.size()]
  }
}

// The value that some of this one's bytes hold: a structure's field, or a number's low part.
pub fn Value.part(self, start: Int, shape: Shape, holds: Holds) -> Value {
  require start == 0 or self is :mixed(..)  // A structure is always in the long form.

  claim every at in 0..shape.size() {
    are_alike(cell_at(result, at), cell_at(self, start + at), holds)
  }

  // The bytes that are left out don't affect it.
  claim result.has_blank()
    == any at in 0..shape.size() { cell_at(self, start + at) is some(:blank(..)) }
  claim every id: ObjectId {
    if result.mentions(id) { @mentions(id) }
  }

  claim every id: ObjectId {
    if result.carries_origin(id) { @carries_origin(id) }
  }

  :mixed(cells, read_from) = self else return decode(@encode(shape), shape, none, holds)
  size = shape.size()
  region = read_from.map(whole => {
    Region { ..whole, start: whole.start + start, size: min(size, whole.size - start) }
  })

  decode(copy cells[start..start + size], shape, region, holds)
}

// Adds every object that a report on this value could have to draw.
pub fn Value.add_mentioned_objects(self, edit objects: Set<ObjectId>) {
  claim every id: ObjectId { objects.has(id) == ((old objects).has(id) or @mentions(id)) }

  match self {
    :number(_) => {}
    :pointer(_, origin, _) => objects.add(origin)
    :mixed(cells, read_from) => {
      objects.extend(cells.filter_map(cell => cell.mentioned_object()))
      if read_from is some(region) { objects.add(region.object) }
    }
  }
}

// Whether the value has any byte of a pointer that came from that object.
pub spec fn Value.carries_origin(self, id: ObjectId) -> Bool {
  origin_of(self) == id or (self is :mixed(cells, _) and carries_origin(cells, id))
}

pub spec fn Value.carries_any_origin(self) -> Bool {
  self is :pointer(..) or (self is :mixed(cells, _) and cells.any(cell => cell is :piece(..)))
}

pub fn Value.carried_origins(self) -> List<ObjectId> {
  claim every id: ObjectId { result.has(id) == @carries_origin(id) }

  match self {
    :number(_) => []
    :pointer(_, origin, _) => [origin]
    :mixed(cells, _) => carried_origins(cells)
  }
}

pub fn Value.first_blank(self) -> Uninitialized? {
  claim (result is not none) == @has_blank()

  :mixed(cells, read_from) = self else return none
  for cell in cells {
    if cell is :blank(object, offset) {
      return Uninitialized { source: Region { object, start: offset, size: 1 }, read_from }
    }
  }

  none
}

// This and `known_pointer` are the only ways to get at a value's bits.
pub fn Value.known(self) -> Int {
  claim fails == @has_blank()
  claim if succeeds {
    every at in 0..8 { cell_at(self, at)?.byte() == byte_at(result, at) }
  }

  if @first_blank() is some(blank) { fail blank }
  match self {
    :number(number) | :pointer(number, _, _) => number
    :mixed(cells, _) => number_in(cells)
  }
}

pub fn Value.known_pointer(self) -> Pointer {
  claim fails == @has_blank()
  claim if succeeds and result.origin is some(id) {
    self == :pointer(result.address, id, result.hold)
  }

  claim if succeeds {
    result.origin == origin_of(self) and result.address == @known()
  }

  if self is :pointer(address, origin, hold) { return Pointer { address, origin, hold } }
  Pointer {
    address: @known(),
    origin: none,
    read_from: if self is :mixed(_, region) { region } else { none },
  }
}

// The result of computing with an uninitialized value: a word that's uninitialized all through.
pub fn Uninitialized.spread(self) -> Value {
  claim result.has_blank() and not result.carries_any_origin()

  :mixed(List.filled(8, Cell.blank(@source.object, u32(@source.start))), @read_from)
}

// The same bits with no origin, as a cast between a pointer and a number gives.
pub fn Value.without_origin(self, holds: Holds) -> Value {
  claim result.has_blank() == @has_blank()
  claim not result.carries_any_origin()
  claim every at in 0..8 { cell_at(result, at)?.byte() == cell_at(self, at)?.byte() }

  match self {
    :number(number) | :pointer(number, _, _) => :number(number)
    :mixed(cells, read_from) => {
      plain = cells.map(cell => if cell is :piece(byte, _, _, _) { Cell.plain(byte) } else { cell })
      decode(plain, :word, read_from, holds)
    }
  }
}
