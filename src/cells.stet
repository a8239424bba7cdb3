// Single bytes, and plain lists of them. Two words mean the same of whatever is made of bytes:
// - It "carries" an origin if it has any byte of a pointer that came from that object.
// - It "mentions" an object if a report on it could have to draw that object.
import ./holds { HoldId }
import ./pointers { ObjectId, max_object_size }

// One byte, with all that the machine knows about it.
pub type Cell =
  | blank(source: ObjectId, offset: u32)  // uninitialized, ever since it was created at that place
  | plain(byte: u8)
  | piece(byte: u8, index: u8, origin: ObjectId, hold: HoldId?)  // one of a pointer's eight bytes

pub fn Cell.byte(self) -> u8? {
  match self {
    :blank(..) => none
    :plain(byte) | :piece(byte, _, _, _) => byte
  }
}

// The object that a report on this byte would have to draw.
pub fn Cell.mentioned_object(self) -> ObjectId? {
  claim if self is :blank(source, _) { result == source }
  claim if self is :piece(_, _, origin, _) { result == origin }

  match self {
    :blank(id, _) | :piece(_, _, id, _) => id
    :plain(_) => none
  }
}

pub spec fn carries_origin(cells: [Cell], id: ObjectId) -> Bool {
  cells.any(cell => cell is :piece(_, _, origin, _) and origin == id)
}

pub fn carried_origins(cells: [Cell]) -> List<ObjectId> {
  claim every id: ObjectId { result.has(id) == carries_origin(cells, id) }

  var origins = List<ObjectId>()
  for cell in cells {
    if cell is :piece(_, _, origin, _) and origins.last() != origin { origins.push(origin) }
  }

  origins
}

pub fn mentioned_objects(cells: [Cell]) -> List<ObjectId> {
  claim every cell in cells {
    if cell.mentioned_object() is some(id) { result.has(id) }
  }

  var objects = List<ObjectId>(), latest: ObjectId? = none
  for cell in cells {
    invariant latest == objects.last()

    if cell.mentioned_object() is some(id) and latest != id {
      objects.push(id)
      latest = id
    }
  }

  objects
}

pub fn blanks(source: ObjectId, start: Int, end: Int) -> List<Cell> {
  require 0 <= start <= end <= max_object_size

  List.filled_by(end - start, at => Cell.blank(source, u32(start + at)))
}

pub fn has_blank(cells: [Cell]) -> Bool { cells.any(cell => cell is :blank(..)) }

pub spec fn overwrites(before: [Cell], after: [Cell], start: Int, given: [Cell]) -> Bool {
  after.size == before.size
    and after.slice(start, start + given.size) == given
    and every at, cell in before { start <= at < start + given.size or after[at] == cell }
}

pub spec fn adds_blanks(before: [Cell], after: [Cell], source: ObjectId, size: Int) -> Bool {
  after.size == size and after.slice(0, before.size) == before and every at in before.size..size {
    after[at] is :blank(own, offset) and own == source and offset == at
  }
}
