// The bytes of one object.
import ./memory { Cell, ObjectId, ObjectSize, has_piece, mentions_in, origins_in }
import ./pages { Pages, page_size }

// Up to this size, a plain list is quicker than pages.
const max_small_size = 2 * page_size

pub type Cells = small(List<Cell>) | large(Box<Pages>)

// Every byte, in order.
pub spec fn Cells.list(self) -> [Cell] {
  opaque

  match self {
    :small(cells) => cells
    :large(paged) => paged.list()
  }
}

// Uninitialized bytes that begin in that object.
pub fn Cells.new(source: ObjectId, size: ObjectSize) -> Cells {
  claim result.list().size == size
  claim every at, cell in result.list() { cell == :blank(source, u32(at)) }

  if size > max_small_size { return :large(Box.of(Pages.new(source, size))) }
  :small(blanks(source, 0, size))
}

pub fn blanks(source: ObjectId, start: Int, end: Int) -> List<Cell> {
  require 0 <= start <= end <= memory.max_object_size

  List.filled_by(end - start, at => Cell.blank(source, u32(start + at)))
}

pub fn any_blank(cells: [Cell]) -> Bool { cells.any(cell => cell is :blank(..)) }

pub inline fn Cells.read(self, start: Int, end: Int) -> List<Cell> {
  claim @list().slice(start, end) == result

  match self {
    :small(cells) => copy cells[start..end]
    :large(paged) => paged.read(start, end)
  }
}

pub fn Cells.write(edit self, start: Int, given: [Cell]) {
  claim overwrites((old self).list(), @list(), start, given)

  match edit self {
    :small(cells) => cells[start..start + given.size].copy_from(given)
    :large(paged) => paged.write(start, given)
  }
}

pub spec fn overwrites(before: [Cell], after: [Cell], start: Int, given: [Cell]) -> Bool {
  after.size == before.size
    and after.slice(start, start + given.size) == given
    and every at, cell in before { start <= at < start + given.size or after[at] == cell }
}

pub fn Cells.truncate(edit self, size: ObjectSize) {
  claim (old self).list().slice(0, size) == @list()

  if size > max_small_size and edit self is :large(paged) { return paged.truncate(size) }
  self = :small(@read(0, size))
}

// Adds uninitialized bytes that begin in that object.
pub fn Cells.grow(edit self, source: ObjectId, size: ObjectSize) {
  claim adds_blanks((old self).list(), @list(), source, size)

  match edit self {
    :small(cells) if size <= max_small_size => cells.append(blanks(source, cells.size, size))
    :small(cells) => {
      var grown = Cells.new(source, size)
      grown.write(0, cells)
      self = grown
    }
    :large(paged) => paged.grow(source, size)
  }
}

pub spec fn adds_blanks(before: [Cell], after: [Cell], source: ObjectId, size: Int) -> Bool {
  after.size == size and after.slice(0, before.size) == before and every at in before.size..size {
    after[at] is :blank(own, offset) and own == source and offset == at
  }
}

pub fn Cells.has_blank(edit self) -> Bool {
  claim @list() == (old self).list() and result == @list().any(cell => cell is :blank(..))

  match edit self {
    :small(cells) => any_blank(cells)
    :large(paged) => paged.has_blank()
  }
}

// The objects that the pointers in these bytes came from.
pub fn Cells.origins(self, start: Int, end: Int) -> List<ObjectId> {
  claim @list().slice(start, end) is some(part)
    and every id: ObjectId { result.has(id) == has_piece(part, id) }

  match self {
    :small(cells) => origins_in(cells[start..end])
    :large(paged) => paged.origins(start, end)
  }
}

// The objects that a report on any of its bytes could have to draw.
pub fn Cells.mentions(self) -> List<ObjectId> {
  claim every cell in @list() {
    if cell.mentions() is some(id) { result.has(id) }
  }

  match self {
    :small(cells) => mentions_in(cells)
    :large(paged) => paged.mentions()
  }
}

pub fn Cells.size(self) -> Size {
  claim result == @list().size

  match self {
    :small(cells) => cells.size
    :large(paged) => paged.size
  }
}

// About how much work `mentions` is.
pub fn Cells.weight(self) -> Int {
  match self {
    :small(cells) => cells.size
    :large(paged) => paged.weight()
  }
}
