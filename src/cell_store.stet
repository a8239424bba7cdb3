// Keeps the bytes of one object, in a plain list or in pages. No other module needs to know which.
import ./cells {
  Cell, adds_blanks, blanks, carried_origins, carries_origin, has_blank, mentioned_objects,
  overwrites,
}
import ./pages { Pages, page_size }
import ./pointers { ObjectId, ObjectSize }

// Up to this size, a plain list is quicker than pages.
const max_flat_size = 2 * page_size

pub type CellStore = flat(List<Cell>) | paged(Box<Pages>)

// Every byte, in order.
pub spec fn CellStore.list(self) -> [Cell] {
  opaque

  match self {
    :flat(cells) => cells
    :paged(paged) => paged.list()
  }
}

// Uninitialized bytes that begin in that object.
pub fn CellStore.new(source: ObjectId, size: ObjectSize) -> CellStore {
  claim result.list().size == size
  claim every at, cell in result.list() { cell == :blank(source, u32(at)) }

  if size > max_flat_size { return :paged(Box.of(Pages.new(source, size))) }
  :flat(blanks(source, 0, size))
}

// These stay in a plain list however many there are, since pages only save on unwritten bytes.
pub fn CellStore.of_bytes(bytes: [u8]) -> CellStore {
  claim result.list() == bytes.map(byte => Cell.plain(byte))

  :flat(bytes.map(byte => Cell.plain(byte)))
}

pub fn CellStore.empty() -> CellStore {
  claim result.list().is_empty()

  :flat([])
}

pub inline fn CellStore.read(self, start: Int, end: Int) -> List<Cell> {
  claim @list().slice(start, end) == result

  match self {
    :flat(cells) => copy cells[start..end]
    :paged(paged) => paged.read(start, end)
  }
}

pub fn CellStore.write(edit self, start: Int, given: [Cell]) {
  claim overwrites((old self).list(), @list(), start, given)

  match edit self {
    :flat(cells) => cells[start..start + given.size].copy_from(given)
    :paged(paged) => paged.write(start, given)
  }
}

pub fn CellStore.truncate(edit self, size: ObjectSize) {
  claim (old self).list().slice(0, size) == @list()

  if size > max_flat_size and edit self is :paged(paged) { return paged.truncate(size) }
  self = :flat(@read(0, size))
}

// Adds uninitialized bytes that begin in that object.
pub fn CellStore.grow(edit self, source: ObjectId, size: ObjectSize) {
  claim adds_blanks((old self).list(), @list(), source, size)

  match edit self {
    :flat(cells) if size <= max_flat_size => cells.append(blanks(source, cells.size, size))
    :flat(cells) => {
      var grown = CellStore.new(source, size)
      grown.write(0, cells)
      self = grown
    }
    :paged(paged) => paged.grow(source, size)
  }
}

pub fn CellStore.has_blank(edit self) -> Bool {
  claim @list() == (old self).list() and result == @list().any(cell => cell is :blank(..))

  match edit self {
    :flat(cells) => has_blank(cells)
    :paged(paged) => paged.has_blank()
  }
}

// The objects that the pointers in these bytes came from.
pub fn CellStore.carried_origins(self, start: Int, end: Int) -> List<ObjectId> {
  claim @list().slice(start, end) is some(part)
    and every id: ObjectId { result.has(id) == carries_origin(part, id) }

  match self {
    :flat(cells) => carried_origins(cells[start..end])
    :paged(paged) => paged.carried_origins(start, end)
  }
}

// The objects that a report on any of its bytes could have to draw.
pub fn CellStore.mentioned_objects(self) -> List<ObjectId> {
  claim every cell in @list() {
    if cell.mentioned_object() is some(id) { result.has(id) }
  }

  match self {
    :flat(cells) => mentioned_objects(cells)
    :paged(paged) => paged.mentioned_objects()
  }
}

pub fn CellStore.size(self) -> Size {
  claim result == @list().size

  match self {
    :flat(cells) => cells.size
    :paged(paged) => paged.size
  }
}

// About how much work `mentioned_objects` is.
pub fn CellStore.weight(self) -> Int {
  match self {
    :flat(cells) => cells.size
    :paged(paged) => paged.weight()
  }
}
