// The bytes of a large object. Only the pages that have been written to are stored, so the rest
// cost nothing.
import ./cells { overwrites }
import ./memory { Cell, ObjectId, ObjectSize, has_piece, mentions_in, origins_in }

pub const page_size = 512

pub type Pages {
  pub readonly size: ObjectSize,
  stored: Map<Int, List<Cell>> = Map(),  // By page number.
  source: ObjectId,                      // Where the bytes that aren't stored began.
}

spec fn Pages.cell(self, at: Int) -> Cell {
  @stored.get(at / page_size)?.get(at % page_size) else Cell.blank(@source, u32.wrap(at))
}

// Every byte, stored or not.
pub spec fn Pages.list(self) -> [Cell] { range_list(0, @size).map(at => @cell(at)) }

pub fn Pages.new(source: ObjectId, size: ObjectSize) -> Pages { Pages { size, source } }

fn Pages.blanks(self, start: Int, end: Int) -> List<Cell> {
  List.filled_by(end - start, at => Cell.blank(@source, u32(start + at)))
}

// Where the page with this byte ends, or `limit` if that's sooner.
fn page_end(at: Int, limit: Int) -> Int { min((at / page_size + 1) * page_size, limit) }

pub fn Pages.read(self, start: Int, end: Int) -> List<Cell> {
  require 0 <= start <= end <= @size

  var found = List<Cell>(), at = start
  found.reserve(end - start)
  while at < end {
    next = page_end(at, end)
    match @stored.get(at / page_size) {
      some(page) => found.extend(page[at % page_size..][..next - at])
      none => found.append(@blanks(at, next))
    }

    at = next
  }

  found
}

pub fn Pages.write(edit self, start: Int, given: [Cell]) {
  require 0 <= start <= @size - given.size

  var at = start
  while at < start + given.size {
    next = page_end(at, start + given.size)
    @write_in_page(at, given[at - start..next - start])
    at = next
  }
}

fn Pages.write_in_page(edit self, start: Int, given: [Cell]) {
  number = start / page_size
  if not @stored.has(number) {
    @stored[number] = @blanks(number * page_size, page_end(start, @size))
  }

  @stored[number][start % page_size..][..given.size].copy_from(given)
}

// The numbers of the stored pages that have any of these bytes. It goes through the range or
// through what's stored, whichever is shorter.
fn Pages.stored_in(self, start: Int, end: Int) -> List<Int> {
  first = start / page_size
  count = end.ceil_div(page_size) - first
  candidates = if count < @stored.size {
    List.filled_by(count, at => first + at)
  } else {
    @stored.keys()
  }

  candidates.into_filtered(number => first <= number < first + count and @stored.has(number))
}

pub fn Pages.origins(self, start: Int, end: Int) -> List<ObjectId> {
  require 0 <= start <= end <= @size

  @stored_in(start, end).flat_map(number => {
    first = number * page_size
    origins_in(@stored[number][max(start - first, 0)..page_end(first, end) - first])
  })
}

pub fn Pages.mentions(self) -> List<ObjectId> {
  [@source] + @stored.keys().flat_map(number => mentions_in(@stored[number]))
}

pub fn Pages.weight(self) -> Int { @stored.size * page_size }
