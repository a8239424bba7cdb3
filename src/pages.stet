// The bytes of a large object. Only the pages that have been written to are stored, so the rest
// cost nothing.
import ./cells { any_blank, blanks, overwrites }
import ./memory { Cell, ObjectId, ObjectSize, has_piece, mentions_in, origins_in }

pub const page_size = 512

// The bytes from `start` to the next addition began in `source`, which `realloc` may have replaced.
data Addition { start: Int, source: ObjectId }

pub type Pages {
  pub readonly size: ObjectSize = 0,
  stored: Map<Int, List<Cell>> = Map(),  // By page number.
  additions: List<Addition> = [],        // These speak only for the pages that aren't stored.

  // What `has_blank` needn't look at again: the first `checked` pages, apart from the suspects.
  checked: Size = 0,
  suspects: Set<Int> = Set(),
}

spec fn source_of(additions: [Addition], at: Int) -> ObjectId {
  last = additions.last() else return ObjectId(0)
  if last.start <= at { last.source } else { source_of(additions[..additions.size - 1], at) }
}

spec fn Pages.cell(self, at: Int) -> Cell {
  @stored.get(at / page_size)?.get(at % page_size)
    else Cell.blank(source_of(@additions, at), u32.wrap(at))
}

// Every byte, stored or not.
pub spec fn Pages.list(self) -> [Cell] { range_list(0, @size).map(at => @cell(at)) }

pub fn Pages.new(source: ObjectId, size: ObjectSize) -> Pages {
  Pages { size, additions: [Addition { start: 0, source }] }
}

fn Pages.unwritten(self, start: Int, end: Int) -> List<Cell> {
  var found = List<Cell>(), at = start
  while at < end {
    following = @additions.partition_point(each => each.start <= at)
    next = min(@additions.get(following)?.start else end, end)
    found.append(blanks(@additions[following - 1].source, at, next))
    at = next
  }

  found
}

// Where the page with this byte ends, or `limit` if that's sooner.
fn page_end(at: Int, limit: Int) -> Int { min((at / page_size + 1) * page_size, limit) }

// Most arrays are filled in order, and then a page can be found without hashing.
inline fn Pages.page(self, number: Int) -> edit List<Cell>? {
  if 0 <= number < @stored.size and @stored.key_at(number) == number {
    return @stored.value_at(number)
  }

  @stored.get(number)
}

pub fn Pages.read(self, start: Int, end: Int) -> List<Cell> {
  require 0 <= start <= end <= @size

  // Nearly every read is of a few bytes in one page.
  if page_end(start, end) == end and @page(start / page_size) is some(page) {
    return copy page[start % page_size..][..end - start]
  }

  var found = List<Cell>(), at = start
  found.reserve(end - start)
  while at < end {
    next = page_end(at, end)
    match @stored.get(at / page_size) {
      some(page) => found.extend(page[at % page_size..][..next - at])
      none => found.append(@unwritten(at, next))
    }

    at = next
  }

  found
}

pub fn Pages.write(edit self, start: Int, given: [Cell]) {
  require 0 <= start <= @size - given.size

  var at = start
  while at < start + given.size {
    next = page_end(at, start + given.size)
    @write_in_page(at, given[at - start..next - start])
    at = next
  }
}

fn Pages.write_in_page(edit self, start: Int, given: [Cell]) {
  number = start / page_size
  if edit @page(number) is some(page) {
    page[start % page_size..][..given.size].copy_from(given)
  } else {
    var page = List<Cell>()
    page.reserve_exact(page_end(start, @size) - number * page_size)
    page.append(@unwritten(number * page_size, start))
    page.extend(given)
    page.append(@unwritten(start + given.size, page_end(start, @size)))
    @stored[number] = page
  }

  if number < @checked and any_blank(given) { @suspects.add(number) }
}

pub fn Pages.truncate(edit self, size: ObjectSize) {
  require size <= @size

  for number in @stored_in(size, @size) {
    kept = size - number * page_size
    if kept > 0 { @stored[number].truncate(kept) } else { @stored.swap_remove(number) }
  }

  while @additions.last() is some(last) and last.start >= size { @additions.pop() }
  @size = size
}

pub fn Pages.grow(edit self, source: ObjectId, size: ObjectSize) {
  require size >= @size

  var start: Int = @size
  if edit @stored.get(@size / page_size) is some(last) {
    start = page_end(@size, size)
    last.append(blanks(source, @size, start))
  }

  if start < size { @additions.push(Addition { start, source }) }
  @checked = min(@checked, @size / page_size)
  @size = size
}

// Whether any byte is uninitialized. It remembers which pages had none, so asking again is quick.
pub fn Pages.has_blank(edit self) -> Bool {
  while not @suspects.is_empty() {
    number = @suspects.key_at(0)
    if @has_blank_in(number) { return true }
    @suspects.swap_remove(number)
  }

  while @checked * page_size < @size {
    if @has_blank_in(@checked) { return true }
    @checked += 1
  }

  false
}

fn Pages.has_blank_in(self, number: Int) -> Bool {
  if @stored.get(number) is some(page) { any_blank(page) } else { 0 <= number * page_size < @size }
}

// The numbers of the stored pages that have any of these bytes. It goes through the range or
// through what's stored, whichever is shorter.
fn Pages.stored_in(self, start: Int, end: Int) -> List<Int> {
  first = start / page_size
  count = end.ceil_div(page_size) - first
  candidates = if count < @stored.size {
    List.filled_by(count, at => first + at)
  } else {
    @stored.keys()
  }

  candidates.into_filtered(number => first <= number < first + count and @stored.has(number))
}

pub fn Pages.origins(self, start: Int, end: Int) -> List<ObjectId> {
  require 0 <= start <= end <= @size

  @stored_in(start, end).flat_map(number => {
    first = number * page_size
    origins_in(@stored[number][max(start - first, 0)..page_end(first, end) - first])
  })
}

pub fn Pages.mentions(self) -> List<ObjectId> {
  @additions.map(each => each.source)
    + @stored.keys().flat_map(number => mentions_in(@stored[number]))
}

pub fn Pages.weight(self) -> Int { @additions.size + @stored.size * page_size }
