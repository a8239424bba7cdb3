// The bytes of a large object. Only the pages that have been written to are stored, so the rest
// cost nothing.
import ./cells {
  Cell, adds_blanks, blanks, carried_origins, carries_origin, has_blank, mentioned_objects,
  overwrites,
}
import ./pointers { ObjectId, ObjectSize }

part pages_specs

pub const page_size = 512

// An uninitialized byte is traced to the object where it began, which after a `realloc` may be an
// earlier block. Those from `start` up to the next addition began in `source`.
data Addition { start: Int, source: ObjectId }

pub type Pages {
  pub readonly size: ObjectSize,
  stored: Map<Int, List<Cell>> = Map(),  // By page number.
  additions: List<Addition> = [],        // These speak only for the pages that aren't stored.

  // What `has_blank` needn't look at again: the first `checked` pages, apart from the suspects.
  checked: Size = 0,
  suspects: Set<Int> = Set(),
}
  claim every number, page in @stored {
    0 <= number * page_size < @size and page.size == min(page_size, @size - number * page_size)
  }

  claim @size == 0 or @additions.first()?.start == 0
  claim are_in_order(@additions) and every each in @additions { 0 <= each.start <= @size }
  claim every number in 0..@checked {
    @suspects.has(number) or not page_has_blank(@stored, @size, number)
  }

pub fn Pages.new(source: ObjectId, size: ObjectSize) -> Pages {
  claim adds_blanks([], result.list(), source, size)

  Pages { size, additions: [Addition { start: 0, source }] }
}

fn Pages.unwritten(self, start: Int, end: Int) -> List<Cell> {
  require 0 <= start <= end <= @size

  claim result.size == end - start
  claim every index, cell in result { cell == blank_at(@additions, start + index) }

  var found = List<Cell>(), at = start
  while at < end {
    invariant start <= at <= end and found.size == at - start
    invariant every index, cell in found { cell == blank_at(@additions, start + index) }

    following = @additions.partition_point(each => each.start <= at)
    next = min(@additions.get(following)?.start else end, end)
    found.append(blanks(@additions[following - 1].source, at, next))
    proof an_addition_lasts_until_the_next(@additions, following - 1)
    at = next
  }

  found
}

// Where the page with this byte ends, or `limit` if that's sooner.
fn page_end(at: Int, limit: Int) -> Int { min((at / page_size + 1) * page_size, limit) }

// Most arrays are filled in order, and then a page can be found without hashing.
inline fn Pages.page(self, number: Int) -> edit List<Cell>? {
  if 0 <= number < @stored.size and @stored.key_at(number) == number {
    return @stored.value_at(number)
  }

  @stored.get(number)
}

pub fn Pages.read(self, start: Int, end: Int) -> List<Cell> {
  require 0 <= start <= end <= @size

  claim result == @list()[start..end]

  // Nearly every read is of a few bytes in one page.
  if page_end(start, end) == end and @page(start / page_size) is some(page) {
    return copy page[start % page_size..][..end - start]
  }

  var found = List<Cell>(), at = start
  found.reserve(end - start)
  while at < end {
    next = page_end(at, end)
    match @stored.get(at / page_size) {
      some(page) => found.extend(page[at % page_size..][..next - at])
      none => found.append(@unwritten(at, next))
    }

    at = next
  }

  found
}

pub fn Pages.write(edit self, start: Int, given: [Cell]) {
  require 0 <= start <= @size - given.size

  claim overwrites((old self).list(), @list(), start, given)

  var at = start
  while at < start + given.size {
    invariant start <= at <= start + given.size and @size == old @size

    next = page_end(at, start + given.size)
    @write_in_page(at, given[at - start..next - start])
    at = next
  }
}

fn Pages.write_in_page(edit self, start: Int, given: [Cell]) {
  proved require 0 <= start < start + given.size <= @size
    and start % page_size + given.size <= page_size

  claim @size == old @size
  claim every at in 0..@size {
    @cell(at)
      == if start <= at < start + given.size { given[at - start] } else { (old self).cell(at) }
  }

  number = start / page_size
  if edit @page(number) is some(page) {
    page[start % page_size..][..given.size].copy_from(given)
  } else {
    var page = List<Cell>()
    page.reserve_exact(page_end(start, @size) - number * page_size)
    page.append(@unwritten(number * page_size, start))
    page.extend(given)
    page.append(@unwritten(start + given.size, page_end(start, @size)))
    @stored[number] = page
  }

  if number < @checked and has_blank(given) { @suspects.add(number) }
}

pub fn Pages.truncate(edit self, size: ObjectSize) {
  require size <= @size

  claim @list() == (old self).list()[..size]

  numbers = @stored_in(size, @size)
  for done, number in numbers {
    invariant every each: Int {
      @stored.get(each)
        == if not numbers[..done].has(each) {
          (old @stored).get(each)
        } else if each * page_size < size {
          (old @stored)[each].first_items(size - each * page_size)
        } else {
          none
        }
    }

    kept = size - number * page_size
    if kept > 0 { @stored[number].truncate(kept) } else { @stored.swap_remove(number) }
  }

  while @additions.last() is some(last) and last.start >= size {
    invariant are_in_order(@additions)
    invariant every at in 0..size { blank_at(@additions, at) == blank_at(old @additions, at) }

    @additions.pop()
  }

  @size = size
}

pub fn Pages.grow(edit self, source: ObjectId, size: ObjectSize) {
  require size >= @size

  claim adds_blanks((old self).list(), @list(), source, size)

  var start: Int = @size
  if edit @stored.get(@size / page_size) is some(last) {
    start = page_end(@size, size)
    last.append(blanks(source, @size, start))
  }

  if start < size { @additions.push(Addition { start, source }) }
  @checked = min(@checked, @size / page_size)
  @size = size
}

// Whether any byte is uninitialized. It remembers which pages had none, so asking again is quick.
pub fn Pages.has_blank(edit self) -> Bool {
  claim @list() == (old self).list() and result == @list().any(cell => cell is :blank(..))

  while not @suspects.is_empty() {
    number = @suspects.key_at(0)
    proof a_blank_in_a_page_is_listed(self, number)
    if page_has_blank(@stored, @size, number) { return true }
    @suspects.swap_remove(number)
  }

  while @checked * page_size < @size {
    proof a_blank_in_a_page_is_listed(self, @checked)
    if page_has_blank(@stored, @size, @checked) { return true }
    @checked += 1
  }

  prove every at in 0..@size { not page_has_blank(@stored, @size, at / page_size) }
  prove every at in 0..@size { @cell(at) is not :blank(..) }
  false
}

fn page_has_blank(stored: Map<Int, List<Cell>>, size: ObjectSize, number: Int) -> Bool {
  if stored.get(number) is some(page) {
    has_blank(page)
  } else {
    0 <= number < size.ceil_div(page_size)
  }
}

// The numbers of the stored pages that have any of these bytes. It goes through the range or
// through what's stored, whichever is shorter.
fn Pages.stored_in(self, start: Int, end: Int) -> List<Int> {
  require 0 <= start <= end <= @size

  claim every number: Int {
    result.has(number)
      == (@stored.has(number) and start / page_size <= number and number * page_size < end)
  }

  first = start / page_size
  count = end.ceil_div(page_size) - first
  candidates = if count < @stored.size {
    List.filled_by(count, at => first + at)
  } else {
    @stored.keys()
  }

  prove if count < @stored.size {
    every number in first..first + count { candidates[number - first] == number }
  }

  candidates.into_filtered(number => first <= number < first + count and @stored.has(number))
}

pub fn Pages.carried_origins(self, start: Int, end: Int) -> List<ObjectId> {
  require 0 <= start <= end <= @size

  claim every id: ObjectId { result.has(id) == carries_origin(@list()[start..end], id) }

  numbers = @stored_in(start, end)
  var found = List<ObjectId>()
  for done, number in numbers {
    invariant every id in found { carries_origin(@list()[start..end], id) }
    invariant every at in start..end {
      if numbers[..done].has(at / page_size) and @cell(at) is :piece(_, _, id, _) { found.has(id) }
    }

    found.append(carried_origins(@part_of_page(number, start, end)))
  }

  found
}

// Those of the bytes start..end that are in this stored page.
fn Pages.part_of_page(self, number: Int, start: Int, end: Int) -> [Cell] {
  require 0 <= start <= end <= @size

  claim every at in start..end {
    if at / page_size == number and @cell(at) is :piece(_, _, id, _) { carries_origin(result, id) }
  }

  claim every id: ObjectId {
    if carries_origin(result, id) { carries_origin(@list()[start..end], id) }
  }

  first = number * page_size
  part = @stored[number][max(start - first, 0)..page_end(first, end) - first]
  prove every at, cell in part { @list()[start..end][max(first - start, 0) + at] == cell }

  part
}

pub fn Pages.mentioned_objects(self) -> List<ObjectId> {
  claim every cell in @list() {
    if cell.mentioned_object() is some(id) { result.has(id) }
  }

  @additions.map(each => each.source)
    + @stored.keys().flat_map(number => mentioned_objects(@stored[number]))
}

pub fn Pages.weight(self) -> Int { @additions.size + @stored.size * page_size }
