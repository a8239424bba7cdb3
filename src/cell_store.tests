// A place that's at or near the edge of a page.
type PageNumber = Int where 0 <= it <= 6
type Nudge = Int where -3 <= it <= 3
data Spot { page: PageNumber, nudge: Nudge }

fn Spot.offset(self) -> Int { max(@page * page_size + @nudge, 0) }

fn between(one: Spot, other: Spot, size: Int) -> (Int, Int) {
  (first, second) = (min(one.offset(), size), min(other.offset(), size))
  (min(first, second), max(first, second))
}

type Filling = numbers | pointers | blanks

fn Filling.cell(self, id: ObjectId, at: Int) -> Cell {
  match self {
    :numbers => :plain(u8.wrap(at))
    :pointers => :piece(u8.wrap(at), 0, id, none)
    :blanks => :blank(id, u32(at))
  }
}

type Step = write(Spot, Spot, Filling) | look(Spot, Spot) | resize(Spot) | ask_for_blank

fn expect_same(store: CellStore, plain: [Cell], start: Int, end: Int) {
  expect store.size() == plain.size and store.read(start, end) == plain[start..end]
  expect Set.of(store.carried_origins(start, end)) == Set.of(carried_origins(plain[start..end]))
  expect Set.of(mentioned_objects(plain)).difference(Set.of(store.mentioned_objects())).is_empty()
}

test "an object's bytes behave as a plain list" (size: Spot, steps: List<Step>) {
  var store = CellStore.new(ObjectId(0), size.offset())
  var plain = List.filled_by(size.offset(), at => Cell.blank(ObjectId(0), u32(at)))
  for number, step in steps {
    id = ObjectId(number + 1)
    match step {
      :write(one, other, filling) => {
        (start, end) = between(one, other, plain.size)
        for at in start..end { plain[at] = filling.cell(id, at) }
        store.write(start, plain[start..end])
      }
      :look(one, other) => {
        (start, end) = between(one, other, plain.size)
        expect_same(store, plain, start, end)
      }
      :resize(spot) if spot.offset() < plain.size => {
        plain.truncate(spot.offset())
        store.truncate(spot.offset())
      }
      :resize(spot) => {
        for at in plain.size..spot.offset() { plain.push(:blank(id, u32(at))) }
        store.grow(id, spot.offset())
      }
      :ask_for_blank => expect store.has_blank() == plain.any(cell => cell is :blank(..))
    }

    expect_same(store, plain, 0, plain.size)
  }
}
