// The terms and lemmas that the claims about pages use. None of this runs.
part of pages

spec fn Pages.cell(self, at: Int) -> Cell {
  @stored.get(at / page_size)?.get(at % page_size) else blank_at(@additions, at)
}

// Every byte, stored or not.
pub spec fn Pages.list(self) -> [Cell] { range_list(0, @size).map(at => @cell(at)) }

spec fn are_in_order(additions: [Addition]) -> Bool {
  every later in 0..additions.size {
    every earlier in 0..later { additions[earlier].start <= additions[later].start }
  }
}

// What a byte is, if its page isn't stored.
spec fn blank_at(additions: [Addition], at: Int) -> Cell {
  claim result is :blank(source, _)
    and if additions.first() is some(first) and first.start <= at {
      additions.any(each => each.source == source)
    }

  last = additions.last() else return :blank(ObjectId(0), 0)
  if last.start > at { return blank_at(additions[..additions.size - 1], at) }
  :blank(last.source, u32.wrap(at))
}

proof fn an_addition_lasts_until_the_next(additions: [Addition], index: Int) {
  require are_in_order(additions), 0 <= index < additions.size

  claim every at: Int {
    if additions[index].start <= at
        and (index == additions.size - 1 or at < additions[index + 1].start) {
      blank_at(additions, at) == :blank(additions[index].source, u32.wrap(at))
    }
  }

  if index < additions.size - 1 {
    an_addition_lasts_until_the_next(additions[..additions.size - 1], index)
  }
}

proof fn a_blank_in_a_page_is_listed(paged: Pages, number: Int) {
  claim if page_has_blank(paged.stored, paged.size, number) {
    paged.list().any(cell => cell is :blank(..))
  }

  if paged.stored.get(number) is some(page) {
    prove every at, cell in page { paged.list()[number * page_size + at] == cell }
  } else {
    prove if 0 <= number * page_size < paged.size { paged.list()[number * page_size] is :blank(..) }
  }
}
