import ./holds { ArrayField }

const owner = ObjectId(3)
const blank = Cell.blank(owner, 5)

test "a narrow number keeps its low bytes, and only an i32 has a sign" {
  expect Value.number(0x1ff).part(0, :byte, Holds.new()) == :number(255)
  expect Value.number(-1).part(0, :byte, Holds.new()) == :number(255)
  expect Value.number(0x1_ffff_fffe).part(0, :half_word, Holds.new()) == :number(-2)
  expect Value.number(0x7fff_ffff).part(0, :half_word, Holds.new()) == :number(0x7fff_ffff)
}

test "numbers are stored low byte first" {
  expect Value.number(0x0102).encode(:half_word) == [Cell.plain(2), :plain(1), :plain(0), :plain(0)]
}

test "a number or a pointer reads back as it was written" (number: Int, is_pointer: Bool) {
  value: Value = if is_pointer { :pointer(number, owner, none) } else { :number(number) }
  expect decode(value.encode(:word), :word, none, Holds.new()) == value
}

test "a pointer whose bytes are changed or swapped has no origin" {
  var swapped = Value.pointer(0x1010, owner, none).encode(:word)
  swapped.swap(0, 1)
  expect decode(swapped, :word, none, Holds.new()).known_pointer()
    == Pointer { address: 0x1010, origin: none }

  var spliced = Value.pointer(0x1010, owner, none).encode(:word)
  spliced[7] = :piece(0, 7, ObjectId(4), none)
  expect decode(spliced, :word, none, Holds.new()).known_pointer().origin is none
}

test "one uninitialized byte hides a whole value, until it's cut off" {
  value = decode([:plain(9), blank, :plain(0), :plain(0)], :half_word, none, Holds.new())
  expect value.known() fails Uninitialized { source: Region { start: 5, .. }, .. }
  expect value.without_origin(Holds.new()).known() fails Uninitialized { .. }
  expect value.part(0, :byte, Holds.new()).known() == 9
}

test "pieces of two pointers make a pointer only if both may reach the same bytes" {
  var holds = Holds.new()
  first = holds.add(none, ArrayField { label: 0, size: 8 }, 0, 16)
  alike = holds.add(none, ArrayField { label: 1, size: 8 }, 0, 16)
  second = holds.add(none, ArrayField { label: 0, size: 8 }, 8, 16)

  others: List<HoldId?> = [first, alike, second, none]
  other = others[each(0..4)]
  at = each(0..8)
  var spliced = Value.pointer(0x1010, owner, first).encode(:pointer)
  spliced[at] = Value.pointer(0x1010, owner, other).encode(:pointer)[at]

  pointer = decode(spliced, :pointer, none, holds).known_pointer()
  if other == first or other == alike {
    expect pointer.origin == owner and holds.reach(pointer.hold) == :only(0, 8)
  } else {
    expect pointer.origin is none
  }
}
