const owner = ObjectId(3)
const blank = Cell.blank(owner, 5)

test "a narrow number keeps its low bytes, and only an i32 has a sign" {
  expect Value.number(0x1ff).part(0, :byte) == :number(255)
  expect Value.number(-1).part(0, :byte) == :number(255)
  expect Value.number(0x1_ffff_fffe).part(0, :half_word) == :number(-2)
  expect Value.number(0x7fff_ffff).part(0, :half_word) == :number(0x7fff_ffff)
}

test "numbers are stored low byte first" {
  expect Value.number(0x0102).encode(:half_word) == [Cell.plain(2), :plain(1), :plain(0), :plain(0)]
}

test "a number or a pointer reads back as it was written" (number: Int, is_pointer: Bool) {
  value: Value = if is_pointer { :pointer(number, owner) } else { :number(number) }
  expect decode(value.encode(:word), :word, none) == value
}

test "a pointer whose bytes are changed or swapped has no origin" {
  var swapped = Value.pointer(0x1010, owner).encode(:word)
  swapped.swap(0, 1)
  expect decode(swapped, :word, none).known_pointer() == Pointer { address: 0x1010, origin: none }

  var spliced = Value.pointer(0x1010, owner).encode(:word)
  spliced[7] = :piece(0, 7, ObjectId(4))
  expect decode(spliced, :word, none).known_pointer().origin is none
}

test "one uninitialized byte hides a whole value, until it's cut off" {
  value = decode([:plain(9), blank, :plain(0), :plain(0)], :half_word, none)
  expect value.known() fails Uninitialized { source: memory.Region { start: 5, .. }, .. }
  expect value.without_origin().known() fails Uninitialized { .. }
  expect value.part(0, :byte).known() == 9
}
