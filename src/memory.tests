import ./objects { BadUse }

// Makes a block of 8 bytes at this address, on line 1.
fn Memory.block_at(edit self, address: Address) -> Pointer {
  Pointer { address, origin: @create(:block(1), 0, address, 8, 1) }
}

fn Pointer.plus(self, bytes: Int) -> Pointer { Pointer { ..self, address: @address + bytes } }

test "a pointer can't reach the object next door" {
  var memory = Memory.new()
  first = memory.block_at(0x1_0000)
  second = memory.block_at(0x1_0008)
  memory.write(second, [:plain(7)], 2)

  expect first.plus(8).address == second.address
  expect memory.read(first.plus(8), 1, 3) fails BadUse { misuse: :out_of_bounds, .. }
  expect memory.write(second.plus(-1), [:plain(1)], 3) fails BadUse { misuse: :out_of_bounds, .. }
  expect memory.read(first.plus(1), 8, 3) fails BadUse { misuse: :out_of_bounds, .. }
  expect memory.read(second, 1, 3).cells == [Cell.plain(7)]
}

test "an address or a size at the end of its range is out of bounds" {
  var memory = Memory.new()
  block = memory.block_at(0x1_0000)
  far = Pointer { ..block, address: each(Int.min_value(), Int.max_value()) }
  expect memory.read(far, 8, 2) fails BadUse { misuse: :out_of_bounds, .. }
  expect memory.fill(block, :plain(0), 1 << 55, 2) fails BadUse { misuse: :out_of_bounds, .. }
}

test "a pointer with no origin reaches nothing" {
  var memory = Memory.new()
  _ = memory.block_at(0x1_0000)
  expect memory.read(Pointer { address: 0x1_0000, origin: none }, 1, 2) fails BadUse {
    misuse: :no_origin,
    ..,
  }

  expect memory.read(Pointer { address: 8, origin: none }, 1, 2) fails BadUse {
    misuse: :null_pointer,
    ..,
  }
}

test "a freed block stays freed when its address is used again" {
  var memory = Memory.new()
  stale = memory.block_at(0x1_0000)
  _ = memory.free(stale, 2)
  fresh = memory.block_at(0x1_0000)

  expect memory.read(stale, 1, 3) fails BadUse { misuse: :freed, .. }
  expect memory.free(stale, 3) fails BadUse { misuse: :freed, .. }
  expect memory.unfreed() == [try fresh.origin]
}

test "only the start of a block can be freed, and a literal can't be written" {
  var memory = Memory.new()
  block = memory.block_at(0x1_0000)
  text = Pointer { address: 0x2_0000, origin: memory.create_literal(0, 0x2_0000, "hi", 1) }

  expect memory.free(block.plus(1), 2) fails BadUse { misuse: :not_the_start, .. }
  expect memory.free(text, 2) fails BadUse { misuse: :not_a_block, .. }
  expect memory.write(text, [:plain(0)], 2) fails BadUse { misuse: :read_only, .. }
}

test "an overlapping copy keeps each byte's state" {
  var memory = Memory.new()
  block = memory.block_at(0x1_0000)
  id = try block.origin
  memory.write(block, [:plain(5)], 2)
  memory.copy_bytes(block.plus(1), block, 2, 3)
  expect memory.read(block, 3, 4).cells == [Cell.plain(5), :plain(5), :blank(id, 1)]
}

test "a history has one entry for each line and action, with the latest last" {
  var memory = Memory.new()
  block = memory.block_at(0x1_0000)
  memory.write(block.plus(4), [:plain(1)], 2)
  _ = memory.read(block, 8, 3)
  memory.write(block.plus(2), [:plain(1)], 2)

  expect memory.object(try block.origin).touches == [
    Touch { line: 3, action: :read, count: 1, start: 0, end: 8 },
    Touch { line: 2, action: :wrote, count: 2, start: 2, end: 5 },
  ]
}

test "a held pointer can use only its field, but can free its block" {
  var memory = Memory.new()
  block = memory.block_at(0x1_0000)
  hold = memory.hold(0x1_0002, try block.origin, none, ArrayField { label: 0, size: 4 })
  field = Pointer { ..block.plus(2), hold }

  expect memory.fill(field, :plain(1), 4, 2) succeeds
  expect memory.fill(field, :plain(1), 5, 2) fails BadUse { misuse: :out_of_bounds, .. }
  expect memory.read(field.plus(-1), 1, 2) fails BadUse { misuse: :out_of_bounds, .. }
  expect memory.write(field.plus(4), [:plain(1)], 2) fails BadUse { misuse: :out_of_bounds, .. }

  expect memory.free(field.plus(-2), 3) succeeds
  expect memory.read(field.plus(4), 1, 4) fails BadUse { misuse: :freed, .. }
}
