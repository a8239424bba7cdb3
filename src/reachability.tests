import ./cells { Cell }
import ./objects { Kind }
import ./pointers { Pointer, Region }

// Every object here has the same address.
fn Memory.make(edit self, kind: Kind = :block(1)) -> ObjectId { @create(kind, 0, 0x1_0000, 8, 1) }

fn Memory.set(edit self, holder: ObjectId, cells: [Cell]) {
  @write(Pointer { address: 0x1_0000, origin: holder }, cells, 2)
}

fn byte_of(origin: ObjectId) -> Cell { :piece(0, 7, origin, none) }

test "one byte of a pointer leads to a block, and the first start gets a whole ring" {
  var memory = Memory.new()
  [outside, first, second, apart] = List.filled_by(4, _ => memory.make()) else panic("four")
  memory.set(outside, [byte_of(first)])
  memory.set(first, [byte_of(second)])
  memory.set(second, [byte_of(first), :blank(apart, 0)])

  expect first_to_lead(memory, [second, outside, first])
    == Map.of_pairs([(second, 0), (first, 0), (outside, 1)])
}

test "nothing is reached through a freed block or another variable" {
  var memory = Memory.new()
  (start, variable) = (memory.make(:global), memory.make(:local))
  (freed, block) = (memory.make(), memory.make())
  memory.set(start, [byte_of(freed), byte_of(variable)])
  for holder in [freed, variable] { memory.set(holder, [byte_of(block)]) }
  memory.end(freed, 3)
  expect first_to_lead(memory, [start]).keys() == [start]
}

test "the roots are the live variables, and then the blocks in waiting values" {
  var memory = Memory.new()
  (whole, partial, read_from) = (memory.make(), memory.make(), memory.make())
  (global, ended, local) = (memory.make(:global), memory.make(:local), memory.make(:local))
  memory.end(ended, 2)
  waiting: List<Value> = [
    :pointer(0, whole, none),
    :pointer(0x1_0000, ended, none),
    :number(0x1_0000),
    :mixed([:plain(0), byte_of(partial)], Region { object: read_from, start: 0, size: 2 }),
  ]
  expect roots(memory, waiting) == [global, local, whole, partial]
}
