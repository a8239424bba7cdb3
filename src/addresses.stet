// Chooses addresses for objects. It packs them together and reuses addresses at once, as a real
// system does, so a bad pointer usually points into some other object. Safety doesn't depend on it.

// Addresses below this hold no object, so null plus a field's offset still counts as null.
pub const first_address = 0x1_0000
pub type Address = Int where first_address <= it <= 1 << 62

pub fn address_text(address: Int) -> Text { "0x{u64.wrap(address).hex(1)}" }

// Addresses that are handed out in rising order, and given back in the opposite order.
pub type Stack { pub readonly top: Address, end: Address }

pub fn Stack.new(start: Address, capacity: Size) -> Stack {
  Stack { top: start, end: start + capacity }
}

pub fn Stack.reserve(edit self, size: Size, alignment: Int) -> Address? {
  address = @top.round_up(alignment)
  if address + size > @end { return none }
  @top = address + size
  address
}

pub fn Stack.release_to(edit self, earlier_top: Address) { @top = earlier_top }

// Every block's address is a multiple of this, and so is the room that it takes.
const granule = 16

// The capacity limits the bytes in use, and not the addresses, so free room never fragments.
pub type Heap { top: Address, room_left: Size, freed_by_room: Map<Int, List<Address>> = Map() }

pub fn Heap.new(start: Address, capacity: Size) -> Heap {
  Heap { top: start.round_up(granule), room_left: capacity }
}

fn room_for(size: Size) -> Int { max(size, 1).round_up(granule) }

pub fn Heap.reserve(edit self, size: Size) -> Address? {
  room = room_for(size)
  if room > @room_left { return none }
  @room_left -= room
  if edit @freed_by_room.get(room) is some(freed) and freed.pop() is some(address) {
    return address
  }

  @top += room
  @top - room
}

pub fn Heap.release(edit self, address: Address, size: Size) {
  @room_left += room_for(size)
  @freed_by_room.get_or_insert(room_for(size), []).push(address)
}

// A `release` and then a `reserve`, or neither if the new size wouldn't fit.
pub fn Heap.exchange(edit self, address: Address, size: Size, new_size: Size) -> Address? {
  if room_for(new_size) > @room_left + room_for(size) { return none }
  @release(address, size)
  @reserve(new_size)
}

test "a heap reuses the latest address of the same size, and has the room back" {
  var heap = Heap.new(0x1_0000, 64)
  expect heap.reserve(0) == 0x1_0000
    and heap.reserve(17) == 0x1_0010
    and heap.reserve(16) == 0x1_0030
  expect heap.reserve(1) is none
  heap.release(0x1_0000, 0)
  heap.release(0x1_0030, 16)
  expect heap.reserve(8) == 0x1_0030
  heap.release(0x1_0010, 17)
  expect heap.reserve(48) == 0x1_0040
}

test "an exchange can use the room that it gives back, and changes nothing if it's refused" {
  var heap = Heap.new(0x1_0000, 64)
  expect heap.reserve(33) == 0x1_0000 and heap.exchange(0x1_0000, 33, 48) == 0x1_0000
  before = copy heap
  expect heap.exchange(0x1_0000, 48, 65) is none and heap == before
  expect heap.exchange(0x1_0000, 48, 64) == 0x1_0030 and heap.reserve(0) is none
}

test "a stack aligns each object, and can be filled exactly" {
  var stack = Stack.new(0x1_0000, 16)
  expect stack.reserve(1, 1) == 0x1_0000 and stack.reserve(8, 8) == 0x1_0008
  expect stack.reserve(1, 1) is none
  stack.release_to(0x1_0001)
  expect stack.reserve(4, 4) == 0x1_0004
}
