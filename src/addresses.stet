// Chooses addresses for objects. It packs them together and reuses addresses at once, as a real
// system does, so a bad pointer usually points into some other object. Safety doesn't depend on it.
import ./memory { Address }

// Addresses that are handed out in rising order, and given back in the opposite order.
pub type Stack { pub readonly top: Address, end: Address }

pub fn Stack.new(start: Address, capacity: Size) -> Stack {
  Stack { top: start, end: start + capacity }
}

pub fn Stack.reserve(edit self, size: Size, alignment: Int) -> Address? {
  address = @top.round_up(alignment)
  if address + size > @end { return none }
  @top = address + size
  address
}

pub fn Stack.release_to(edit self, earlier_top: Address) { @top = earlier_top }

test "a stack aligns each object, and can be filled exactly" {
  var stack = Stack.new(0x100, 16)
  expect stack.reserve(1, 1) == 0x100 and stack.reserve(8, 8) == 0x108
  expect stack.reserve(1, 1) is none
  stack.release_to(0x101)
  expect stack.reserve(4, 4) == 0x104
}
