// One variable, block or literal, and the rules on what a pointer may do with it.
import ./addresses { Address, first_address }
import ./calls { Calls }
import ./cell_store { CellStore }
import ./histories { Line, Touch }
import ./holds { Holds, Reach }
import ./pointers { ObjectId, ObjectSize, Pointer }

pub type Kind = block(number: Int) | local | global | literal

pub data Object {
  kind: Kind,
  site: Int,  // The declaration, `alloc` or `realloc` that made it, which has its name and type.
  address: Address,
  size: ObjectSize,
  cells: CellStore,  // These are dropped when the object ends.
  created: Line,
  ended: Line? = none,
  touches: List<Touch> = [],  // The most recent is last.

  // The calls that were under way when it was created and ended. They're only kept for a block.
  created_in: Calls = [],
  ended_in: Calls = [],
}

pub fn Object.is_unfreed(self) -> Bool { @kind is :block(_) and @ended is none }
pub fn Object.is_live_variable(self) -> Bool { @kind is :local | :global and @ended is none }

pub type Misuse =
  | null_pointer
  | no_origin
  | freed
  | out_of_scope
  | out_of_bounds
  | read_only
  | not_a_block
  | not_the_start

pub type Use = read | write | free
pub data BadUse { misuse: Misuse, use: Use, pointer: Pointer, size: Size }

pub fn origin_for(use: Use, pointer: Pointer, size: Size) -> ObjectId {
  misuse: Misuse = if 0 <= pointer.address < first_address { :null_pointer } else { :no_origin }
  pointer.origin else fail BadUse { misuse, use, pointer, size }
}

fn Object.misuse(self, use: Use, address: Int, size: Size, reach: Reach) -> Misuse? {
  if use is :free and @kind is not :block(_) { return :not_a_block }
  if @ended is not none {
    return if @kind is :block(_) { :freed } else { :out_of_scope }
  }

  if use is :free {
    return if address == @address { none } else { :not_the_start }
  }

  if address < @address or address > @address + @size - size { return :out_of_bounds }
  if reach is :only(start, end) and not start <= address - @address <= end - size {
    return :out_of_bounds
  }

  if use is :write and @kind is :literal { return :read_only }
  none
}

pub fn Object.check(self, use: Use, pointer: Pointer, size: Size, holds: Holds) {
  if @misuse(use, pointer.address, size, holds.reach(pointer.hold)) is some(misuse) {
    fail BadUse { misuse, use, pointer, size }
  }
}
