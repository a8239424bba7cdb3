// The terms that the claims about memory use. None of this runs.
part of memory

// Ids are given out in rising order. Each is above the last, so none is repeated.
spec fn are_oldest_first(ids: [ObjectId]) -> Bool {
  every later in 0..ids.size {
    every earlier in 0..later { Int(ids[earlier]) < Int(ids[later]) }
  }
}

spec fn has_ended(object: Object) -> Bool { object.ended is not none }

// Whether `later` is the same object, and its history still names every line that it did. One that
// has ended doesn't change at all.
spec fn continues(earlier: Object, later: Object) -> Bool {
  if has_ended(earlier) { return later == earlier }
  later == Object {
    ..earlier,
    cells: later.cells,
    ended: later.ended,
    ended_in: later.ended_in,
    touches: later.touches,
  } and every touch in earlier.touches { later.touches.any(each => each.line == touch.line) }
}

pub spec fn is_live(memory: Memory, id: ObjectId) -> Bool {
  memory.objects.get(id) is some(object) and object.ended is none
}

pub spec fn is_unfreed(memory: Memory, id: ObjectId) -> Bool {
  is_live(memory, id) and memory.objects[id].kind is :block(_)
}

// Whether all of these bytes are inside the pointer's own object and its hold, and that object is
// still alive.
pub spec fn may_reach(memory: Memory, pointer: Pointer, size: Int) -> Bool {
  pointer.origin is some(id)
    and memory.objects.get(id) is some(object)
    and object.ended is none
    and object.address <= pointer.address
    and pointer.address + size <= object.address + object.size
    and includes(reach_of(memory.holds, pointer.hold), pointer.address - object.address, size)
}

pub spec fn may_write(memory: Memory, pointer: Pointer, size: Int) -> Bool {
  may_reach(memory, pointer, size)
    and pointer.origin is some(id)
    and memory.objects[id].kind != :literal
}

// Whether with this hold, wherever the pointer goes, it reaches just the bytes that it could before
// and that are among the `field_size` at its present address.
pub spec fn narrows(
  before: Memory,
  after: Memory,
  pointer: Pointer,
  hold: HoldId?,
  field_size: Int,
) -> Bool {
  every used: Pointer, size: Size {
    if used.origin == pointer.origin and used.hold == hold and size > 0 {
      may_reach(after, used, size)
        == (may_reach(before, Pointer { ..used, hold: pointer.hold }, size)
          and pointer.address <= used.address
          and used.address + size <= pointer.address + field_size)
    }
  }
}

// Whether the pointer's own object has exactly these cells at its address.
pub spec fn has_cells(memory: Memory, pointer: Pointer, cells: [Cell]) -> Bool {
  pointer.origin is some(id)
    and memory.objects.get(id) is some(object)
    and object.cells.list()
        .slice(pointer.address - object.address, pointer.address - object.address + cells.size)
      == cells
}

// Whether every object but the pointer's own is just as it was.
pub spec fn others_are_untouched(before: Memory, after: Memory, pointer: Pointer) -> Bool {
  every id: ObjectId {
    pointer.origin == id or identical(after.objects.get(id), before.objects.get(id))
  }
}

// Whether the pointer's own object has the same bytes as before, apart from these.
pub spec fn rest_is_unchanged(before: Memory, after: Memory, pointer: Pointer, size: Int) -> Bool {
  pointer.origin is some(id)
    and before.objects.get(id) is some(earlier)
    and after.objects.get(id) is some(later)
    and later.ended == earlier.ended
    and later.cells.list().size == earlier.cells.list().size
    and every at, cell in earlier.cells.list() {
      pointer.address <= earlier.address + at < pointer.address + size
        or later.cells.list()[at] == cell
    }
}

// Whether the object has ended at this line, with all else that's known about it but its bytes.
pub spec fn ends_at(
  before: Memory,
  after: Memory,
  id: ObjectId,
  line: Line,
  ended_in: Calls,
) -> Bool {
  before.objects.get(id) is some(earlier)
    and after.objects.get(id)
      == Object { ..earlier, cells: CellStore.empty(), ended: line, ended_in }
}

// Whether the latest entry in the history of the pointer's own object has this line.
pub spec fn last_touched_at(memory: Memory, pointer: Pointer, line: Line) -> Bool {
  pointer.origin is some(id)
    and memory.objects.get(id) is some(object)
    and object.touches.last() is some(touch)
    and touch.line == line
}

// Whether the history of the pointer's own object has gained just this use of these bytes.
spec fn records(
  before: Memory,
  after: Memory,
  pointer: Pointer,
  size: Int,
  line: Line,
  action: Action,
) -> Bool {
  id = pointer.origin else return false
  earlier = before.objects.get(id) else return false
  later = after.objects.get(id) else return false
  start = pointer.address - earlier.address
  adds_use(earlier.touches, later.touches, line, action, start, start + size)
}

spec fn action_of_writing(cells: [Cell]) -> Action {
  if every cell in cells { cell is :plain(_) | :piece(..) } { :wrote } else { :wrote_blank }
}

// Whether `made` begins with as many of the block's bytes as fit, and the rest are uninitialized.
// The block's history has gained a read of those, if there are any, and that of `made` is a write.
pub spec fn moves_bytes(
  before: Memory,
  after: Memory,
  block: ObjectId,
  made: ObjectId,
  line: Line,
) -> Bool {
  source = before.objects.get(block) else return false
  freed = after.objects.get(block) else return false
  target = after.objects.get(made) else return false
  kept = min(source.size, target.size)
  cells = source.cells.list().slice(0, kept) else return false
  target.cells.list().size == target.size
    and target.cells.list()[..kept] == cells
    and (every at in kept..target.size { target.cells.list()[at] is :blank(..) })
    and if kept == 0 {
      freed.touches == source.touches and target.touches.is_empty()
    } else {
      adds_use(source.touches, freed.touches, line, :read, 0, kept)
        and adds_use([], target.touches, line, action_of_writing(cells), 0, kept)
    }
}
