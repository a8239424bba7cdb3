// The terms that the machine's claims use. None of this runs.
part of machine

spec fn is_variable(memory: Memory, local: Local) -> Bool {
  memory.objects.get(local.id) is some(object)
    and object.kind is :local
    and object.ended is none
    and object.address == local.address
}

// Whether the variables from `first` on have ended at this line, and no other object has changed.
spec fn ends_variables(before: Machine, after: Machine, first: Int, line: Line) -> Bool {
  after.locals.size == min(before.locals.size, first)
    and (every at, local in before.locals {
      if at < first {
        after.locals.get(at) == local
      } else {
        ends_at(before.memory, after.memory, local.id, line, [])
      }
    })
    and every id: ObjectId {
      identical(after.memory.objects.get(id), before.memory.objects.get(id))
        or any at in 0..before.locals.size { at >= first and before.locals[at].id == id }
    }
}

// Whether each object that has been created or has ended in between names this line for that.
spec fn begins_and_ends_at(before: Memory, after: Memory, line: Line) -> Bool {
  every id, later in after.objects {
    match before.objects.get(id) {
      some(earlier) => later.ended == earlier.ended or later.ended == line
      none => later.created == line and later.ended is none
    }
  }
}

// Whether this object has just been made, with that many bytes and none of them initialized.
spec fn is_new(before: Memory, after: Memory, id: ObjectId, size: Int) -> Bool {
  not before.objects.has(id)
    and after.objects.get(id) is some(object)
    and object.size == size
    and object.cells.list().size == size
    and every cell in object.cells.list() { cell is :blank(..) }
}

// Whether no object has been created, ended or forgotten in between.
spec fn has_same_lives(before: Memory, after: Memory) -> Bool {
  every id: ObjectId {
    match (before.objects.get(id), after.objects.get(id)) {
      (some(earlier), some(later)) => later.kind == earlier.kind and later.ended == earlier.ended
      (none, none) => true
      else => false
    }
  }
}

// The pointer that an instruction is given to write through.
spec fn target_of(op: Op, operands: [Value]) -> Value? {
  match op {
    :initialize(..) if operands is [.., to] => to
    :store(_) if operands is [.., to, _] => to
    :copy_bytes | :fill if operands is [.., to, _, _] => to
    else => none
  }
}

spec fn written_by(op: Op, operands: [Value]) -> ObjectId? {
  origin_of(try target_of(op, operands))
}

// Whether each byte of the pointer's own object is as it was, unless the pointer may reach it.
spec fn keeps_unreached(before: Memory, after: Memory, pointer: Value?) -> Bool {
  some(:pointer(_, id, hold)) = pointer else return true
  earlier = before.objects.get(id) else return true
  after.objects.get(id) is some(later) and every at, cell in earlier.cells.list() {
    includes(reach_of(before.holds, hold), at, 1) or later.cells.list().get(at) == cell
  }
}

// Whether every object that's still alive has the bytes that it had, apart from `written`.
spec fn keeps_bytes(before: Memory, after: Memory, written: ObjectId?) -> Bool {
  every id, later in after.objects {
    if written != id and later.ended is none and before.objects.get(id) is some(earlier) {
      later.cells.list() == earlier.cells.list()
    }
  }
}

// Whether a later report could have to draw this object.
spec fn is_needed(machine: Machine, id: ObjectId) -> Bool {
  is_live(machine.memory, id)
    or machine.values.any(value => value.mentions(id))
    or any _, holder in machine.memory.objects {
      holder.ended is none and holder.cells.list().any(cell => cell.mentioned_object() == id)
    }
}

spec fn keeps_needed(before: Machine, after: Machine) -> Bool {
  every id, _ in before.memory.objects {
    if is_needed(before, id) { after.memory.objects.has(id) }
  }
}

// The pointer that a value is, if it has an origin.
spec fn pointer_of(value: Value) -> Pointer? {
  if value is :pointer(address, origin, hold) { Pointer { address, origin, hold } } else { none }
}

// Whether `made` is the same pointer, but held to the field that's at its address. A value with no
// origin reaches nothing anyway, and stays as it is.
spec fn adds_hold(
  before: Memory,
  after: Memory,
  given: Value,
  made: Value,
  field: ArrayField,
) -> Bool {
  pointer = pointer_of(given) else return made == given
  made is :pointer(address, origin, hold)
    and address == pointer.address
    and origin == pointer.origin
    and narrows(before, after, pointer, hold, field.size)
}

// The byte of the pointer's own object that's this far past its address.
spec fn cell_in(memory: Memory, pointer: Pointer, at: Int) -> Cell? {
  object = try memory.objects.get(try pointer.origin)
  object.cells.list().get(pointer.address - object.address + at)
}

// Whether the pointer's own object has the value's bytes at that address.
spec fn is_at(memory: Memory, pointer: Pointer, value: Value, shape: Shape) -> Bool {
  every at in 0..shape.size() {
    cell_in(memory, pointer, at) is some(cell) and are_alike(cell_at(value, at), cell, memory.holds)
  }
}

spec fn has_same_blocks(before: Memory, after: Memory) -> Bool {
  every id: ObjectId { is_unfreed(before, id) == is_unfreed(after, id) }
}

// Only a true null is let off. A pointer with an origin frees its own block, or stops the run.
spec fn frees(before: Machine, after: Machine, succeeded: Bool, line: Line) -> Bool {
  given = before.values.last() else return true
  if given is :pointer(address, id, _) {
    succeeded == (is_unfreed(before.memory, id) and before.memory.objects[id].address == address)
      and if succeeded {
        ends_at(before.memory, after.memory, id, line, after.memory.objects[id].ended_in)
          and shows(after.memory.objects[id].ended_in, before.calls)
      }
  } else {
    succeeded == (not given.has_blank() and every at in 0..8 { cell_at(given, at)?.byte() == 0 })
      and identical(after.memory, before.memory)
  }
}

// Whether the latest value points to the start of a block of this size, which has just been made.
spec fn gives_block(before: Machine, after: Machine, size: Int) -> Bool {
  after.values.last() is some(:pointer(address, id, none))
    and not before.memory.objects.has(id)
    and is_unfreed(after.memory, id)
    and after.memory.objects[id].address == address
    and after.memory.objects[id].size == size
    and shows(after.memory.objects[id].created_in, before.calls)
}

// What a `realloc` that succeeds has done with its pointer, which has to be one that `free` takes.
spec fn reallocates(before: Machine, after: Machine, line: Line) -> Bool {
  [.., given, _] = before.values else return false
  some(:pointer(_, made, _)) = after.values.last() else return false
  if given is :pointer(address, block, _) {
    is_unfreed(before.memory, block)
      and before.memory.objects[block].address == address
      and after.memory.objects.get(block) is some(freed)
      and freed.ended == line
      and shows(freed.ended_in, before.calls)
      and moves_bytes(before.memory, after.memory, block, made, line)
  } else {
    (every at in 0..8 { cell_at(given, at)?.byte() == 0 })
      and after.memory.objects.get(made) is some(object)
      and is_new(before.memory, after.memory, made, object.size)
      and object.touches.is_empty()
  }
}

// Whether no object has been created or changed in between, though some may have been forgotten.
spec fn changes_no_object(before: Memory, after: Memory) -> Bool {
  every id, object in after.objects { identical(before.objects.get(id), object) }
}

// Whether the unfreed blocks are the same, but for one that the instruction is given to free, and
// one that it returns.
spec fn accounts_for_blocks(before: Machine, after: Machine, op: Op) -> Bool {
  every id: ObjectId {
    match (is_unfreed(before.memory, id), is_unfreed(after.memory, id)) {
      (false, true) => op is :allocate(_) | :reallocate(_)
        and after.values.last() is some(made)
        and origin_of(made) == id
      (true, false) => freed_by(op, before.values) == id
      else => true
    }
  }
}

spec fn freed_by(op: Op, operands: [Value]) -> ObjectId? {
  match op {
    :free if operands is [.., given] => origin_of(given)
    :reallocate(_) if operands is [.., given, _] => origin_of(given)
    else => none
  }
}

// What a `memcopy` does, if its size isn't 0.
spec fn copies(before: Machine, after: Machine, succeeded: Bool, line: Line) -> Bool {
  if before.values is [.., target, source, :number(count)] and count != 0 {
    if count > 0
        and pointer_of(source) is some(copied)
        and may_reach(before.memory, copied, count)
        and pointer_of(target) is some(written)
        and may_write(before.memory, written, count) {
      succeeded
        and (every at in 0..count {
          cell_in(after.memory, written, at) == cell_in(before.memory, copied, at)
        })
        and last_touched_at(after.memory, copied, line)
        and last_touched_at(after.memory, written, line)
    } else {
      not succeeded
    }
  }
}

// What a `memfill` does, if its size isn't 0.
spec fn fills(before: Machine, after: Machine, succeeded: Bool, line: Line) -> Bool {
  if before.values is [.., target, byte, :number(count)] and count != 0 {
    if count > 0 and pointer_of(target) is some(start) and may_write(before.memory, start, count) {
      succeeded
        and (every at in 0..count { cell_in(after.memory, start, at) == cell_at(byte, 0) })
        and last_touched_at(after.memory, start, line)
    } else {
      not succeeded
    }
  }
}

spec fn is_reachable(machine: Machine, block: ObjectId) -> Bool {
  any root: ObjectId {
    is_root(machine.memory, machine.values, root) and leads_to(machine.memory, root, block)
  }
}

// Whether these are unfreed blocks, and no byte of a pointer to one is anywhere but in another.
spec fn is_cut_off(machine: Machine, lost: Set<ObjectId>) -> Bool {
  every id in lost {
    is_unfreed(machine.memory, id)
      and (every value in machine.values { not value.carries_origin(id) })
      and (every value in machine.statics { not value.carries_origin(id) })
      and every holder, object in machine.memory.objects {
        lost.has(holder) or object.ended is not none or not carries_origin(object.cells.list(), id)
      }
  }
}

spec fn leaves_alone(before: Memory, after: Memory, lost: Set<ObjectId>) -> Bool {
  every id in lost { identical(after.objects.get(id), before.objects.get(id)) }
}

// Whether blocks that were cut off still are, with the same bytes and the same histories.
spec fn keeps_lost(before: Machine, after: Machine) -> Bool {
  every lost: Set<ObjectId> {
    if is_cut_off(before, lost) {
      is_cut_off(after, lost) and leaves_alone(before.memory, after.memory, lost)
    }
  }
}
