// Runs a program a second time, to see where the pointers to its lost blocks went. A program has no
// input, so it does just what it did before, and a run that loses nothing pays nothing for this.
part of machine

// Call this after a normal exit.
pub fn Machine.find_leaks(edit self, program: Program) -> Leaks {
  claim leaks.lists_each_once(@memory, result.listed)
  claim every leak in result.listed {
    (leak.fate is :reachable(_)) == is_reachable(self, leak.block)
  }

  if @memory.unfreed().is_empty() { return Leaks {} }
  lost = leaks.lost_blocks(@memory, roots(@memory, @values))
  trail = if lost.is_empty() { Trail.new(Set()) } else { @retrace(program, Set.of(lost)) }
  leaks.explain(@memory, roots(@memory, @values), trail.last_drops)
}

// The machine starts again, so that the two runs don't need memory at once. It ends up as it was.
fn Machine.retrace(edit self, program: Program, take watched: Set<ObjectId>) -> Trail {
  var trail = Trail.new(watched)
  self = Machine.new(@capacity, @patience)
  ending = @run_watched(
    program,
    _ => {},
    (machine, instruction) => machine.note_steps(program, instruction, edit trail),
  )

  if ending is not none { panic("a program runs the same way each time") }
  trail
}

// Call this just before the instruction runs.
fn Machine.note_steps(self, program: Program, instruction: Instruction, edit trail: Trail) {
  span = instruction.span
  match instruction.op {
    :call(routine) => if not @starts_main(program.routines[routine]) { trail.enter_call(span.line) }
    :end_locals(first_slot) => @note_endings(@slot_zero + first_slot, span, edit trail)
    :leave => {
      @note_endings(@slot_zero, span, edit trail)
      if @calls.innermost() is some(call) { trail.leave_call(call.line) }
    }
    else => {
      @note_pointers_going(program, instruction.op, edit trail)
      trail.take_step(span, @calls)
    }
  }
}

// Variables that end together go newest first, a step each.
fn Machine.note_endings(self, first: Int, span: Span, edit trail: Trail) {
  for local in reverse @locals[first..] {
    @note_ending(local.id, edit trail)
    trail.take_step(span, @calls)
  }
}

// Notes the pointers that a valid instruction is about to use up, overwrite or free the holder of.
// The order decides what a leak report says, since a block's first note gives its cause, and
// `spare` takes back only the notes before it. So each case goes in this order:
// 1. Note the pointers that leave memory, and then any value that's being stored.
// 2. Spare the blocks that a write doesn't cut off.
// 3. Note the other operands, which are used up whatever is written. It does no harm to count one
//    that lives on in the result, since what it points to can only be lost in a later step.
fn Machine.note_pointers_going(self, program: Program, op: Op, edit trail: Trail) {
  operands = @values.last_items(op.operands_popped())
  match op {
    :initialize(offset, shape) if operands is [value, to] => {
      @note_store(@region_at(to, shape.size(), offset: offset), value, shape, edit trail)
      trail.note_unkept(to)
    }
    :store(shape) if operands is [to, value] => {
      @note_store(@region_at(to, shape.size()), value, shape, edit trail)
      trail.note_unkept(to)
    }
    :fill if operands is [to, value, count] and size_in(count) > 0 => {
      @note_store(@region_at(to, size_in(count)), value, :byte, edit trail)
      trail.note_unkept(to)
      trail.note_unkept(count)
    }
    :copy_bytes if operands is [to, from, count] and size_in(count) > 0 => {
      @note_copy(@region_at(to, size_in(count)), @region_at(from, size_in(count)), edit trail)
      trail.note_all_unkept(operands)
    }
    :free if operands is [:pointer(_, block, _)] => {
      @note_ending(block, edit trail)
      trail.note_all_unkept(operands)
    }
    :reallocate(site) if operands is [:pointer(_, block, _), count] => {
      @note_ending(block, edit trail, bytes_kept: size_in(count) * program.sites[site].size)
      trail.note_all_unkept(operands)
    }
    else => trail.note_all_unkept(operands)
  }
}

// A narrow shape writes just the value's low bytes, so it may not keep all that the value carries.
fn Machine.note_store(self, target: Region, value: Value, shape: Shape, edit trail: Trail) {
  @note_overwritten(target, edit trail)
  trail.note_unkept(value)
  if trail.going.is_empty() { return }  // Most stores have nothing to spare, so this saves time.
  trail.spare(target.object, written: carried_origins(value.encode(shape)))
}

fn Machine.note_copy(self, target: Region, source: Region, edit trail: Trail) {
  @note_overwritten(target, edit trail)
  copied = @memory.object(source.object).cells.carried_origins(source.start, source.end())
  trail.spare(target.object, written: copied)
}

fn Machine.note_overwritten(self, target: Region, edit trail: Trail) {
  object = @memory.object(target.object)
  trail.note_all(
    object.cells.carried_origins(target.start, target.end()),
    :overwritten(Holder { kind: object.kind, site: object.site }),
  )
}

// The bytes that a `realloc` keeps live on in another block, so their pointers haven't gone.
fn Machine.note_ending(self, id: ObjectId, edit trail: Trail, bytes_kept: Int = 0) {
  object = @memory.object(id)
  trail.note_all(
    object.cells.carried_origins(min(bytes_kept, object.size), object.size),
    :holder_ended(Holder { kind: object.kind, site: object.site }),
  )
}

fn Machine.region_at(self, pointer: Value, size: Int, offset: Int = 0) -> Region {
  :pointer(address, origin, _) = pointer else panic("a valid use has an origin")
  Region { object: origin, start: address + offset - @memory.object(origin).address, size }
}

fn size_in(count: Value) -> Int {
  count.known() catch _ { panic("a valid size is initialized") }
}
