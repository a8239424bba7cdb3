// Runs a program a second time, to see where the pointers to its lost blocks went. A program has no
// input, so it does just what it did before, and a run that loses nothing pays nothing for this.
part of machine

// Call this after a normal exit.
pub fn Machine.find_leaks(edit self, program: Program) -> Leaks {
  claim leaks.lists_each_once(@memory, result.listed)
  claim every leak in result.listed {
    (leak.fate is :reachable(_)) == is_reachable(self, leak.block)
  }

  if @memory.unfreed().is_empty() { return Leaks {} }
  lost = leaks.lost_blocks(@memory, roots(@memory, @values))
  trail = if lost.is_empty() { Trail.new(Set()) } else { @retrace(program, Set.of(lost)) }
  leaks.explain(@memory, roots(@memory, @values), trail.last_drops)
}

// The machine starts again, so that the two runs don't need memory at once. It ends up as it was.
fn Machine.retrace(edit self, program: Program, take watched: Set<ObjectId>) -> Trail {
  var trail = Trail.new(watched)
  self = Machine.new(@capacity, @patience)
  ending = @run_watched(
    program,
    _ => {},
    (machine, instruction) => machine.note_steps(program, instruction, edit trail),
  )

  if ending is not none { panic("a program runs the same way each time") }
  trail
}

// Call this just before the instruction runs.
fn Machine.note_steps(self, program: Program, instruction: Instruction, edit trail: Trail) {
  span = instruction.span
  match instruction.op {
    :call(routine) => if not @starts_main(program.routines[routine]) { trail.enter_call(span.line) }
    :end_locals(first_slot) => @note_endings(@slot_zero + first_slot, span, edit trail)
    :leave => {
      @note_endings(@slot_zero, span, edit trail)
      if @calls.innermost() is some(call) { trail.leave_call(call.line) }
    }
    else => {
      @note_pointers_going(program, instruction.op, edit trail)
      trail.take_step(span, @calls)
    }
  }
}

// Variables that end together go newest first, a step each.
fn Machine.note_endings(self, first: Int, span: Span, edit trail: Trail) {
  for local in reverse @locals[first..] {
    @note_ending(local.id, 0, edit trail)
    trail.take_step(span, @calls)
  }
}

// The first `kept` bytes live on in another block, so their pointers haven't gone.
fn Machine.note_ending(self, id: ObjectId, kept: Int, edit trail: Trail) {
  object = @memory.object(id)
  trail.note_all(
    object.cells.carried_origins(min(kept, object.size), object.size),
    :holder_ended(Holder { kind: object.kind, site: object.site }),
  )
}

// Notes the pointers that a valid instruction is about to use up, overwrite or free the holder of.
// It does no harm to count one that lives on in the result, since what it points to can only be
// lost in a later step.
fn Machine.note_pointers_going(self, program: Program, op: Op, edit trail: Trail) {
  operands = @values.last_items(op.operands_popped())
  match op {
    :initialize(offset, shape) if operands is [value, to] =>
      @note_store(to, offset, shape.size(), value, shape, edit trail)
    :store(shape) if operands is [to, value] =>
      @note_store(to, 0, shape.size(), value, shape, edit trail)
    :fill if operands is [to, value, count] and size_in(count) > 0 => {
      @note_store(to, 0, size_in(count), value, :byte, edit trail)
      trail.note_unkept(count)
    }
    else => {
      if op is :copy_bytes and operands is [to, from, count] and size_in(count) > 0 {
        @note_overwritten(to, 0, size_in(count), edit trail)
        trail.spare(@carried_origins_at(from, 0, size_in(count)) + to.carried_origins())
      }

      if op is :free and operands is [:pointer(_, block, _)] { @note_ending(block, 0, edit trail) }
      if op is :reallocate(site) and operands is [:pointer(_, block, _), count] {
        @note_ending(block, size_in(count) * program.sites[site].size, edit trail)
      }

      for operand in operands { trail.note_unkept(operand) }
    }
  }
}

// A pointer hasn't gone if what's written has the same origin, but a narrow shape writes just the
// value's low bytes. And a block's pointer to itself never kept it reachable.
fn Machine.note_store(
  self,
  to: Value,
  offset: Int,
  size: Int,
  value: Value,
  shape: Shape,
  edit trail: Trail,
) {
  @note_overwritten(to, offset, size, edit trail)
  trail.note_unkept(value)
  if not trail.going.is_empty() {
    trail.spare(carried_origins(value.encode(shape)) + to.carried_origins())
  }

  trail.note_unkept(to)
}

fn Machine.note_overwritten(self, to: Value, offset: Int, size: Int, edit trail: Trail) {
  :pointer(_, origin, _) = to else panic("a valid write has an origin")
  object = @memory.object(origin)
  trail.note_all(
    @carried_origins_at(to, offset, size),
    :overwritten(Holder { kind: object.kind, site: object.site }),
  )
}

fn Machine.carried_origins_at(self, pointer: Value, offset: Int, size: Int) -> List<ObjectId> {
  :pointer(address, origin, _) = pointer else panic("a valid use has an origin")
  object = @memory.object(origin)
  start = address + offset - object.address
  object.cells.carried_origins(start, start + size)
}

fn size_in(count: Value) -> Int {
  count.known() catch _ { panic("a valid size is initialized") }
}
