// Runs a program a second time, to see where the pointers to its lost blocks went. A program has no
// input, so it does just what it did before, and a run that loses nothing pays nothing for this.
part of machine

// Call this after a normal exit.
pub fn Machine.find_leaks(edit self, program: Program) -> Leaks {
  if @memory.unfreed().is_empty() { return Leaks {} }
  lost = leaks.lost_blocks(@memory, roots(@memory, @values))
  trail = if lost.is_empty() { Trail.new(Set()) } else { @retrace(program, Set.of(lost)) }
  leaks.explain(@memory, roots(@memory, @values), trail.last_drops)
}

// The machine starts again, so that the two runs don't need memory at once. It ends up as it was.
fn Machine.retrace(edit self, program: Program, take watched: Set<ObjectId>) -> Trail {
  var trail = Trail.new(watched)
  self = Machine.new(@capacity, @patience)
  ending = @run_watched(
    program,
    _ => {},
    (edit machine, instruction) => { machine.note_steps(program, instruction, edit trail) },
  )

  if ending is not none { panic("a program runs the same way each time") }
  trail
}

// Call this just before the instruction runs.
fn Machine.note_steps(edit self, program: Program, instruction: Instruction, edit trail: Trail) {
  span = instruction.span
  match instruction.op {
    :call(routine) => if not @starts_main(program.routines[routine]) { trail.enter_call(span.line) }
    :end_locals(first_slot) => @note_endings(@slot_zero + first_slot, span, edit trail)
    :leave => {
      @note_endings(@slot_zero, span, edit trail)
      if @calls.innermost() is some(call) { trail.leave_call(call.line) }
    }
    else => trail.take_step(@pointers_going(instruction.op), span, @calls)
  }
}

// Variables that end together go newest first, a step each.
fn Machine.note_endings(edit self, first: Int, span: Span, edit trail: Trail) {
  for local in reverse @locals[first..] { trail.take_step(@pointers_in(local.id), span, @calls) }
}

fn Machine.holder(self, id: ObjectId) -> Holder {
  object = @memory.object(id)
  Holder { kind: object.kind, site: object.site }
}

fn Machine.pointers_in(self, holder: ObjectId) -> List<Gone> {
  all_gone(origins_in(@memory.object(holder).cells), :holder_ended(@holder(holder)))
}

// The pointers that a valid instruction is about to use up, overwrite or free the holder of. It
// does no harm to count an operand that lives on in the result, since that has to go in a later
// step.
fn Machine.pointers_going(self, op: Op) -> List<Gone> {
  match (op, @values.last_items(op.operands_popped())) {
    (:initialize(offset, shape), [value, to]) => @storing(to, offset, shape.size(), value, shape)
    (:store(shape), [to, value]) => not_kept(to) + @storing(to, 0, shape.size(), value, shape)
    (:fill, [to, value, count]) if size_in(count) > 0 =>
      not_kept(to) + not_kept(count) + @storing(to, 0, size_in(count), value, :byte)
    (:copy_bytes, [to, from, count]) if size_in(count) > 0 => {
      written = origins_in(@cells_at(from, 0, size_in(count)))
      not_kept(to) + not_kept(from) + not_kept(count) + @overwriting(to, 0, size_in(count), written)
    }
    (:free, [:pointer(_, block, _)]) => @pointers_in(block)
    (_, operands) => operands.flat_map(operand => not_kept(operand))
  }
}

// A narrow shape keeps just the value's low bytes.
fn Machine.storing(
  self,
  to: Value,
  offset: Int,
  size: Int,
  value: Value,
  shape: Shape,
) -> List<Gone> {
  written = origins_in(value.encode(shape))
  all_gone(without(value.origins(), written), :not_kept) + @overwriting(to, offset, size, written)
}

// A pointer hasn't gone if what's written has the same origin. And a block's pointer to itself
// never kept it reachable.
fn Machine.overwriting(self, to: Value, offset: Int, size: Int, written: [ObjectId]) -> List<Gone> {
  :pointer(_, holder, _) = to else panic("a valid write has an origin")
  replaced = origins_in(@cells_at(to, offset, size)).filter(origin => origin != holder)
  all_gone(without(replaced, written), :overwritten(@holder(holder)))
}

fn Machine.cells_at(self, pointer: Value, offset: Int, size: Int) -> [Cell] {
  :pointer(address, origin, _) = pointer else panic("a valid use has an origin")
  object = @memory.object(origin)
  object.cells[address + offset - object.address..][..size]
}

fn size_in(count: Value) -> Int {
  count.known() catch _ { panic("a valid size is initialized") }
}

fn not_kept(value: Value) -> List<Gone> { all_gone(value.origins(), :not_kept) }

fn all_gone(origins: [ObjectId], cause: Cause) -> List<Gone> {
  origins.map(origin => Gone { origin, cause })
}

fn without(origins: [ObjectId], kept: [ObjectId]) -> List<ObjectId> {
  if origins.is_empty() { return [] }
  staying = Set.of(kept)
  origins.filter(origin => not staying.has(origin))
}
