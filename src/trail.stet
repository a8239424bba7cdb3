// Remembers, for some chosen blocks, the latest step in which a pointer to each one went.
import ./calls { CallStack, Calls }
import ./cells { carried_origins }
import ./histories { Line }
import ./objects { Kind }
import ./pointers { ObjectId }
import ./source { Span }
import ./values { Value }

// Enough to name the variable or block that a pointer was in, even once memory has forgotten it.
pub data Holder { kind: Kind, site: Int }

// How a pointer went.
pub type Cause = overwritten(Holder) | holder_ended(Holder) | not_kept

// `lines` has the line of each call under way, shown or not, in rising order and without repeats.
pub data Callers { shown: Calls, lines: List<Line> }

// Later steps have higher numbers.
pub data Step { number: Int, span: Span, callers: Frozen<Callers> }

pub data Drop { step: Step, cause: Cause }

pub data Going { block: ObjectId, cause: Cause }

pub type Trail {
  pub readonly watched: Set<ObjectId>,
  pub readonly last_drops: Map<ObjectId, Drop> = Map(),
  pub readonly steps_taken: Int = 0,
  pub readonly going: List<Going> = [],   // The pointers that go in the next step.
  calls_by_line: Map<Line, Int> = Map(),  // How many are under way.
  callers: Frozen<Callers>? = none,       // Steps share this until the next call or return.
}

pub fn Trail.new(take watched: Set<ObjectId>) -> Trail { Trail { watched } }

pub fn Trail.enter_call(edit self, line: Line) {
  @callers = none
  @calls_by_line.increment(line)
}

pub fn Trail.leave_call(edit self, line: Line) {
  @callers = none
  @calls_by_line[line] -= 1
  if @calls_by_line[line] == 0 { @calls_by_line.swap_remove(line) }
}

fn Trail.note(edit self, block: ObjectId, cause: Cause) {
  if @watched.has(block) { @going.push(Going { block, cause }) }
}

pub fn Trail.note_all(edit self, blocks: [ObjectId], cause: Cause) {
  for block in blocks { @note(block, cause) }
}

// This notes the value's `carried_origins` without making that list. It runs for nearly every
// operand, and a list for each pointer would add up to 5% to a run that loses a block.
pub fn Trail.note_unkept(edit self, value: Value) {
  match value {
    :number(_) => {}
    :pointer(_, origin, _) => @note(origin, :not_kept)
    :mixed(cells, _) => @note_all(carried_origins(cells), :not_kept)
  }
}

pub fn Trail.note_all_unkept(edit self, operands: [Value]) {
  for operand in operands { @note_unkept(operand) }
}

// Takes back this step's notes so far on the blocks that a write doesn't cut off. A pointer hasn't
// gone if the written bytes carry its origin, and the target's pointer to itself never kept it
// reachable.
pub fn Trail.spare(edit self, target: ObjectId, written: [ObjectId]) {
  kept = Set.of(written)
  @going.retain(each => each.block != target and not kept.has(each.block))
}

// If several pointers to one block go, the cause is that of the first to be noted.
pub fn Trail.take_step(edit self, span: Span, stack: CallStack) {
  if @going.is_empty() { return }
  callers = (copy @callers)
    else Frozen.of(Callers { shown: stack.now(), lines: @calls_by_line.keys().sorted() })
  @callers = callers
  @steps_taken += 1
  step = Step { number: @steps_taken, span, callers }
  for each in reverse @going { @last_drops[each.block] = Drop { step, cause: each.cause } }
  @going.clear()
}
