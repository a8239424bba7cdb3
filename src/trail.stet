// Remembers, for some chosen blocks, the latest step in which a pointer to each one went.
import ./calls { CallStack, Calls }
import ./memory { Kind, Line, ObjectId }
import ./source { Span }

// Enough to name the variable or block that a pointer was in, even once memory has forgotten it.
pub data Holder { kind: Kind, site: Int }

// How a pointer went.
pub type Cause = overwritten(Holder) | holder_ended(Holder) | not_kept

pub data Gone { origin: ObjectId, cause: Cause }

// Later steps have higher numbers. `call_lines` has the line of each call under way, in rising
// order and without repeats.
pub data Step { number: Int, span: Span, calls: Calls, call_lines: List<Line> }

pub data Drop { step: Frozen<Step>, cause: Cause }

pub type Trail {
  pub readonly watched: Set<ObjectId>,
  pub readonly last_drops: Map<ObjectId, Drop> = Map(),
  pub readonly steps_taken: Int = 0,
  calls_by_line: Map<Line, Int> = Map(),  // How many are under way.
}

pub fn Trail.new(take watched: Set<ObjectId>) -> Trail { Trail { watched } }

pub fn Trail.enter_call(edit self, line: Line) { @calls_by_line.increment(line) }

pub fn Trail.leave_call(edit self, line: Line) {
  @calls_by_line[line] -= 1
  if @calls_by_line[line] == 0 { @calls_by_line.swap_remove(line) }
}

// If several pointers to one block go, the last one's cause is kept.
pub fn Trail.take_step(edit self, going: [Gone], span: Span, stack: CallStack) {
  @steps_taken += 1
  if not going.any(gone => @watched.has(gone.origin)) { return }

  call_lines = @calls_by_line.keys().sorted()
  step = Frozen.of(Step { number: @steps_taken, span, calls: stack.now(), call_lines })
  for gone in going {
    if @watched.has(gone.origin) { @last_drops[gone.origin] = Drop { step, cause: gone.cause } }
  }
}
