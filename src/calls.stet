// The calls that are under way, and the short form of them that a report shows.

// A function that hasn't returned, and the line that called it.
pub data Call { routine: Int, line: Int }

// One call that was made several times over, each inside the last, and all inside `depth` others.
pub data Repeat { call: Call, depth: Int, times: Int }

pub fn Repeat.end(self) -> Int { @depth + @times }

// The calls that were under way at some time, outermost first. Some after the first repeat may be
// left out, so this is small however deep the calls went.
pub type Calls = List<Repeat>

const max_repeats_shown = 10

// Whether these say that the call was under way, inside that many others.
pub spec fn names(repeats: [Repeat], depth: Int, call: Call) -> Bool {
  repeats.any(each => each.call == call and each.depth <= depth < each.depth + each.times)
}

pub spec fn depth_of(repeats: [Repeat]) -> Int {
  if repeats.last() is some(last) { last.depth + last.times } else { 0 }
}

// Whether `shown` names only calls that are under way, from the outermost to the innermost.
pub spec fn shows(shown: [Repeat], stack: CallStack) -> Bool {
  shown.first() == stack.repeats.first()
    and shown.last() == stack.repeats.last()
    and every repeat in shown { stack.repeats.has(repeat) }
}

pub spec fn adds_call(before: CallStack, after: CallStack, added: Call) -> Bool {
  depth_of(after.repeats) == depth_of(before.repeats) + 1 and every depth: Int, call: Call {
    names(after.repeats, depth, call)
      == if depth == depth_of(before.repeats) {
        call == added
      } else {
        names(before.repeats, depth, call)
      }
  }
}

pub spec fn drops_innermost(before: CallStack, after: CallStack) -> Bool {
  depth_of(after.repeats) == max(depth_of(before.repeats) - 1, 0) and every depth: Int, call: Call {
    names(after.repeats, depth, call)
      == (names(before.repeats, depth, call) and depth < depth_of(after.repeats))
  }
}

pub type CallStack { repeats: List<Repeat> = [] }
  claim every at, repeat in @repeats {
    repeat.times > 0 and repeat.depth >= 0 and repeat.depth == depth_of(@repeats[..at])
  }

  claim every inner in 0..@repeats.size {
    every outer in 0..inner {
      @repeats[outer].depth + @repeats[outer].times <= @repeats[inner].depth
    }
  }

pub fn CallStack.new() -> CallStack { CallStack {} }

pub fn CallStack.innermost(self) -> Call? { @repeats.last()?.call }

pub fn CallStack.enter(edit self, call: Call) {
  claim adds_call(old self, self, call)

  if @innermost() == call {
    @repeats[@repeats.size - 1].times += 1
  } else {
    @repeats.push(Repeat { call, depth: @repeats.last()?.end() else 0, times: 1 })
  }
}

// This does nothing at the end of `main`, which no line called.
pub fn CallStack.leave(edit self) {
  claim drops_innermost(old self, self)

  last = @repeats.pop() else return
  if last.times > 1 { @repeats.push(Repeat { ..last, times: last.times - 1 }) }
}

pub fn CallStack.now(self) -> Calls {
  claim shows(result, self)

  var shown = copy @repeats.last_items(max_repeats_shown)
  if shown.size < @repeats.size { shown[0] = @repeats[0] }
  shown
}
