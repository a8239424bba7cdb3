// The calls that are under way, and the short form of them that a report shows.

// A function that hasn't returned, and the line that called it.
pub data Call { routine: Int, line: Int }

// One call that was made several times over, each inside the last, and all inside `depth` others.
pub data Repeat { call: Call, depth: Int, times: Int }

pub fn Repeat.end(self) -> Int { @depth + @times }

// The calls that were under way at some time, outermost first. Some after the first repeat may be
// left out, so this is small however deep the calls went.
pub type Calls = List<Repeat>

const max_repeats_shown = 10

pub type CallStack { repeats: List<Repeat> = [] }

pub fn CallStack.new() -> CallStack { CallStack {} }

pub fn CallStack.innermost(self) -> Call? { @repeats.last()?.call }

pub fn CallStack.enter(edit self, call: Call) {
  if @innermost() == call {
    @repeats[@repeats.size - 1].times += 1
  } else {
    @repeats.push(Repeat { call, depth: @repeats.last()?.end() else 0, times: 1 })
  }
}

// This does nothing at the end of `main`, which no line called.
pub fn CallStack.leave(edit self) {
  last = @repeats.pop() else return
  if last.times > 1 { @repeats.push(Repeat { ..last, times: last.times - 1 }) }
}

pub fn CallStack.now(self) -> Calls {
  var shown = copy @repeats.last_items(max_repeats_shown)
  if shown.size < @repeats.size { shown[0] = @repeats[0] }
  shown
}
