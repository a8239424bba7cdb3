// The calls that are under way, and the short form of them that a report shows.

// A function that hasn't returned, and the line that called it.
pub data Call { routine: Int, line: Int }

// One call that was made several times over, each inside the last.
pub data Repeat { call: Call, times: Int }

const max_repeats_shown = 10

// The calls that were under way at some time, outermost first. `hidden` of them are left out after
// the first repeat, so a chain is small however deep the calls went.
pub data Chain { shown: List<Repeat> = [], hidden: Int = 0 }

fn Chain.then(self, call: Call) -> Chain {
  if @shown.last() is some(last) and last.call == call {
    var longer = copy self
    longer.shown[@shown.size - 1].times += 1
    return longer
  }

  var shown = @shown + [Repeat { call, times: 1 }], hidden = @hidden
  if shown.size > max_repeats_shown { hidden += shown.remove(1).times }
  Chain { shown, hidden }
}

// This is none if no call was under way.
pub type Calls = Frozen<Chain>?

pub type CallStack {
  pub readonly under_way: List<Call> = [],  // The outermost is first.

  // The chain that ends at each depth. One is only made when it's asked for, and it stays after its
  // call returns, so that a loop that makes the same call again can share it.
  chains: List<Frozen<Chain>> = [],
}

pub fn CallStack.new() -> CallStack { CallStack {} }

pub fn CallStack.enter(edit self, call: Call) {
  depth = @under_way.size
  if @chains.get(depth) is some(chain) and chain.shown.last()?.call != call {
    @chains.truncate(depth)
  }

  @under_way.push(call)
}

// This does nothing at the end of `main`, which no line called.
pub fn CallStack.leave(edit self) { _ = @under_way.pop() }

pub fn CallStack.now(edit self) -> Calls {
  while @chains.size < @under_way.size {
    call = @under_way[@chains.size]
    chain = if @chains.last() is some(outer) { outer.value.then(call) } else { Chain {}.then(call) }
    @chains.push(Frozen.of(chain))
  }

  @chains.get(@under_way.size - 1)
}
