type Small = Int where 0 <= it <= 1
type Move = enter(routine: Small, line: Small) | leave | look

// The plain way, from all the calls at once.
fn shortened(calls: [Call]) -> Chain {
  repeats = calls.chunks_by(call => call).map(same => Repeat { call: same[0], times: same.size })
  if repeats.size <= 10 { return Chain { shown: repeats } }
  shown = repeats[..1] + repeats.last_items(9)
  Chain { shown, hidden: calls.size - shown.sum(repeat => repeat.times) }
}

test "a chain is the short form of the calls under way, whenever it's asked for" (
  moves: List<Move>,
) {
  var stack = CallStack.new()
  for line in 0..each(0, 9, 12) { stack.enter(Call { routine: 2, line }) }
  for move in moves + [Move.look] {
    match move {
      :enter(routine, line) => stack.enter(Call { routine, line })
      :leave => stack.leave()
      :look => expect (stack.now()?.value else Chain {}) == shortened(stack.under_way)
    }
  }
}

test "a chain isn't used again for the same call from another caller" {
  var stack = CallStack.new()
  for line in [1, 1, 2] {
    stack.enter(Call { routine: 0, line })
    stack.enter(Call { routine: 1, line: 9 })
    expect (try stack.now()).shown.map(repeat => repeat.call.line) == [line, 9]
    stack.leave()
    stack.leave()
  }

  expect stack.now() is none
}
