type Small = Int where 0 <= it <= 1
type Move = enter(routine: Small, line: Small) | leave

// The plain way, from all the calls at once.
fn shortened(calls: [Call]) -> Calls {
  var repeats = List<Repeat>()
  for same in calls.chunks_by(call => call) {
    repeats.push(Repeat { call: same[0], depth: repeats.sum(each => each.times), times: same.size })
  }

  if repeats.size <= 10 { repeats } else { repeats[..1] + repeats.last_items(9) }
}

test "a chain is the short form of the calls under way, whenever it's asked for" (
  moves: List<Move>,
) {
  var stack = CallStack.new()
  var under_way = List.filled_by(each(0, 9, 12), line => Call { routine: 2, line })
  for call in under_way { stack.enter(call) }
  for move in moves {
    if move is :enter(routine, line) {
      stack.enter(Call { routine, line })
      under_way.push(Call { routine, line })
    } else {
      stack.leave()
      _ = under_way.pop()
    }

    expect stack.now() == shortened(under_way)
  }
}

test "a chain has the present caller, even if the same call was just made from another" {
  var stack = CallStack.new()
  for line in [1, 1, 2] {
    stack.enter(Call { routine: 0, line })
    stack.enter(Call { routine: 1, line: 9 })
    expect stack.now().map(repeat => repeat.call.line) == [line, 9]
    stack.leave()
    stack.leave()
  }

  expect stack.now().is_empty()
}
