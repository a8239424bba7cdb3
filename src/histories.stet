// The lines that have read and written an object.

pub type Line = Int
pub type Action = read | wrote | wrote_blank

// All the times that one line did one thing to an object. They were within the bytes start..end.
pub data Touch { line: Line, action: Action, count: Int, start: Int, end: Int }

// A line has one entry for each action, so a loop doesn't make the history grow.
pub fn record(edit touches: List<Touch>, line: Line, action: Action, start: Int, end: Int) {
  claim adds_use(old touches, touches, line, action, start, end)

  // This line is named, no earlier one is lost, and no other is made up.
  claim touches.last() is some(last) and last.line == line and last.action == action
  claim every named: Line {
    touches.any(each => each.line == named)
      == (named == line or (old touches).any(each => each.line == named))
  }

  var touch = Touch { line, action, count: 1, start, end }
  if touches.find_last_where(each => each.line == line and each.action == action) is some(at) {
    earlier = touches.remove(at)
    touch.count += earlier.count
    touch.start = min(start, earlier.start)
    touch.end = max(end, earlier.end)
  }

  touches.push(touch)
}

// Whether one use has been added to a history. Its entry is last and has its bytes, and it takes
// the place of any earlier one for that line and action. The other entries stay, in their order.
pub spec fn adds_use(
  before: [Touch],
  after: [Touch],
  line: Line,
  action: Action,
  start: Int,
  end: Int,
) -> Bool {
  last = after.last() else return false
  rest = after[..after.size - 1]
  is_first = every each in before { each.line != line or each.action != action }
  if is_first {
    return rest == before and last == Touch { line, action, count: 1, start, end }
  }

  any at in 0..before.size {
    before[at].line == line
      and before[at].action == action
      and last.line == line
      and last.action == action
      and last.count == before[at].count + 1
      and last.start == min(start, before[at].start)
      and last.end == max(end, before[at].end)
      and rest == before[..at] + before[at + 1..]
  }
}
