// Works out what became of each unfreed block, and puts them in the order of the leak report.
//
// A lost block can't be used, so the pointers in it never change again. It was therefore lost in
// the latest step that took away a pointer to it, or to any block that still leads to it.
import ./histories { Line }
import ./memory { Memory, is_unfreed }
import ./pointers { ObjectId }
import ./reachability { first_to_lead, leads_to }
import ./trail { Cause, Drop, Step }

pub type Fate =
  | head(Cause)
  | lost_with(head: ObjectId)
  | reachable(variable: ObjectId?)  // That's none if only a waiting value leads to it.

// `group` is a position in `first_losses`, or one past them if the block is still reachable.
pub data Leak { block: ObjectId, fate: Fate, group: Int }

pub data Leaks { listed: List<Leak> = [], first_losses: List<Step> = [] }

pub spec fn lists_each_once(memory: Memory, listed: [Leak]) -> Bool {
  every id: ObjectId {
    listed.count(leak => leak.block == id) == Int(is_unfreed(memory, id))
  }
}

// The unfreed blocks that no root leads to, oldest first.
pub fn lost_blocks(memory: Memory, roots: [ObjectId]) -> List<ObjectId> {
  claim every id: ObjectId {
    result.has(id) == (is_unfreed(memory, id) and not roots.any(root => leads_to(memory, root, id)))
  }

  reached = first_to_lead(memory, roots)
  memory.unfreed().filter(block => not reached.has(block))
}

// `last_drops` has only lost blocks. It lacks one whose only pointer went straight into another
// block.
pub fn explain(memory: Memory, roots: [ObjectId], last_drops: Map<ObjectId, Drop>) -> Leaks {
  claim lists_each_once(memory, result.listed)
  claim every leak in result.listed {
    (leak.fate is :reachable(_)) == roots.any(root => leads_to(memory, root, leak.block))
      and (leak.fate is :reachable(_)) == (result.first_losses.get(leak.group) is none)
  }

  root_of = first_to_lead(memory, roots)
  unfreed = memory.unfreed()
  heads = heads_of(memory, unfreed.filter(block => not root_of.has(block)), last_drops)
  first_losses = first_of_each_place(heads, last_drops)
  leaks = unfreed.map(block => {
    if root_of.get(block) is some(at) {
      variable = if memory.object(roots[at]).is_live_variable() { roots[at] } else { none }
      return Leak { block, fate: :reachable(variable), group: first_losses.size }
    }

    head = heads[block]
    step = last_drops[head].step
    fate: Fate = match last_drops.get(block) {
      some(own) if own.step.number == step.number => :head(own.cause)
      else => :lost_with(head)
    }

    group = first_losses.position(place_of(step)) else panic("each head has a place")
    Leak { block, fate, group }
  })

  prove leaks.map(leak => leak.block) == unfreed
  prove every id: ObjectId {
    unfreed.count(each => each == id) == Int(is_unfreed(memory, id))
  }

  prove lists_each_once(memory, leaks)
  Leaks {
    listed: leaks.sorted_by(leak => (leak.group, leak.fate is not :head(_))),
    first_losses: first_losses.values(),
  }
}

// For each lost block, the oldest head that leads to it, of those of the step that lost it.
fn heads_of(
  memory: Memory,
  lost: [ObjectId],
  last_drops: Map<ObjectId, Drop>,
) -> Map<ObjectId, ObjectId> {
  ranked = last_drops.map((block, drop) => (-drop.step.number, Int(block))).sorted()
  latest_first = ranked.map(((_, block)) => ObjectId(block))
  first = first_to_lead(memory, latest_first)
  Map.of(lost, block => (block, latest_first[first[block]]))
}

// Losses in one place share a group.
data Place { line: Line, call_lines: List<Line> }

fn place_of(step: Step) -> Place {
  Place { line: step.span.line, call_lines: step.callers.lines }
}

// The earliest comes first.
fn first_of_each_place(
  heads: Map<ObjectId, ObjectId>,
  last_drops: Map<ObjectId, Drop>,
) -> Map<Place, Step> {
  var firsts = Map<Place, Step>()
  for step in heads.map((_, head) => last_drops[head].step).sorted_by(each => each.number) {
    _ = firsts.position_or_insert(place_of(step), step)
  }

  firsts
}
