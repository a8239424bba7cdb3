// Follows the pointers in memory, to find which unfreed blocks they lead to. Only origin counts.
import ./cells { carries_origin }
import ./memory { Memory, is_live, is_unfreed }
import ./pointers { ObjectId }
import ./values { Value }

part reachability_specs

// Each of `starts`, and each unfreed block that one leads to through unfreed blocks, with the
// position of the first start that does.
pub fn first_to_lead(memory: Memory, starts: [ObjectId]) -> Map<ObjectId, Int> {
  claim every id, first in result {
    0 <= first < starts.size and leads_to(memory, starts[first], id)
  }

  claim every position, start in starts {
    every id: ObjectId {
      if leads_to(memory, start, id) { result.get(id) is some(first) and first <= position }
    }
  }

  var found = Map<ObjectId, Int>()
  for position, start in starts {
    // So a later start needn't look in anything that an earlier one found.
    invariant is_closed(memory, found)
    invariant every at in 0..position { found.get(starts[at]) is some(first) and first <= at }

    spread(memory, start, position, edit found)
  }

  prove every start: ObjectId, hops: Hops {
    if found.has(start) {
      every id: ObjectId {
        if leads_within(memory, start, id, hops.count) {
          found.get(id) is some(first) and first <= found[start]
        }
      }
    }
  } by {
    no_path_leaves(memory, found, start, hops.count)
  }

  found
}

// `found` keeps its order, so its newest entries are the queue of objects to look in.
fn spread(memory: Memory, start: ObjectId, position: Int, edit found: Map<ObjectId, Int>) {
  proved require is_closed(memory, found) and every _, first in found { first < position }

  claim is_closed(memory, found) and found.has(start)
  claim grows(memory, old found, found, start, position)

  if found.has(start) { return }
  var next = found.size
  found[start] = position
  while next < found.size {
    // All that's found is led to, and all before `next` has been looked in.
    invariant (old found).size <= next <= found.size and found.has(start)
    invariant grows(memory, old found, found, start, position)
    invariant has_queue(memory, found, next, position)

    holder = found.key_at(next)
    blocks = blocks_in(memory, holder)
    for done, block in blocks {
      invariant next < found.size and found.key_at(next) == holder and found.has(start)
      invariant grows(memory, old found, found, start, position)
      invariant has_queue(memory, found, next, position)
      invariant every each in blocks[..done] { found.has(each) }

      proof one_more_hop(memory, start, holder, block)
      if not found.has(block) { found[block] = position }
    }

    next += 1
  }
}

fn blocks_in(memory: Memory, holder: ObjectId) -> List<ObjectId> {
  claim every id: ObjectId { result.has(id) == points_to(memory, holder, id) }

  store = memory.object(holder).cells
  store.carried_origins(0, store.size()).filter(id => memory.object(id).is_unfreed())
}

// What a program can get at directly: its live variables and globals, oldest first, and then the
// blocks that its waiting values point to.
pub fn roots(memory: Memory, waiting: [Value]) -> List<ObjectId> {
  claim every id: ObjectId { result.has(id) == is_root(memory, waiting, id) }

  variables = memory.objects.keys().filter(id => memory.object(id).is_live_variable())
  pointed_to = waiting.flat_map(value => value.carried_origins())
  variables + pointed_to.filter(id => memory.object(id).is_unfreed())
}
