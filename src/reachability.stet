// Follows the pointers in memory, to find which unfreed blocks they lead to. Only origin counts.
import ./memory { Memory, ObjectId, origins_in }
import ./values { Value }

// Each of `starts`, and each unfreed block that one leads to through unfreed blocks, with the
// position of the first start that does.
pub fn first_to_lead(memory: Memory, starts: [ObjectId]) -> Map<ObjectId, Int> {
  var found = Map<ObjectId, Int>()
  for position, start in starts { spread(memory, start, position, edit found) }
  found
}

// `found` keeps its order, so its newest entries are the queue of objects to look in.
fn spread(memory: Memory, start: ObjectId, position: Int, edit found: Map<ObjectId, Int>) {
  if found.has(start) { return }
  var next = found.size
  found[start] = position
  while next < found.size {
    for block in blocks_in(memory, found.key_at(next)) {
      if not found.has(block) { found[block] = position }
    }

    next += 1
  }
}

fn blocks_in(memory: Memory, holder: ObjectId) -> List<ObjectId> {
  origins_in(memory.object(holder).cells).filter(id => memory.object(id).is_unfreed())
}

// What a program can get at directly: its live variables and globals, oldest first, and then the
// blocks that its waiting values point to.
pub fn roots(memory: Memory, waiting: [Value]) -> List<ObjectId> {
  variables = memory.objects.keys().filter(id => memory.object(id).is_live_variable())
  pointed_to = waiting.flat_map(value => value.origins())
  variables + pointed_to.filter(id => memory.object(id).is_unfreed())
}
