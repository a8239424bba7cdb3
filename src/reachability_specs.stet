// The terms and lemmas that the claims about reachability use. None of this runs.
part of reachability

pub spec fn points_to(memory: Memory, holder: ObjectId, block: ObjectId) -> Bool {
  is_unfreed(memory, block)
    and memory.objects.get(holder) is some(object)
    and carries_origin(object.cells.list(), block)
}

spec fn leads_within(memory: Memory, from: ObjectId, to: ObjectId, hops: Int) -> Bool {
  decreases hops

  from == to
    or (hops > 0 and any holder: ObjectId {
      leads_within(memory, from, holder, hops - 1) and points_to(memory, holder, to)
    })
}

// A count with no limit.
spec data Hops { count: Int }

pub spec fn leads_to(memory: Memory, from: ObjectId, to: ObjectId) -> Bool {
  any hops: Hops {
    hops.count >= 0 and leads_within(memory, from, to, hops.count)
  }
}

pub spec fn is_root(memory: Memory, waiting: [Value], id: ObjectId) -> Bool {
  (is_live(memory, id) and memory.objects[id].kind is :local | :global)
    or (is_unfreed(memory, id) and waiting.any(value => value.carries_origin(id)))
}

// Whether all that a found object points to was found too, from the same start or an earlier one.
spec fn is_closed(memory: Memory, found: Map<ObjectId, Int>) -> Bool {
  every holder, _ in found { is_followed(memory, found, holder) }
}

spec fn is_followed(memory: Memory, found: Map<ObjectId, Int>, holder: ObjectId) -> Bool {
  found.get(holder) is some(position) and every block: ObjectId {
    if points_to(memory, holder, block) { found.get(block) is some(first) and first <= position }
  }
}

// Whether the objects before `next` have been looked in, and the rest are from this start.
spec fn has_queue(memory: Memory, found: Map<ObjectId, Int>, next: Int, position: Int) -> Bool {
  every at in 0..found.size {
    if at < next {
      is_followed(memory, found, found.key_at(at))
    } else {
      found.value_at(at) == position
    }
  }
}

// Whether all that has been added is objects that the start leads to, with its position.
spec fn grows(
  memory: Memory,
  before: Map<ObjectId, Int>,
  after: Map<ObjectId, Int>,
  start: ObjectId,
  position: Int,
) -> Bool {
  every id: ObjectId {
    after.get(id) == before.get(id)
      or (not before.has(id) and after.get(id) == position and leads_to(memory, start, id))
  }
}

proof fn no_path_leaves(memory: Memory, found: Map<ObjectId, Int>, from: ObjectId, hops: Int) {
  require is_closed(memory, found), found.has(from)
  decreases hops

  claim every to: ObjectId {
    if leads_within(memory, from, to, hops) {
      found.get(to) is some(first) and first <= found[from]
    }
  }

  if hops > 0 { no_path_leaves(memory, found, from, hops - 1) }
}

proof fn one_more_hop(memory: Memory, from: ObjectId, holder: ObjectId, to: ObjectId) {
  require leads_to(memory, from, holder), points_to(memory, holder, to)

  claim leads_to(memory, from, to)

  prove every hops: Hops {
    if hops.count >= 0 and leads_within(memory, from, holder, hops.count) {
      leads_to(memory, from, to)
    }
  } by {
    any_path_leads(memory, from, to, Hops { count: hops.count + 1 })
  }
}

proof fn any_path_leads(memory: Memory, from: ObjectId, to: ObjectId, hops: Hops) {
  require hops.count >= 0, leads_within(memory, from, to, hops.count)

  claim leads_to(memory, from, to)
}
