// The machine's memory: a set of objects, each with its own bytes and its own history.
//
// Bytes are found by a pointer's origin, and never by its address. The address only says where in
// that one object to look.
import ./addresses { Address }
import ./calls { Calls }
import ./cell_store { CellStore }
import ./cells { Cell, carries_origin, has_blank }
import ./histories { Action, Line, Touch, adds_use, record }
import ./holds { ArrayField, HoldId, Holds, includes, keeps_holds, reach_of }
import ./objects { Kind, Object, origin_for }
import ./pointers { ObjectId, ObjectSize, Pointer, Region }

part memory_specs

pub type Memory {
  pub readonly objects: Map<ObjectId, Object> = Map(),
  pub readonly holds: Holds = Holds.new(),
  next_id: Int = 0,
}
  claim every id, _ in @objects { Int(id) < @next_id }
  claim are_oldest_first(@objects.keys())

  // An object that has ended never comes back, and its id never goes to another.
  claim every method {
    @next_id >= old @next_id and every id: ObjectId {
      if Int(id) < old @next_id and is_live(self, id) { is_live(old self, id) }
    }
  }

  // For as long as an object is kept, nothing rewrites its past.
  claim every method {
    every id, earlier in old @objects {
      if @objects.get(id) is some(later) { continues(earlier, later) } else { has_ended(earlier) }
    }
  }

  claim every method { keeps_holds(old @holds, @holds) }

pub fn Memory.new() -> Memory { Memory {} }

pub fn Memory.object(self, id: ObjectId) -> read Object {
  @objects.get(id) else panic("an object is kept for as long as anything mentions it")
}

// Makes an object whose bytes are all uninitialized.
pub fn Memory.create(
  edit self,
  kind: Kind,
  site: Int,
  address: Address,
  size: ObjectSize,
  line: Line,
  take created_in: Calls = [],
) -> ObjectId {
  claim not (old @objects).has(result) and is_live(self, result)
  claim @objects[result] == Object {
    kind,
    site,
    address,
    size,
    cells: @objects[result].cells,
    created: line,
    created_in,
  }

  claim @objects[result].cells.list().size == size
  claim every at, cell in @objects[result].cells.list() {
    cell is :blank(source, offset) and source == result and offset == at
  }

  claim every id: ObjectId {
    id == result or identical(@objects.get(id), (old @objects).get(id))
  }

  id = ObjectId(@next_id)
  cells = CellStore.new(id, size)
  @next_id += 1
  @objects[id] = Object { kind, site, address, size, cells, created: line, created_in }
  id
}

// Makes a read-only object that holds these bytes.
pub fn Memory.create_literal(
  edit self,
  site: Int,
  address: Address,
  bytes: [u8],
  line: Line,
) -> ObjectId {
  claim not (old @objects).has(result) and is_live(self, result)
  claim @objects[result] == Object {
    kind: :literal,
    site,
    address,
    size: bytes.size,
    cells: CellStore.of_bytes(bytes),
    created: line,
  }

  claim every id: ObjectId {
    id == result or identical(@objects.get(id), (old @objects).get(id))
  }

  id = ObjectId(@next_id)
  cells = CellStore.of_bytes(bytes)
  @next_id += 1
  @objects[id] = Object { kind: :literal, site, address, size: bytes.size, cells, created: line }
  id
}

// The hold for a pointer that's at the start of an array field, and had `outer` until now.
pub fn Memory.hold(
  edit self,
  address: Int,
  origin: ObjectId,
  outer: HoldId?,
  field: ArrayField,
) -> HoldId {
  claim narrows(old self, self, Pointer { address, origin, hold: outer }, result, field.size)
  claim identical(@objects, old @objects)

  object = @objects.get(origin) else panic("a pointer's origin is kept")
  @holds.add(outer, field, address -% object.address, u32(object.size))
}

pub data Reading { cells: List<Cell>, region: Region }

pub fn Memory.read(edit self, pointer: Pointer, size: Size, line: Line) -> Reading {
  claim succeeds == may_reach(old self, pointer, size)
  claim if succeeds {
    result.cells.size == size and has_cells(old self, pointer, result.cells)
  }

  claim if succeeds { last_touched_at(self, pointer, line) } else { identical(self, old self) }
  claim if succeeds { records(old self, self, pointer, size, line, :read) }
  claim if succeeds and pointer.origin is some(own) {
    every id: ObjectId {
      if carries_origin(result.cells, id) { carries_origin((old @objects)[own].cells.list(), id) }
    }
  }

  claim others_are_untouched(old self, self, pointer)
  claim if succeeds and pointer.origin is some(own) {
    identical(@objects[own], Object { ..(old @objects)[own], touches: @objects[own].touches })
  }

  id = origin_for(:read, pointer, size)
  edit object = @objects.get(id) else panic("a pointer's origin is kept")
  object.check(:read, pointer, size, @holds)

  start = pointer.address - object.address
  record(edit object.touches, line, :read, start, start + size)
  Reading {
    cells: object.cells.read(start, start + size),
    region: Region { object: id, start, size },
  }
}

pub fn Memory.write(edit self, pointer: Pointer, cells: [Cell], line: Line) {
  claim succeeds == may_write(old self, pointer, cells.size)
  claim if succeeds { has_cells(self, pointer, cells) } else { identical(self, old self) }
  claim if succeeds { last_touched_at(self, pointer, line) }
  claim if succeeds {
    records(old self, self, pointer, cells.size, line, action_of_writing(cells))
  }

  claim others_are_untouched(old self, self, pointer)
  claim if succeeds { rest_is_unchanged(old self, self, pointer, cells.size) }

  id = origin_for(:write, pointer, cells.size)
  edit object = @objects.get(id) else panic("a pointer's origin is kept")
  object.check(:write, pointer, cells.size, @holds)

  start = pointer.address - object.address
  action: Action = if has_blank(cells) { :wrote_blank } else { :wrote }
  record(edit object.touches, line, action, start, start + cells.size)
  object.cells.write(start, cells)
}

// The two ranges may overlap.
pub fn Memory.copy_bytes(edit self, to: Pointer, from: Pointer, size: Size, line: Line) {
  claim succeeds == (may_reach(old self, from, size) and may_write(old self, to, size))
  claim if succeeds and from.origin is some(id) and (old @objects).get(id) is some(source) {
    has_cells(self, to, source.cells.list()[from.address - source.address..][..size])
  }

  claim if succeeds { rest_is_unchanged(old self, self, to, size) }
  claim if succeeds {
    last_touched_at(self, from, line) and last_touched_at(self, to, line)
  }

  // It makes up no pointers.
  claim if succeeds and to.origin is some(target) and from.origin is some(source) {
    every id: ObjectId {
      if carries_origin(@objects[target].cells.list(), id) {
        carries_origin((old @objects)[target].cells.list(), id)
          or carries_origin((old @objects)[source].cells.list(), id)
      }
    }
  }

  // No other object's bytes change, and nothing but the source's history does.
  claim every id, object in old @objects {
    if fails or to.origin != id {
      identical(@objects[id], Object { ..object, touches: @objects[id].touches })
    }
  }

  claim every id: ObjectId {
    from.origin == id or to.origin == id or identical(@objects.get(id), (old @objects).get(id))
  }

  cells = @read(from, size, line).cells
  @write(to, cells, line)
}

pub fn Memory.fill(edit self, to: Pointer, cell: Cell, size: Size, line: Line) {
  claim succeeds == may_write(old self, to, size)
  claim if succeeds {
    has_cells(self, to, List.filled(size, cell))
  } else {
    identical(self, old self)
  }

  claim if succeeds {
    rest_is_unchanged(old self, self, to, size) and last_touched_at(self, to, line)
  }

  claim if succeeds {
    records(old self, self, to, size, line, action_of_writing(List.filled(size, cell)))
  }

  claim others_are_untouched(old self, self, to)

  // The size comes from the program, so it's checked before that many cells are made.
  @object(origin_for(:write, to, size)).check(:write, to, size, @holds)
  @write(to, List.filled(size, cell), line)
}

// Fails unless the pointer may be freed.
pub fn Memory.block_to_free(self, pointer: Pointer) -> ObjectId {
  id = origin_for(:free, pointer, 0)
  @object(id).check(:free, pointer, 0, @holds)
  id
}

// Returns the block that was freed.
pub fn Memory.free(edit self, pointer: Pointer, line: Line, take ended_in: Calls = []) -> ObjectId {
  claim succeeds
    == (pointer.origin is some(own)
      and (old @objects).get(own) is some(object)
      and object.kind is :block(_)
      and object.ended is none
      and object.address == pointer.address)
  claim if succeeds {
    pointer.origin == result and ends_at(old self, self, result, line, ended_in)
  }

  claim if fails { identical(self, old self) }
  claim others_are_untouched(old self, self, pointer)

  id = @block_to_free(pointer)
  @end(id, line, ended_in)
  id
}

// Ends a block, and makes one with this number that begins with as many of its bytes as fit.
pub fn Memory.reallocate(
  edit self,
  block: ObjectId,
  number: Int,
  site: Int,
  address: Address,
  size: ObjectSize,
  line: Line,
  under_way: Calls,
) -> ObjectId {
  proved require is_live(self, block)

  claim succeeds and moves_bytes(old self, self, block, result, line)
  claim succeeds
    and not (old @objects).has(result)
    and @objects[result] == Object {
      kind: :block(number),
      site,
      address,
      size,
      cells: @objects[result].cells,
      created: line,
      touches: @objects[result].touches,
      created_in: under_way,
    }

  claim @objects[block] == Object {
    ..(old @objects)[block],
    cells: CellStore.empty(),
    ended: line,
    touches: @objects[block].touches,
    ended_in: under_way,
  }

  claim succeeds and every id: ObjectId {
    id == block or id == result or identical(@objects.get(id), (old @objects).get(id))
  }

  // It makes up no pointers.
  claim succeeds and every id: ObjectId {
    if carries_origin(@objects[result].cells.list(), id) {
      carries_origin((old @objects)[block].cells.list(), id)
    }
  }

  // The bytes are handed over and not copied, so a small change to a large block is quick.
  edit earlier = @objects.get(block) else panic("a live object is kept")
  var store = replace(edit earlier.cells, CellStore.empty()), touches = List<Touch>()
  kept = min(earlier.size, size)
  store.truncate(kept)
  if kept > 0 {
    record(edit earlier.touches, line, :read, 0, kept)
    record(edit touches, line, if store.has_blank() { :wrote_blank } else { :wrote }, 0, kept)
  }

  @end(block, line, under_way)

  id = ObjectId(@next_id)
  store.grow(id, size)
  @next_id += 1
  @objects[id] = Object {
    kind: :block(number),
    site,
    address,
    size,
    cells: store,
    created: line,
    touches,
    created_in: under_way,
  }

  id
}

// Ends an object's life. Its history stays, for any pointer that still remembers it.
pub fn Memory.end(edit self, id: ObjectId, line: Line, take ended_in: Calls = []) {
  proved require is_live(self, id)

  claim ends_at(old self, self, id, line, ended_in)
  claim every other: ObjectId {
    other == id or identical(@objects.get(other), (old @objects).get(other))
  }

  edit object = @objects.get(id) else panic("a live object is kept")
  object.ended = line
  object.ended_in = ended_in
  object.cells = CellStore.empty()
}

// Drops the histories of the ended objects that nothing mentions any more, so that a long run
// doesn't keep one for every variable it ever had. `wanted` has those that are mentioned outside
// memory.
pub fn Memory.forget_unused(edit self, take wanted: Set<ObjectId>) {
  claim every id: ObjectId {
    if is_live(old self, id) or (old wanted).has(id) {
      identical(@objects.get(id), (old @objects).get(id))
    }
  }

  // A pointer or an uninitialized byte that's still in memory keeps the object that it came from.
  claim every _, object in old @objects {
    every cell in object.cells.list() {
      if object.ended is none and cell.mentioned_object() is some(id) {
        identical(@objects.get(id), (old @objects).get(id))
      }
    }
  }

  claim every id, object in @objects { identical((old @objects).get(id), object) }

  for _, object in @objects { wanted.extend(object.cells.mentioned_objects()) }
  @objects.retain((id, object) => object.ended is none or wanted.has(id))
}

// The blocks that haven't been freed, oldest first.
pub fn Memory.unfreed(self) -> List<ObjectId> {
  claim every id: ObjectId { result.has(id) == is_unfreed(self, id) }
  claim are_oldest_first(result)

  @objects.keys().filter(id => @object(id).is_unfreed())
}
