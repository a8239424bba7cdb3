// What a pointer is held to, once it has come through array fields. Every offset here counts from
// the start of the pointer's own object.
//
// Each byte of a pointer remembers its hold, so it has just an id, which keeps the bytes small.
// Objects that are laid out alike share their holds.

pub type HoldId = distinct u32

// The bytes of its object that a pointer may use.
pub type Reach = whole | only(start: u32, end: u32)

pub spec fn includes(reach: Reach, offset: Int, size: Int) -> Bool {
  if reach is :only(start, end) { start <= offset and offset + size <= end }
}

// Any set of an object's bytes is written in just one way, so reaches can be compared with `==`.
spec fn is_simplest(reach: Reach, object_size: Int) -> Bool {
  if reach is :only(start, end) {
    end - start < object_size and (start < end <= object_size or start == end == 0)
  }
}

pub proof fn reaches_differ_only_by_their_bytes(one: Reach, other: Reach, object_size: u32) {
  require is_simplest(one, object_size), is_simplest(other, object_size)

  claim (one == other)
    == every at in 0..object_size { includes(one, at, 1) == includes(other, at, 1) }

  // If they differ, it shows at the first or the last byte of one of them.
  prove has_both_ends(one, object_size) and has_both_ends(other, object_size)
}

spec fn has_both_ends(reach: Reach, object_size: Int) -> Bool {
  :only(start, end) =
    reach else return includes(reach, 0, 1) and includes(reach, object_size - 1, 1)
  start == end or (includes(reach, start, 1) and includes(reach, end - 1, 1))
}

fn Reach.within(self, field: Placed, object_size: u32) -> Reach {
  var start = max(field.start, 0), end = min(field.end(), object_size)
  if self is :only(first, last) {
    start = max(start, first)
    end = min(end, last)
  }

  if max(end - start, 0) == object_size { return :whole }
  if start < end { :only(u32(start), u32(end)) } else { :only(0, 0) }
}

// A field of array type. `label` is its position in the program's list of their names.
pub data ArrayField { label: u32, size: u32 }

// An array field at some offset. After a cast or a bad index, it needn't be inside the object.
pub data Placed { field: ArrayField, start: Int }

pub fn Placed.end(self) -> Int { @start + @field.size }

pub fn Placed.is_outside(self, object_size: Int) -> Bool {
  max(@start, 0) >= min(@end(), object_size)
}

// Only `reach` decides what a pointer may do. The fields are for a report: of those that the
// pointer came through, `floor` starts last and `ceiling` ends first.
data Hold { reach: Reach, floor: Placed, ceiling: Placed }

pub type Holds { all: Set<Hold> = Set() }

pub fn Holds.new() -> Holds { Holds {} }

spec fn is_known(holds: Holds, hold: HoldId?) -> Bool {
  if hold is some(id) { Int(id) < holds.all.size }
}

pub spec fn reach_of(holds: Holds, hold: HoldId?) -> Reach {
  id = hold else return :whole
  if is_known(holds, id) { holds.all.key_at(Int(id)).reach } else { :only(0, 0) }
}

// Whether every hold that there was still means what it did.
pub spec fn keeps_holds(before: Holds, after: Holds) -> Bool {
  every id: HoldId {
    if is_known(before, id) {
      is_known(after, id) and reach_of(after, id) == reach_of(before, id)
    }
  }
}

pub fn Holds.reach(self, hold: HoldId?) -> Reach {
  claim result == reach_of(self, hold)

  if hold is some(id) { @all.key_at(Int(id)).reach } else { :whole }
}

// The hold of a pointer that had `outer`, and has now come through a field at this offset.
pub fn Holds.add(
  edit self,
  outer: HoldId?,
  field: ArrayField,
  offset: Int,
  object_size: u32,
) -> HoldId {
  claim every start: Int, size: Int {
    if 0 <= start < start + size <= object_size {
      includes(reach_of(self, result), start, size)
        == (includes(reach_of(old self, outer), start, size)
          and offset <= start
          and start + size <= offset + field.size)
    }
  }

  claim is_known(self, result) and is_simplest(reach_of(self, result), object_size)
  claim keeps_holds(old self, self)

  // It makes no difference how far outside the object a field is, so a pointer that wanders off
  // doesn't get a new hold at every step.
  placed = Placed { field, start: offset.clamp(-Int(field.size), object_size) }
  reach = @reach(outer).within(placed, object_size)
  var hold = Hold { reach, floor: placed, ceiling: placed }
  if outer is some(id) {
    Hold { floor, ceiling, .. } = @all.key_at(Int(id))
    if floor.start > placed.start { hold.floor = floor }
    if ceiling.end() < placed.end() { hold.ceiling = ceiling }
  }

  if @all.position(hold) is some(at) { return HoldId(u32(at)) }
  @all.add(hold)
  HoldId(u32(@all.size - 1))
}

// The field that a use ran out of, unless the object's own bounds explain it better.
pub fn Holds.overrun(self, hold: HoldId?, offset: Int, size: Size, object_size: Size) -> Placed? {
  Hold { floor, ceiling, .. } = @all.key_at(Int(try hold))
  left = [floor, ceiling].filter(field => not field.start <= offset <= field.end() - size)
  if left.first_where(field => not field.is_outside(object_size)) is some(field) { return field }
  if 0 <= offset <= object_size - size { left.first() } else { none }
}
