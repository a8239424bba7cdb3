// Explains why a run was stopped, and draws the objects that were involved.
import ./addresses { address_text }
import ./arithmetic { Unrelated }
import ./drawing { Mark, Scene, bytes_text, range_text }
import ./faults { Fault, Need, Stop }
import ./holds { Placed }
import ./objects { BadUse, Object }
import ./pointers { ObjectId, Pointer, Region }
import ./values { Uninitialized }

// What a report says, and the objects that it draws, in order.
type Account { sentences: List<Text> = [], marks: Map<ObjectId, List<Mark>> = Map() }

fn Account.say(edit self, sentence: Str) { @sentences.push(sentence) }

fn Account.mark(edit self, region: Region, note: Str) {
  mark = Mark { start: region.start, end: i128(region.start) + region.size, note }
  @marks.get_or_insert(region.object, []).push(mark)
}

pub fn compose(scene: Scene, stop: Stop) -> Text {
  account = account_of(scene, stop.fault)
  var text = "{scene.source.name}:{stop.span.line}: {stop.fault.title()}\n"
  text.add(scene.whereabouts(stop.span, stop.calls))
  text.add("\n{account.sentences.join("\n")}\n")
  for id, marks in account.marks { text.add("\n{scene.draw(id, marks)}") }
  text
}

fn account_of(scene: Scene, fault: Fault) -> Account {
  var account = Account {}
  match fault {
    :bad_use(bad_use) => account.add_bad_use(scene, bad_use)
    :uninitialized(blank, need) => account.add_uninitialized(scene, blank, need)
    :unrelated(pair) => account.add_unrelated(scene, pair)
    :bad_operand(reason) => account.say("This can't be worked out: {reason.message()}.")
    :bad_count(count) => account.say("No object could be that size, since the count is {count}.")
    :out_of_memory => {
      account.say("The heap has no room for this. --heap sets its size.")
      account.say("It holds {scene.total(scene.memory.unfreed())}.")
    }
    :stack_overflow => account.say("The stack has no room for this. --stack sets its size.")
    :missing_result => account.say("The function reached its end without returning a value.")
  }

  account
}

// Where some bytes at an address are, as seen from one object.
fn region_at(scene: Scene, id: ObjectId, address: Int, size: Int) -> Region {
  Region { object: id, start: address -% scene.memory.object(id).address, size }
}

fn Account.add_bad_use(edit self, scene: Scene, bad_use: BadUse) {
  BadUse { misuse, use, pointer, size } = bad_use
  action = if use is :free { "This frees" } else { "This {use.name}s {bytes_text(size)} at" }
  start = "{action} {address_text(pointer.address)}, through a pointer"

  // A `free` is shown as one byte.
  shown_size = max(size, 1)
  if pointer.origin is some(id) {
    region = region_at(scene, id, pointer.address, shown_size)
    @say("{start} that came from {scene.name(id)}.")
    @say(why_not(scene, scene.memory.object(id), bad_use, region.start))
    @mark(region, "this {use.name}")
  } else if misuse is :null_pointer {
    distance = if pointer.address == 0 { "" } else { "{bytes_text(pointer.address)} past " }
    @say("{start} that's {distance}null.")
  } else {
    @say("{start} that has no origin.")
    @say("It was made from a number or from null, or its bytes were overwritten.")
  }

  if pointer.read_from is some(region) {
    @say("The pointer was read from {scene.name(region.object)}.")
    @mark(region, "the pointer")
  }

  if misuse is not :null_pointer and neighbor(scene, pointer, shown_size) is some(id) {
    @say(
      "Some of that memory belongs to {scene.name(id)}, but a pointer can reach only its own object."
    )
    @mark(region_at(scene, id, pointer.address, shown_size), "the same addresses")
  }
}

fn why_not(scene: Scene, object: Object, bad_use: BadUse, offset: Int) -> Text {
  ended = object.ended.map(line => "line {line}")
  overrun = scene.memory.holds.overrun(bad_use.pointer.hold, offset, bad_use.size, object.size)
  match (bad_use.misuse, ended) {
    (:freed, some(line)) => "That block was freed at {line}."
    (:out_of_scope, some(line)) => "That variable went out of scope at {line}."
    (:out_of_bounds, _) if overrun is some(field) => overrun_text(scene, object, field, offset)
    (:out_of_bounds, _) =>
      "That object has {bytes_text(object.size)}, and this starts at offset {offset}."
    (:read_only, _) => "A string literal can't be changed."
    (:not_a_block, _) => "Only a block from `alloc` or `realloc` can be freed."
    (:not_the_start, _) => "A block has to be freed by its start, and this is at offset {offset}."
    (:freed | :out_of_scope | :null_pointer | :no_origin, _) =>
      panic("this object isn't the reason")
  }
}

fn overrun_text(scene: Scene, object: Object, placed: Placed, offset: Int) -> Text {
  name = scene.program.array_fields.key_at(placed.field.label)
  covered = if placed.is_outside(object.size) {
    "no bytes"
  } else {
    range_text(max(placed.start, 0), min(placed.end(), object.size))
  }

  "It runs out of the array field `{name.field}` of `{name.structure}`, "
    + "which the pointer is held to.\n"
    + "That field covers {covered} of the object, and this starts at offset {offset}."
}

// The first live object, apart from the pointer's own, that has any of these addresses.
fn neighbor(scene: Scene, pointer: Pointer, size: Int) -> ObjectId? {
  overlapping = scene.memory.objects.filter_map((id, object) => {
    overlaps = max(pointer.address, object.address)
      < min(i128(pointer.address) + size, object.address + object.size)
    if overlaps and object.ended is none and pointer.origin != id { id } else { none }
  })

  overlapping.min_by(id => scene.memory.object(id).address)
}

fn Account.add_uninitialized(edit self, scene: Scene, blank: Uninitialized, need: Need) {
  source = blank.source
  @say("This {need.phrase} that isn't initialized.")
  if blank.read_from is some(region) {
    @mark(region, "read from here")
    if region.object == source.object
        and region.start <= source.start < region.start + region.size {
      blame = blame_byte(scene.memory.object(source.object), source.start)
      @say("It comes from {scene.name(source.object)}, {blame}.")
      return
    }

    @say("It comes from {scene.name(region.object)}, and was copied or computed from elsewhere.")
  }

  @say("It began at byte {source.start} of {scene.name(source.object)}, which hadn't been set.")
  @mark(source, "it began here")
}

// A copy of an uninitialized byte stays so, whatever happens to the original.
fn blame_byte(object: Object, offset: Int) -> Text {
  if object.ended is not none { return "where byte {offset} was uninitialized" }
  if object.cells.read(offset, offset + 1) is [:blank(..)] {
    return "where byte {offset} is uninitialized"
  }

  "and was copied or computed from byte {offset} before that was set"
}

fn Account.add_unrelated(edit self, scene: Scene, pair: Unrelated) {
  @say("Pointers have an order and a distance only if they come from the same object.")
  for (side, pointer) in [("left", pair.left), ("right", pair.right)] {
    id = pointer.origin else {
      @say("The {side} one, {address_text(pointer.address)}, has no origin.")
      continue
    }

    @say("The {side} one came from {scene.name(id)}.")
    @mark(region_at(scene, id, pointer.address, 1), "the {side} pointer")
  }
}
