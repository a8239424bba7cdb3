// Runs a program until it ends or makes its first invalid move.
import ./addresses { Address, Heap, Stack, address_text, first_address }
import ./arithmetic { BadOperand, Operator, Unrelated }
import ./calls { Call, CallStack, adds_call, drops_innermost, shows }
import ./cells { Cell, carried_origins, carries_origin }
import ./code { Format, Instruction, Op, Program, Routine, Site, Static }
import ./faults { Fault, Need, Stop }
import ./histories { Line }
import ./holds { ArrayField, includes, reach_of }
import ./leaks { Leaks }
import ./memory {
  Memory, ends_at, is_live, is_unfreed, last_touched_at, may_reach, may_write, moves_bytes, narrows,
  others_are_untouched,
}
import ./objects { BadUse }
import ./pointers { ObjectId, ObjectSize, Pointer, Region, max_object_size }
import ./reachability { is_root, leads_to, roots }
import ./source { Span }
import ./trail { Holder, Trail }
import ./values { Shape, Uninitialized, Value, are_alike, cell_at, origin_of }

part machine_retrace
part machine_specs

// How many bytes the machine has.
pub data Capacity { stack: ObjectSize = 1 << 20, heap: ObjectSize = 64 << 20 }

// The heap comes after the stack, and begins with the globals and literals.
const stack_start = first_address

// A variable in scope, and the top of the stack before it was declared.
data Local { id: ObjectId, address: Address, top_before: Address }

data Frame {
  return_to: Int,
  caller_slot_zero: Int,
  top_before: Address,
  first_value: Int,  // The values below this one are its callers'.
}

// Each call takes this much of the stack, so even a function with no variables can overflow it.
const frame_size = 16

pub type Machine {
  pub readonly memory: Memory = Memory.new(),
  capacity: Capacity,
  stack: Stack,
  heap: Heap,
  blocks_made: Int = 0,
  forget_at: Int = 0,  // How many objects memory may hold before the unused ones are dropped.
  patience: Size,  // See `Machine.new`.
  statics: List<Value> = [],  // A pointer to each.
  locals: List<Local> = [],
  slot_zero: Int = 0,  // Where the running function's variables begin in `locals`.
  frames: List<Frame> = [],
  calls: CallStack = CallStack.new(),
  next: Int = 0,  // The instruction to run.
  values: List<Value> = [],
  output: List<u8> = [],  // What the latest instruction printed.
}
  // The variables that are alive are exactly those in scope.
  claim every local in @locals { is_variable(@memory, local) }
  claim every id, object in @memory.objects {
    if object.kind is :local and object.ended is none { @locals.any(local => local.id == id) }
  }

  claim every i in 0..@locals.size {
    every j in 0..i { @locals[i].id != @locals[j].id }
  }

// `patience` scales the wait before unused objects are forgotten, which no program can notice. With
// 0, they're forgotten at every chance.
pub fn Machine.new(capacity: Capacity = Capacity {}, patience: Size = 2) -> Machine {
  Machine {
    capacity,
    patience,
    stack: Stack.new(stack_start, capacity.stack),
    heap: Heap.new(stack_start + capacity.stack, capacity.heap),
  }
}

// Returns none after a normal exit.
pub fn Machine.run<E>(edit self, program: Program, print: fn([u8]) fails E) -> Stop? {
  @run_watched(program, print, (_, _) => {})
}

// `watch` is called before each instruction.
fn Machine.run_watched<E>(
  edit self,
  program: Program,
  print: fn([u8]) fails E,
  watch: fn(Machine, Instruction),
) -> Stop? {
  for each in program.statics {
    site = program.sites[each.site]
    @create_static(each, site) catch fault { return Stop { fault, span: site.span, calls: [] } }
  }

  loop {
    instruction = program.code[@next]
    if instruction.op is :exit { return none }
    watch(self, instruction)
    @next += 1
    @execute(program, instruction) catch e {
      fault: Fault = match e {
        BadUse(bad_use) => :bad_use(bad_use)
        Unrelated(pair) => :unrelated(pair)
        Fault(other) => other
      }

      return Stop { fault, span: instruction.span, calls: @calls.now() }
    }

    if not @output.is_empty() {
      print(@output)
      @output.clear()
    }
  }
}

fn Machine.create_static(edit self, made: Static, site: Site) {
  address = @heap.reserve(site.size) else fail Fault.out_of_memory
  id = match made.literal {
    some(bytes) => @memory.create_literal(made.site, address, bytes, site.span.line)
    none => @memory.create(:global, made.site, address, site.size, site.span.line)
  }

  @statics.push(:pointer(address, id, none))
}

// Both of a program's runs use this, so without `inline` it would be a call, and 15% slower.
inline fn Machine.execute(edit self, program: Program, instruction: Instruction) {
  // Every `if`, loop condition, `&&` and `||` is compiled to this instruction.
  claim if instruction.op is :jump_unless(_) and (old @values).last() is some(condition) {
    fails == condition.has_blank()
  }

  claim if instruction.op is :jump_unless(target)
      and (old @values).last() is some(condition)
      and not condition.has_blank() {
    @next == if condition.known() == 0 { target } else { old @next }
  }

  // These two read and assign every variable, field, item and `*p`.
  claim if instruction.op is :load(shape) and (old @values).last() is some(from) {
    if pointer_of(from) is some(pointer) and may_reach(old @memory, pointer, shape.size()) {
      succeeds
        and is_at(old @memory, pointer, @values[@values.size - 1], shape)
        and last_touched_at(@memory, pointer, instruction.span.line)
    } else {
      fails
    }
  }

  claim if instruction.op is :store(shape) and old @values is [.., to, value] {
    if pointer_of(to) is some(pointer) and may_write(old @memory, pointer, shape.size()) {
      succeeds
        and is_at(@memory, pointer, value, shape)
        and last_touched_at(@memory, pointer, instruction.span.line)
    } else {
      fails and identical(@memory, old @memory)
    }
  }

  claim if succeeds and instruction.op is :declare(site) {
    @locals.last() is some(local)
      and is_new(old @memory, @memory, local.id, program.sites[site].size)
  }

  claim if succeeds and instruction.op is :allocate(site) and old @values is [.., :number(count)] {
    @values.last() is some(:pointer(address, id, none))
      and is_new(old @memory, @memory, id, count * program.sites[site].size)
      and is_unfreed(@memory, id)
      and @memory.objects[id].address == address
      and shows(@memory.objects[id].created_in, @calls)
  }

  claim if succeeds and instruction.op is :reallocate(site) and old @values is [.., count] {
    not count.has_blank() and gives_block(old self, self, count.known() * program.sites[site].size)
  }

  claim if instruction.op is :reallocate(_) {
    if succeeds {
      reallocates(old self, self, instruction.span.line)
    } else {
      changes_no_object(old @memory, @memory)
    }
  }

  // This gives a variable or a parameter its first value.
  claim if instruction.op is :initialize(offset, shape)
      and old @values is [.., value, :pointer(address, origin, hold)] {
    succeeds
        == may_write(old @memory, Pointer { address: address + offset, origin, hold }, shape.size())
      and if succeeds {
        is_at(@memory, Pointer { address: address + offset, origin, hold }, value, shape)
      }
  }

  claim if instruction.op is :copy_bytes { copies(old self, self, succeeds, instruction.span.line) }
  claim if instruction.op is :fill { fills(old self, self, succeeds, instruction.span.line) }
  claim if instruction.op is :free { frees(old self, self, succeeds, instruction.span.line) }

  // Computing never hides an uninitialized value, and never gives a value another's origin.
  claim if succeeds
      and instruction.op is :binary(_) | :advance(_)
      and old @values is [.., left, right] {
    @values.last() is some(made)
      and made.has_blank() == (left.has_blank() or right.has_blank())
      and if instruction.op is :advance(_)
          and left is :pointer(_, origin, hold)
          and not right.has_blank() {
            made is :pointer(_, kept, kept_hold) and kept == origin and kept_hold == hold
          } else {
            not made.carries_any_origin()
          }
  }

  // A variable's own pointer has no hold.
  claim if instruction.op is :local(_) { @values.last() is some(:pointer(_, _, none)) }

  // This follows each array field that has a place in memory.
  claim if instruction.op is :hold(field) and (old @values).last() is some(given) {
    succeeds
      and @values.last() is some(made)
      and adds_hold(old @memory, @memory, given, made, field)
  }

  claim if instruction.op is :drop_origin and (old @values).last() is some(given) {
    @values.last() is some(made)
      and made.has_blank() == given.has_blank()
      and not made.carries_any_origin()
  }

  claim if instruction.op is :part_of(start, shape) and (old @values).last() is some(whole) {
    @values.last() is some(made) and every at in 0..shape.size() {
      are_alike(cell_at(made, at), cell_at(whole, start + at), @memory.holds)
    }
  }

  claim if instruction.op is :check_related and old @values is [.., left, right] {
    fails
      == (not left.has_blank() and not right.has_blank() and origin_of(left) != origin_of(right))
  }

  claim if succeeds and instruction.op is :print(formats, _) {
    every value in (old @values).last_items(formats.size) { not value.has_blank() }
  }

  // Whatever the instruction, an object's bytes change only through a pointer that came from it.
  claim keeps_bytes(old @memory, @memory, written_by(instruction.op, old @values))

  // And then only those that the pointer may reach, so a field's neighbors are safe.
  claim keeps_unreached(old @memory, @memory, target_of(instruction.op, old @values))

  claim begins_and_ends_at(old @memory, @memory, instruction.span.line)
  claim keeps_needed(old self, self)
  claim if instruction.op is :end_locals(slot) {
    ends_variables(old self, self, old @slot_zero + slot, instruction.span.line)
  }

  claim if instruction.op is :leave {
    ends_variables(old self, self, old @slot_zero, instruction.span.line)
  }

  // A lost block is never used or freed, and never comes back.
  claim keeps_lost(old self, self)

  // A call is under way from its own instruction until it returns.
  claim match instruction.op {
    :call(routine) if succeeds and not (old self).starts_main(program.routines[routine]) =>
      adds_call(old @calls, @calls, Call { routine, line: instruction.span.line })
    :leave => drops_innermost(old @calls, @calls)
    else => @calls == old @calls
  }

  // Only `alloc` and `realloc` add an unfreed block, and only `free` and `realloc` take one away.
  claim accounts_for_blocks(old self, self, instruction.op)

  line = instruction.span.line
  match instruction.op {
    :push(number) => @values.push(:number(number))
    :duplicate => @values.push(@values[@values.size - 1])
    :discard => _ = @pop()
    :declare(site) => @declare(program, site, line)
    :end_locals(first_slot) => @end_locals(@slot_zero + first_slot, line)
    :local(slot) => {
      local = @locals[@slot_zero + slot]
      @values.push(:pointer(local.address, local.id, none))
    }
    :static(index) => @values.push(@statics[index])
    :initialize(offset, shape) => {
      variable = @pop_pointer()
      @store(Pointer { ..variable, address: variable.address + offset }, @pop(), shape, line)
    }
    :load(shape) => @push_loaded(shape, line)
    :store(shape) => {
      value = @pop()
      @store(@pop_pointer(), value, shape, line)
    }
    :part_of(start, shape) => @values.push(@pop().part(start, shape, @memory.holds))
    :binary(operator) => @binary(operator)
    :advance(stride) => {
      count = @pop()
      @values.push(arithmetic.advance(@pop(), count, stride))
    }
    :hold(field) => @values.push(@hold(@pop(), field))
    :check_related => arithmetic.check_related(@values[@values.size - 2], @values[@values.size - 1])
    :drop_origin => @values.push(@pop().without_origin(@memory.holds))
    :jump(target) => @next = target
    :jump_unless(target) => if @pop_number(:branch) == 0 { @next = target }
    :call(routine) => @call(Call { routine, line }, program.routines[routine])
    :leave => @leave(line)
    :missing_result => fail Fault.missing_result
    :allocate(site) => @allocate(site, program.sites[site].size, line)
    :reallocate(site) => @reallocate(site, program.sites[site].size, line)
    :free => @free(line)
    :copy_bytes => @copy_bytes(line)
    :fill => @fill(line)
    :print(formats, ends_line) => @print(formats, ends_line, line)
    :exit => panic("`run` stops at an exit")
  }
}

fn Machine.pop(edit self) -> Value { @values.pop() else panic("the compiler pushes each operand") }

fn number_for(need: Need, value: Value) -> Int {
  value.known() catch blank { fail Fault.uninitialized(blank, need) }
}

fn Machine.pop_number(edit self, need: Need) -> Int { number_for(need, @pop()) }

inline fn pointer_in(value: Value) -> Pointer {
  value.known_pointer() catch blank { fail Fault.uninitialized(blank, :address) }
}

inline fn Machine.pop_pointer(edit self) -> Pointer { pointer_in(@pop()) }

inline fn Machine.load(edit self, from: Pointer, shape: Shape, line: Line) -> Value {
  claim if succeeds and from.origin is some(own) {
    every id: ObjectId {
      if result.carries_origin(id) { carries_origin((old @memory).objects[own].cells.list(), id) }
    }
  }

  memory.Reading { cells, region } = @memory.read(from, shape.size(), line)
  values.decode(cells, shape, region, @memory.holds)
}

inline fn Machine.push_loaded(edit self, shape: Shape, line: Line) {
  claim keeps_lost(old self, self)  // This takes too long to prove as a part of `execute`.

  @values.push(@load(@pop_pointer(), shape, line))
}

fn Machine.store(edit self, to: Pointer, value: Value, shape: Shape, line: Line) {
  claim if succeeds and to.origin is some(own) {
    every id: ObjectId {
      if carries_origin(@memory.objects[own].cells.list(), id) {
        value.carries_origin(id) or carries_origin((old @memory).objects[own].cells.list(), id)
      }
    }
  }

  @memory.write(to, value.encode(shape), line)
}

fn Machine.hold(edit self, take pointer: Value, field: ArrayField) -> Value {
  :pointer(address, origin, outer) = pointer else return pointer
  :pointer(address, origin, @memory.hold(address, origin, outer, field))
}

// Call this before an instruction pops anything, since it finds the values in use on the stack.
fn Machine.forget_if_due(edit self) {
  claim keeps_lost(old self, self)
  claim keeps_needed(old self, self)
  claim has_same_blocks(old @memory, @memory)
  claim changes_no_object(old @memory, @memory)

  if @memory.objects.size < @forget_at { return }
  var wanted = Set<ObjectId>(), cells_scanned = @values.size
  for at, value in @values {
    invariant every id: ObjectId {
      if @values[..at].any(each => each.mentions(id)) { wanted.has(id) }
    }

    value.add_mentioned_objects(edit wanted)
  }

  @memory.forget_unused(wanted)

  // The wait grows with the work that this took, so its cost for each new object stays small.
  for _, object in @memory.objects { cells_scanned += object.cells.weight() }
  @forget_at = @patience * (@memory.objects.size + cells_scanned / 64 + 128)
}

fn Machine.declare(edit self, program: Program, site: Int, line: Line) {
  claim keeps_lost(old self, self)
  claim keeps_bytes(old @memory, @memory, none)
  claim has_same_blocks(old @memory, @memory)
  claim begins_and_ends_at(old @memory, @memory, line)
  claim keeps_needed(old self, self)

  @forget_if_due()
  size = program.sites[site].size
  top_before = @stack.top
  address = @stack.reserve(size, program.sites[site].alignment) else fail Fault.stack_overflow
  id = @memory.create(:local, site, address, size, line)
  @locals.push(Local { id, address, top_before })
}

fn Machine.end_locals(edit self, first: Int, line: Line) {
  claim keeps_lost(old self, self)
  claim keeps_bytes(old @memory, @memory, none)
  claim ends_variables(old self, self, first, line)
  claim has_same_blocks(old @memory, @memory)
  claim begins_and_ends_at(old @memory, @memory, line)

  while @locals.size > first {
    local = @locals.remove(@locals.size - 1)
    @memory.end(local.id, line)
    @stack.release_to(local.top_before)
  }
}

// No line of the program makes this call, so reports leave it out.
fn Machine.starts_main(self, routine: Routine) -> Bool {
  @frames.is_empty() and routine.name == "main"
}

inline fn Machine.call(edit self, call: Call, routine: Routine) {
  // The values that the caller is in the middle of using wait on the stack, as on a real machine.
  first_value = @values.size - routine.parameters.size
  callers_first = @frames.last()?.first_value else 0
  waiting = @values[callers_first..first_value].sum(value => value.size())

  top_before = @stack.top
  if @stack.reserve(frame_size + waiting, frame_size) is none { fail Fault.stack_overflow }
  if not @starts_main(routine) { @calls.enter(call) }
  @frames.push(Frame { return_to: @next, caller_slot_zero: @slot_zero, top_before, first_value })

  @slot_zero = @locals.size
  @next = routine.entry
}

inline fn Machine.leave(edit self, line: Line) {
  claim keeps_lost(old self, self)
  claim keeps_bytes(old @memory, @memory, none)
  claim has_same_blocks(old @memory, @memory)
  claim begins_and_ends_at(old @memory, @memory, line)

  @end_locals(@slot_zero, line)
  @calls.leave()
  frame = @frames.remove(@frames.size - 1)
  @stack.release_to(frame.top_before)
  @slot_zero = frame.caller_slot_zero
  @next = frame.return_to
}

fn Machine.pop_count(edit self) -> Size {
  count = @pop_number(:size)
  Size.of(count) else fail Fault.bad_count(count)
}

fn Machine.pop_block_size(edit self, item_size: ObjectSize) -> ObjectSize {
  claim if succeeds and old @values is [.., given] {
    not given.has_blank() and result == given.known() * item_size
  }

  count = @pop_count()
  if count > max_object_size / item_size { fail Fault.out_of_memory }
  count * item_size
}

fn Machine.allocate(edit self, site: Int, item_size: ObjectSize, line: Line) {
  claim keeps_lost(old self, self)
  claim keeps_bytes(old @memory, @memory, none)
  claim begins_and_ends_at(old @memory, @memory, line)
  claim keeps_needed(old self, self)

  @forget_if_due()
  @add_block(site, item_size, line)
}

fn Machine.add_block(edit self, site: Int, item_size: ObjectSize, line: Line) {
  claim keeps_lost(old self, self)
  claim every id, object in (old @memory).objects { identical(@memory.objects.get(id), object) }

  size = @pop_block_size(item_size)
  address = @heap.reserve(size) else fail Fault.out_of_memory
  @blocks_made += 1
  id = @memory.create(:block(@blocks_made), site, address, size, line, @calls.now())
  @values.push(:pointer(address, id, none))
}

fn Machine.reallocate(edit self, site: Int, item_size: ObjectSize, line: Line) {
  claim keeps_lost(old self, self)
  claim keeps_bytes(old @memory, @memory, none)
  claim begins_and_ends_at(old @memory, @memory, line)
  claim keeps_needed(old self, self)
  claim accounts_for_blocks(old self, self, :reallocate(site))
  claim if succeeds { reallocates(old self, self, line) }
  claim if fails { changes_no_object(old @memory, @memory) }
  claim if succeeds and old @values is [.., count] {
    not count.has_blank() and gives_block(old self, self, count.known() * item_size)
  }

  @forget_if_due()

  // The pointer is under the count, but it's checked first.
  pointer = pointer_in(@values.remove(@values.size - 2))
  if pointer.is_null() { return @add_block(site, item_size, line) }
  block = @memory.block_to_free(pointer)
  size = @pop_block_size(item_size)
  prove @values == (old @values)[..@values.size]
  prove (old @values).any(value => value.carries_origin(block))
  earlier = @memory.object(block)
  address = @heap.exchange(earlier.address, earlier.size, size) else fail Fault.out_of_memory
  @blocks_made += 1
  id = @memory.reallocate(block, @blocks_made, site, address, size, line, @calls.now())
  @values.push(:pointer(address, id, none))
}

fn Machine.free(edit self, line: Line) {
  claim keeps_lost(old self, self)
  claim begins_and_ends_at(old @memory, @memory, line)
  claim frees(old self, self, succeeds, line)
  claim every id: ObjectId {
    identical(@memory.objects.get(id), (old @memory).objects.get(id))
      or ((old @values).last() is some(given)
        and origin_of(given) == id
        and not is_live(@memory, id))
  }

  pointer = @pop_pointer()
  if pointer.is_null() { return }
  id = @memory.free(pointer, line, @calls.now())
  block = @memory.object(id)
  @heap.release(block.address, block.size)
}

fn Machine.copy_bytes(edit self, line: Line) {
  claim keeps_lost(old self, self)
  claim keeps_bytes(old @memory, @memory, written_by(:copy_bytes, old @values))
  claim keeps_unreached(old @memory, @memory, target_of(:copy_bytes, old @values))
  claim has_same_lives(old @memory, @memory)
  claim copies(old self, self, succeeds, line)

  size = @pop_count()
  from = @pop()
  to = @pop()
  if size > 0 {
    @memory.copy_bytes(pointer_in(to), pointer_in(from), size, line)
  }
}

fn Machine.fill(edit self, line: Line) {
  claim keeps_lost(old self, self)
  claim keeps_bytes(old @memory, @memory, written_by(:fill, old @values))
  claim keeps_unreached(old @memory, @memory, target_of(:fill, old @values))
  claim has_same_lives(old @memory, @memory)
  claim fills(old self, self, succeeds, line)

  size = @pop_count()
  cell = @pop().encode(:byte)[0]
  to = @pop()
  if size > 0 { @memory.fill(pointer_in(to), cell, size, line) }
}

fn Machine.binary(edit self, operator: Operator) {
  right = @pop()
  left = @pop()
  combined = arithmetic.combine(operator, left, right) catch e {
    match e {
      Uninitialized(blank) => fail Fault.uninitialized(blank, :operand)
      BadOperand(reason) => fail Fault.bad_operand(reason)
    }
  }

  @values.push(combined)
}

fn Machine.print(edit self, formats: [Format], ends_line: Bool, line: Line) {
  claim keeps_bytes(old @memory, @memory, none)
  claim has_same_lives(old @memory, @memory)
  claim keeps_lost(old self, self)
  claim if succeeds {
    every value in (old @values).last_items(formats.size) { not value.has_blank() }
  }

  arguments = @values.split_off(@values.size - formats.size)
  for at, format in formats {
    invariant has_same_lives(old @memory, @memory)

    match format {
      :decimal => @output.extend("{number_for(:output, arguments[at])}")
      :character => @output.push(u8.wrap(number_for(:output, arguments[at])))
      :address => {
        address = number_for(:output, arguments[at])
        @output.extend(if address == 0 { "null" } else { address_text(address) })
      }
      :text => @print_text(pointer_in(arguments[at]), line)
    }
  }

  if ends_line { @output.push('\n') }
}

// Reads up to a 0, with the same checks as a loop in the program would have.
fn Machine.print_text(edit self, start: Pointer, line: Line) {
  claim keeps_bytes(old @memory, @memory, none)
  claim has_same_lives(old @memory, @memory)
  claim others_are_untouched(old @memory, @memory, start)

  var next = start
  loop {
    invariant has_same_lives(old @memory, @memory)
    invariant keeps_bytes(old @memory, @memory, none)

    byte = number_for(:output, @load(next, :byte, line))
    if byte == 0 { return }
    @output.push(u8(byte))
    next.address += 1
  }
}
