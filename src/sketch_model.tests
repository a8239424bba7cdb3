// Says what a sketched program should print and report, by the rules in README.md and NOTES.md. It
// shares no code with the tool. It has no addresses and forgets nothing, and it works in words of
// eight bytes, since model.tests covers single bytes.
import ./helpers { Reported }
import ./leak_model { Expected, Graph, Ledger, Node }
import ./sketch { Expr, Line, Name, Place, Routine, after, end_of }

// `fields` has the index of each array field that a pointer came through.
data Spot { object: Int, index: Int, fields: List<Int> = [] }
type Word = unset(began: Spot) | number(Int) | pointer(Spot)
data Value { words: List<Word>, read_from: Int? = none }

data Use { line: Int, verb: Text, is_partial: Bool, index: Int, words: Int }

data Object {
  name: Text,
  words: List<Word>,
  created: Int,
  created_in: List<Text>,
  uses: List<Use> = [],
  ended: Int? = none,
  freed_in: List<Text> = [],
}

fn Object.is_block(self) -> Bool { @name.starts_with("block") }

fn Object.ending(self) -> Str {
  if @is_block() { "freed" } else { "out of scope" }
}

// The report that a run should stop with. It has to draw those objects, and contain the phrase.
pub data Invalid { line: Int, title: Text, objects: List<Int>, phrase: Text = "" }

// The run depends on an address or goes on for too long, so the model can't say how it ends.
pub type Unknown {}

// The program has called `exit()`.
pub type Exited {}

const max_statements = 400
const max_calls = 5

pub type Model {
  pub readonly printed: Text = "",
  pub readonly reached: Set<Int> = Set(),  // The positions of the lines that the run came to.
  pub readonly calls: List<Text> = [],     // Those that haven't returned, as a report lists them.
  objects: List<Object> = [],
  globals: Map<Name, Int> = Map(),
  scope: List<(Name, Int)> = [],  // The running function's variables.
  statements_run: Int = 0,
  waiting: List<Value> = [],     // Those that have been worked out and not yet used.
  gone: Map<Int, Text> = Map(),  // How a pointer to each block has gone in this step.
  ledger: Ledger = Ledger.new(),
}

pub fn Model.new() -> Model { Model {} }

// The globals come first, and then the functions.
pub fn Model.run(edit self, lines: [Line]) {
  for at, line in lines {
    :declare(name, initial) = line else break
    values = @evaluate_all(lines, initial, at + 1)
    @globals[name] = @create_variable("global", name, values, at + 1)
  }

  _ = @run_function(lines, :main, [])
}

fn Model.call(edit self, lines: [Line], routine: Routine, arguments: [Value], line: Int) -> Value {
  if @calls.size == max_calls { fail Unknown {} }
  @calls.insert(0, "in {routine.name}, called at line {line}")
  returned = @run_function(lines, routine, arguments)
  _ = @calls.remove(0)
  returned
}

fn Model.run_function(edit self, lines: [Line], routine: Routine, arguments: [Value]) -> Value {
  first = lines.find(:function(routine)) else panic("a program has every function")
  callers_scope = replace(edit @scope, [])
  for at, name in routine.parameters() { @declare(name, [arguments[at]], first + 1) }
  jump = @run_block(lines, first)
  @end_variables(0, jump?.line else end_of(lines, first) + 1)
  @scope = callers_scope
  if jump?.exit is some(:returned(value)) { value } else { Value { words: [] } }
}

// How a statement was left, if it didn't go on to the next one.
type Exit = broke | continued | returned(Value)
data Jump { exit: Exit, line: Int }

fn Model.run_block(edit self, lines: [Line], opener: Int) -> Jump? {
  outer = @scope.size
  var at = opener + 1, jump: Jump? = none
  while jump is none {
    @reached.add(at)
    if lines[at].closes() { break }
    jump = @run_statement(lines, at)
    at = after(lines, at)
  }

  @end_variables(outer, jump?.line else at + 1)
  jump
}

fn Model.end_variables(edit self, first: Int, line: Int) {
  for (_, object) in reverse @scope.split_off(first) {
    @end(object, line)
    @end_step(0, line)
  }
}

fn Model.run_statement(edit self, lines: [Line], at: Int) -> Jump? {
  @count_statement()
  line = at + 1
  match lines[at] {
    :declare(name, initial) => @declare(name, @evaluate_all(lines, initial, line), line)
    :assign(place, value) => {
      pointer = @locate(lines, place, line)
      @put(pointer, @evaluate(lines, value, line).words, line)
      @keep(1)
      @end_step(1, line)
    }
    :add_to(place, value) => {
      pointer = @locate(lines, place, line)
      earlier = @get(pointer, 1, line)
      @put(pointer, sum(earlier, @evaluate(lines, value, line)).words, line)
      @end_step(2, line)
    }
    :print(value) => {
      :number(number) = known(@use_up(lines, value, line), line) else fail Unknown {}
      @printed.add("{number}\n")
    }
    :free(pointer) => {
      @free(@evaluate(lines, pointer, line), line)
      @end_step(1, line)
    }
    :copy_words(to, from, count) => {
      pointers = @evaluate_all(lines, [to, from], line)
      for pointer in pointers { _ = known(pointer, line) }
      @put(pointers[0], @get(pointers[1], count, line).words, line)
      @end_step(2, line)
    }
    :evaluate(call) => _ = @use_up(lines, call, line)
    :leave(none) => return Jump { exit: :returned(Value { words: [] }), line }
    :leave(some(value)) => return Jump { exit: :returned(@evaluate(lines, value, line)), line }
    :exit => fail Exited {}
    :break_loop => return Jump { exit: :broke, line }
    :continue_loop => return Jump { exit: :continued, line }
    :block => return @run_block(lines, at)
    :branch(condition) => {
      if is_true(@use_up(lines, condition, line), line) { return @run_block(lines, at) }
      if lines[end_of(lines, at)] is :otherwise { return @run_block(lines, end_of(lines, at)) }
    }
    :count_to_two | :repeat(_) => return @run_loop(lines, at)
    :function(_) | :otherwise | :close => panic("this doesn't begin a statement")
  }

  none
}

fn Model.count_statement(edit self) {
  @statements_run += 1
  if @statements_run > max_statements { fail Unknown {} }
}

fn Model.run_loop(edit self, lines: [Line], at: Int) -> Jump? {
  line = at + 1
  outer = @scope.size
  has_counter = lines[at] is :count_to_two
  if has_counter { @declare(:i, [@evaluate(lines, :number(0), line)], line) }
  while @goes_around(lines, at) {
    @count_statement()
    jump = @run_block(lines, at)
    if jump?.exit == :broke { break }
    if jump is some(left) and left.exit is :returned(_) {
      @end_variables(outer, left.line)
      return left
    }

    if has_counter {
      counter = @variable(:i)
      @put(counter, sum(@get(counter, 1, line), number(1)).words, line)
    }
  }

  @end_variables(outer, end_of(lines, at) + 1)
  none
}

fn Model.goes_around(edit self, lines: [Line], at: Int) -> Bool {
  line = at + 1
  if lines[at] is :repeat(condition) { return is_true(@use_up(lines, condition, line), line) }
  :number(count) = known(@get(@variable(:i), 1, line), line) else fail Unknown {}
  count < 2
}

fn Model.evaluate_all(edit self, lines: [Line], exprs: [Expr], line: Int) -> List<Value> {
  var values = List<Value>()
  for expr in exprs { values.push(@evaluate(lines, expr, line)) }
  values
}

fn Model.use_up(edit self, lines: [Line], expr: Expr, line: Int) -> Value {
  value = @evaluate(lines, expr, line)
  @end_step(1, line)
  value
}

// The value is left waiting.
fn Model.evaluate(edit self, lines: [Line], expr: Expr, line: Int) -> Value {
  first_operand = @waiting.size
  @replace_operands(first_operand, @work_out(lines, expr, line), line)
}

fn Model.replace_operands(edit self, first: Int, value: Value, line: Int) -> Value {
  @waiting.insert(first, value)
  @end_step(@waiting.size - first - 1, line)
  value
}

fn Model.work_out(edit self, lines: [Line], expr: Expr, line: Int) -> Value {
  match expr {
    :number(given) => number(given)
    :null => number(0)
    :read(place) => {
      pointer = @locate(lines, place, line)
      @get(pointer, width(place), line)
    }
    :address_of(place) => @locate(lines, place, line)
    :allocate(type, count) => @allocate(type.words * count, line)
    :reallocate(pointer, item, count) =>
      @reallocate(@evaluate(lines, pointer, line), item.words * count, line)
    :sum(left, right) => sum(@evaluate(lines, left, line), @evaluate(lines, right, line))
    :moved(pointer, count) => moved(@evaluate(lines, pointer, line), count)
    :through_field(pointer) => through_field(@evaluate(lines, pointer, line))
    :is_before(left, right) =>
      is_before(@evaluate(lines, left, line), @evaluate(lines, right, line), line)
    :both(left, right) | :either(left, right) => {
      first = is_true(@use_up(lines, left, line), line)
      if first == (expr is :either(..)) { return number(Int(first)) }
      second = @evaluate(lines, right, line)
      if second.is_unset() { second } else { number(Int(is_true(second, line))) }
    }
    :call(routine, arguments) => @call(lines, routine, @evaluate_all(lines, arguments, line), line)
    :field_of(call, field) => {
      pair = @evaluate(lines, call, line)
      Value { ..pair, words: [pair.words[Int(field)]] }
    }
  }
}

fn width(place: Place) -> Int {
  match place {
    :named(name) => name.type.words
    :item(..) | :field(..) => 1
    :pair_at(_) => 2
  }
}

// A pointer to the place, which is left waiting.
fn Model.locate(edit self, lines: [Line], place: Place, line: Int) -> Value {
  first_operand = @waiting.size
  located = match place {
    :named(name) => @variable(name)
    :item(pointer, index) => moved(@evaluate(lines, pointer, line), index)
    :pair_at(pointer) => @evaluate(lines, pointer, line)
    :field(pair, field) => moved(@locate(lines, pair, line), Int(field))
  }

  @replace_operands(first_operand, located, line)
}

fn Model.variable(self, name: Name) -> Value {
  pointer_to(@scope.last_where(each => each.0 == name)?.1 else @globals[name])
}

fn number(given: Int) -> Value { Value { words: [:number(given)] } }
fn pointer_to(object: Int) -> Value { Value { words: [:pointer(Spot { object, index: 0 })] } }
fn Value.is_unset(self) -> Bool { @words[0] is :unset(_) }

fn Value.sources(self) -> List<Int> {
  if @read_from is some(object) { [object] } else { [] }
}

fn known(value: Value, line: Int) -> Word {
  :unset(began) = value.words[0] else return value.words[0]
  var objects = value.sources()
  objects.push_unique(began.object)
  fail Invalid { line, title: "uninitialized value", objects, phrase: " byte {8 * began.index} " }
}

fn is_true(value: Value, line: Int) -> Bool { known(value, line) != :number(0) }

fn sum(left: Value, right: Value) -> Value {
  match (left.words[0], right.words[0]) {
    (:unset(_), _) => left
    (_, :unset(_)) => right
    (:number(first), :number(second)) => number(first +% second)
    else => fail Unknown {}
  }
}

fn moved(pointer: Value, count: Int) -> Value {
  word: Word = match pointer.words[0] {
    :unset(began) => :unset(began)
    :number(address) => :number(address +% 8 * count)
    :pointer(spot) => :pointer(Spot { ..spot, index: spot.index + count })
  }

  Value { ..pointer, words: [word] }
}

fn through_field(pointer: Value) -> Value {
  :pointer(spot) = pointer.words[0] else return pointer
  Value { ..pointer, words: [:pointer(Spot { ..spot, fields: spot.fields + [spot.index] })] }
}

fn is_before(left: Value, right: Value, line: Int) -> Value {
  objects: List<Int> = match (left.words[0], right.words[0]) {
    (:unset(_), _) => return left
    (_, :unset(_)) => return right
    (:number(first), :number(second)) => return number(Int(first < second))
    (:pointer(first), :pointer(second)) if first.object == second.object =>
      return number(Int(first.index < second.index))
    (:pointer(first), :pointer(second)) => [first.object, second.object]
    (:pointer(spot), :number(_)) | (:number(_), :pointer(spot)) => [spot.object]
  }

  fail Invalid { line, title: "unrelated pointers", objects }
}

fn Model.create(edit self, name: Str, size: Int, line: Int) -> Int {
  object = @objects.size
  words = List.filled_by(size, index => Word.unset(Spot { object, index }))
  @objects.push(Object { name, words, created: line, created_in: @calls })
  object
}

// A list's items are stored from the last to the first.
fn Model.create_variable(edit self, kind: Str, name: Name, values: [Value], line: Int) -> Int {
  object = @create("{kind} `{name.name}`", name.type.words, line)
  for index, value in reverse values { @put(moved(pointer_to(object), index), value.words, line) }
  @keep(values.size)
  object
}

fn Model.declare(edit self, name: Name, values: [Value], line: Int) {
  object = @create_variable("variable", name, values, line)
  @scope.push((name, object))
}

fn follow(pointer: Value, line: Int) -> Spot {
  word = known(pointer, line)
  if word is :pointer(spot) { return spot }
  is_null = word is :number(address) and 0 <= address <= 65_535
  title = if is_null { "null pointer" } else { "pointer with no origin" }
  fail Invalid { line, title, objects: pointer.sources() }
}

fn Model.check_alive(self, spot: Spot, title: Str, line: Int) {
  object = @objects[spot.object]
  if object.ended is some(ended) {
    fail Invalid {
      line,
      title,
      objects: [spot.object],
      phrase: "{object.ending()} at line {ended}.",
    }
  }
}

fn Model.reach(self, pointer: Value, count: Int, line: Int) -> Spot {
  spot = follow(pointer, line)
  object = @objects[spot.object]
  @check_alive(spot, if object.is_block() { "use after free" } else { "use after scope" }, line)
  leaves_field = spot.fields.any(index => index != spot.index or count > 1)
  if leaves_field or spot.index < 0 or spot.index + count > object.words.size {
    phrase = "at offset {8 * spot.index}."
    fail Invalid { line, title: "out of bounds", objects: [spot.object], phrase }
  }

  spot
}

fn Model.get(edit self, pointer: Value, count: Int, line: Int) -> Value {
  Spot { object, index, .. } = @reach(pointer, count, line)
  @objects[object].uses.push(Use { line, verb: "read", is_partial: false, index, words: count })
  Value { words: copy @objects[object].words[index..index + count], read_from: object }
}

fn Model.put(edit self, pointer: Value, words: [Word], line: Int) {
  Spot { object, index, .. } = @reach(pointer, words.size, line)
  is_partial = words.any(word => word is :unset(_))
  @objects[object].uses.push(Use { line, verb: "wrote", is_partial, index, words: words.size })
  for target in targets(@objects[object].words[index..index + words.size]) {
    if target != object and not targets(words).has(target) {
      @lose(target, leak_model.overwritten_in(@objects[object].name))
    }
  }

  for at, word in words { @objects[object].words[index + at] = word }
}

fn Model.free(edit self, pointer: Value, line: Int) {
  if pointer.words[0] == :number(0) { return }
  spot = follow(pointer, line)
  is_block = @objects[spot.object].is_block()
  if is_block { @check_alive(spot, "double free", line) }
  if not is_block or spot.index != 0 {
    fail Invalid { line, title: "invalid free", objects: [spot.object] }
  }

  @end(spot.object, line)
  @objects[spot.object].freed_in = @calls
}

fn Model.allocate(edit self, size: Int, line: Int) -> Value {
  pointer_to(@create("block #{@objects.count(object => object.is_block()) + 1}", size, line))
}

fn Model.reallocate(edit self, pointer: Value, size: Int, line: Int) -> Value {
  @free(pointer, line)
  made = @allocate(size, line)
  :pointer(spot) = pointer.words[0] else return made
  kept = copy @objects[spot.object].words.first_items(size)
  if not kept.is_empty() {
    use = Use { line, verb: "read", is_partial: false, index: 0, words: kept.size }
    @objects[spot.object].uses.push(use)
    @put(made, kept, line)
  }

  made
}

fn targets(words: [Word]) -> List<Int> {
  words.filter_map(word => if word is :pointer(spot) { spot.object } else { none })
}

fn Model.end(edit self, object: Int, line: Int) {
  @objects[object].ended = line
  for target in targets(@objects[object].words) {
    @lose(target, leak_model.ended_with(@objects[object].name))
  }
}

fn Model.lose(edit self, target: Int, how: Str) {
  if @objects[target].is_block() and not @gone.has(target) { @gone[target] = how }
}

// The latest values have been stored.
fn Model.keep(edit self, count: Int) { @waiting.truncate(@waiting.size - count) }

// The step has used up that many of the latest values.
fn Model.end_step(edit self, used: Int, line: Int) {
  for value in @waiting.split_off(@waiting.size - used) {
    for target in targets(value.words) { @lose(target, leak_model.not_kept) }
  }

  if not @gone.is_empty() { @ledger.add_step(@graph(), @gone, line, @calls) }
  @gone.clear()
}

fn Model.graph(self) -> Graph {
  nodes = @objects.map(object => Node {
    name: object.name,
    size: 8 * object.words.size,
    is_live: object.ended is none,
    points_to: targets(object.words),
  })

  Graph { nodes, waiting: @waiting.flat_map(value => targets(value.words)) }
}

// The line that ended the object, if any has.
pub fn Model.ended_at(self, object: Int) -> Int? { @objects[object].ended }

pub fn Model.drawing(self, object: Int) -> Reported { @objects[object].drawing() }

pub fn Model.live_drawings(self) -> List<Reported> {
  @objects.filter(object => object.ended is none).map(object => object.drawing())
}

// The leak report's outline, and its blocks.
pub fn Model.leaks(self) -> (List<Text>, List<Reported>) {
  Expected { outline, blocks } = @ledger.report(@graph())
  reported =
    blocks.map(((at, is_drawn)) => if is_drawn { @drawing(at) } else { @objects[at].listing() })
  (outline, reported)
}

fn Use.is_like(self, other: Use) -> Bool {
  @line == other.line and @verb == other.verb and @is_partial == other.is_partial
}

fn Object.drawing(self) -> Reported {
  var history: List<Text> = ["line {@created}: created"]
  if @is_block() { history.extend(@created_in) }
  for at, use in @uses {
    if @uses[at + 1..].any(later => later.is_like(use)) { continue }
    alike = @uses.filter(each => each.is_like(use))
    first = alike.map(each => 8 * each.index).min() else panic("a use is like itself")
    last = alike.map(each => 8 * (each.index + each.words) - 1).max() else panic("the same")
    times = if alike.size == 1 { "" } else { " {alike.size.with_commas()} times in" }
    note = if use.is_partial { " (not all initialized)" } else { "" }
    history.push("line {use.line}: {use.verb}{times} bytes {first}-{last}{note}")
  }

  if @ended is some(line) { history.push("line {line}: {@ending()}") }
  Reported { name: @name, history: history + @freed_in }
}

fn Object.listing(self) -> Reported {
  lines = Set.of(@uses.map(use => use.line)).keys().sorted().map(line => "{line}")
  noun = if lines.size == 1 { "line" } else { "lines" }
  touched = if lines.is_empty() { "never touched" } else { "touched at {noun} {lines.join(", ")}" }
  Reported { name: @name, history: ["created at line {@created}, {touched}"] }
}

test "the model follows a loop by itself" {
  lines: List<Line> = [
    :declare(:p, []),
    :function(:main),
    :count_to_two,
    :declare(:n, [:read(:named(:i))]),
    :print(:read(:named(:n))),
    :assign(:named(:p), :address_of(:named(:n))),
    :continue_loop,
    :close,
    :print(:read(:item(:read(:named(:p)), 0))),
    :close,
  ]

  var model = Model.new()
  expect model.run(lines) fails Invalid { line: 9, title: "use after scope", objects: [3], .. }
  expect model.printed == "0\n1\n"
  expect model.drawing(3).history == [
    "line 4: created",
    "line 4: wrote bytes 0-7",
    "line 5: read bytes 0-7",
    "line 7: out of scope",
  ]

  ended = helpers.run(sketch.source_of(lines))
  expect ended.printed == model.printed and ended.objects() == [model.drawing(3)]
}
