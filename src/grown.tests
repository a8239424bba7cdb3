// Grows programs at random, and compares what the tool prints and reports with what the model says.
//
// Each new statement goes where the run passes. If that makes the program invalid or exit, the
// reports are compared and it's left out again. So the programs get long, and each one is stopped
// in many ways.
import random { Rng }
import ./helpers { Run, calls_in, run }
import ./machine { Machine }
import ./sketch { Expr, Field, Type, Line, Name, Place, Routine, after, source_of }
import ./sketch_model { Exited, Invalid, Model }

fn pick<T: Copy>(edit rng: Rng, choices: [T]) -> T {
  rng.choice(choices) else panic("there's always a choice")
}

table field_for(type: Type) -> Field? {
  :int                             => :value
  :pointer                         => :link
  :array or :pair or :pair_pointer => none
}

fn some_call(edit rng: Rng, routine: Routine, depth: Int) -> Expr {
  var arguments = List<Expr>()
  for name in routine.parameters() { arguments.push(some_value(edit rng, name.type, depth)) }
  :call(routine, arguments)
}

fn some_place(edit rng: Rng, type: Type, depth: Int) -> Place {
  if field_for(type) is some(field) and rng.chance(0.25) {
    return :field(some_place(edit rng, :pair, depth), field)
  }

  if type is :pair and depth > 0 and rng.chance(0.3) {
    return :pair_at(some_pair_pointer(edit rng, depth - 1))
  }

  if type is :int and depth > 0 and rng.chance(0.5) {
    return :item(some_pointer(edit rng, depth - 1), pick(edit rng, [-1, 0, 0, 0, 0, 0, 1, 1, 2]))
  }

  :named(pick(edit rng, Name.all.filter(name => name.type == type)))
}

fn some_number(edit rng: Rng, depth: Int) -> Expr {
  match rng.below(if depth > 0 { 14 } else { 8 }) {
    0..=2 => :number(rng.below(3))
    8 => :sum(some_number(edit rng, depth - 1), some_number(edit rng, depth - 1))
    9 => :both(some_condition(edit rng, depth - 1), some_condition(edit rng, depth - 1))
    10 => :either(some_condition(edit rng, depth - 1), some_condition(edit rng, depth - 1))
    11 => :is_before(some_pointer(edit rng, depth - 1), some_pointer(edit rng, depth - 1))
    12 => some_call(edit rng, :count, depth - 1)
    13 => :field_of(some_call(edit rng, :build, depth - 1), :value)
    else => :read(some_place(edit rng, :int, depth))
  }
}

fn some_pointer(edit rng: Rng, depth: Int) -> Expr {
  match rng.below(if depth > 0 { 25 } else { 14 }) {
    0..=2 => :address_of(some_place(edit rng, :int, depth))
    3 => :address_of(:named(:a))
    14 | 15 => :allocate(:int, rng.below(4))
    16 => :moved(some_pointer(edit rng, depth - 1), pick(edit rng, [-1, 1]))
    17 => :null
    18 | 19 => some_call(edit rng, :find, depth - 1)
    20 => :field_of(some_call(edit rng, :build, depth - 1), :link)
    21..=23 => :through_field(some_pointer(edit rng, depth - 1))
    24 => :reallocate(some_pointer(edit rng, depth - 1), :int, rng.below(4))
    else => :read(some_place(edit rng, :pointer, depth))
  }
}

fn some_pair(edit rng: Rng, depth: Int) -> Expr {
  if depth > 0 and rng.chance(0.3) { return some_call(edit rng, :build, depth - 1) }
  :read(some_place(edit rng, :pair, depth))
}

fn some_pair_pointer(edit rng: Rng, depth: Int) -> Expr {
  match rng.below(8) {
    0 | 1 => :address_of(some_place(edit rng, :pair, depth))
    2 => :allocate(:pair, rng.below(3))
    3 => :address_of(:pair_at(:read(:named(:r))))
    else => :read(:named(:r))
  }
}

fn some_condition(edit rng: Rng, depth: Int) -> Expr {
  if rng.chance(0.7) { some_number(edit rng, depth) } else { some_pointer(edit rng, depth) }
}

fn some_value(edit rng: Rng, type: Type, depth: Int) -> Expr {
  match type {
    :int => some_number(edit rng, depth)
    :pointer => some_pointer(edit rng, depth)
    :pair => some_pair(edit rng, depth)
    :pair_pointer => some_pair_pointer(edit rng, depth)
    :array => panic("an array is given a list")
  }
}

fn some_declaration(edit rng: Rng, name: Name) -> Line {
  if rng.chance(0.25) { return :declare(name, []) }
  initial: List<Expr> = match name.type {
    :array => [some_number(edit rng, 1), some_number(edit rng, 1)]
    :pair if rng.chance(0.5) => [some_number(edit rng, 1), some_pointer(edit rng, 1)]
    else => [some_value(edit rng, name.type, 2)]
  }

  :declare(name, initial)
}

// The positions of the lines that open the blocks around this one, outermost first.
fn openers(lines: [Line], position: Int) -> List<Int> {
  var open = List<Int>()
  for at, line in lines[..position] {
    if line.closes() { _ = open.pop() }
    if line.opens() { open.push(at) }
  }

  open
}

fn undeclared_names(lines: [Line], opener: Int) -> List<Name> {
  var taken = List<Name>(), at = opener + 1
  if lines[opener] is :function(routine) { taken = routine.parameters() }
  while not lines[at].closes() {
    if lines[at] is :declare(name, _) { taken.push(name) }
    at = after(lines, at)
  }

  Name.all.filter(name => not taken.has(name))
}

// A variable, and a pointer to it that may outlive it.
fn some_escape(edit rng: Rng) -> List<Line> {
  name = pick(edit rng, [Name.m, :n, :a, :t])
  target = some_place(edit rng, if name.type is :pair { :pair_pointer } else { :pointer }, 1)
  [some_declaration(edit rng, name), :assign(target, :address_of(:named(name)))]
}

// Puts a new block in front of the one that `r` points to, and sometimes makes them a ring.
fn some_link(edit rng: Rng) -> List<Line> {
  pair = Place.pair_at(:read(:named(:r)))
  var lines: List<Line> = [
    :assign(:named(:p), :address_of(:field(pair, :value))),
    :assign(:named(:r), :allocate(:pair, 1)),
    :assign(:field(pair, :link), :address_of(:field(pair, :value))),
  ]
  if rng.chance(0.5) {
    lines.push(:copy_words(:read(:named(:p)), :read(:field(pair, :link)), 2))
  }

  lines + [Line.assign(:field(pair, :link), :read(:named(:p)))]
}

// The result usually replaces the old pointer.
fn some_resize(edit rng: Rng) -> Line {
  (type, item) = pick(edit rng, [(Type.pointer, Type.int), (:pair_pointer, :pair)])
  place = some_place(edit rng, type, 1)
  resized = Expr.reallocate(:read(place), item, rng.below(4))
  if rng.chance(0.8) { :assign(place, resized) } else { :evaluate(resized) }
}

fn some_jump(edit rng: Rng, routine: Routine, is_in_loop: Bool) -> List<Line> {
  if is_in_loop and rng.chance(0.8) { return [pick(edit rng, [Line.break_loop, :continue_loop])] }

  // Leaving `main` would keep the rest of the program from running.
  if routine is :main { return [] }
  [:leave(if routine.returns is some(type) { some_value(edit rng, type, 1) } else { none })]
}

fn some_block(edit rng: Rng, routine: Routine, is_in_loop: Bool) -> List<Line> {
  var body: List<Line> = if rng.chance(0.6) { some_escape(edit rng) } else { [] }
  condition = some_condition(edit rng, 2)
  opener = pick(edit rng, [
    Line.block,
    :branch(condition),
    :branch(condition),
    :count_to_two,
    :repeat(condition),
  ])
  if rng.chance(0.4) {
    body.append(some_jump(edit rng, routine, is_in_loop or opener is :count_to_two))
  }

  if opener is :repeat(_) { body.push(:break_loop) }
  if opener is :branch(_) and rng.chance(0.5) { body.push(:otherwise) }
  body.insert(0, opener)
  body.push(:close)
  body
}

// The lines of a statement that would compile at this position.
fn some_statement(edit rng: Rng, lines: [Line], position: Int) -> List<Line> {
  around = openers(lines, position)
  :function(routine) = lines[around[0]] else panic("a statement is in a function")
  match rng.below(29) {
    0..=3 => {
      name = rng.choice(undeclared_names(lines, around[around.size - 1])) else return []
      [some_declaration(edit rng, name)]
    }
    4..=6 =>
      some_block(edit rng, routine, around.any(at => lines[at] is :count_to_two | :repeat(_)))
    7..=9 => [:print(some_number(edit rng, 2))]
    10 | 11 => [:free(some_value(edit rng, pick(edit rng, [Type.pointer, :pair_pointer]), 1))]
    12 => [:add_to(some_place(edit rng, :int, 2), some_number(edit rng, 1))]
    13 => [:copy_words(some_pointer(edit rng, 1), some_pointer(edit rng, 1), rng.between(1, 2))]
    14 | 15 => [:evaluate(some_call(edit rng, pick(edit rng, Routine.all[1..]), 1))]
    16 | 17 => [:exit]
    18 => some_link(edit rng)
    19 | 20 => [some_resize(edit rng)]
    else => {
      type = pick(edit rng, [Type.int, :int, :pointer, :pointer, :pair, :pair_pointer])
      [:assign(some_place(edit rng, type, 2), some_value(edit rng, type, 2))]
    }
  }
}

fn first_program() -> List<Line> {
  [
    :declare(:i, [:number(0)]),
    :declare(:m, []),
    :declare(:n, [:number(1)]),
    :declare(:a, [:number(1), :number(2)]),
    :declare(:p, [:address_of(:named(:a))]),
    :declare(:q, [:allocate(:int, 2)]),
    :declare(:s, [:number(3), :address_of(:named(:n))]),
    :declare(:t, []),
    :declare(:r, [:allocate(:pair, 1)]),
    :function(:visit),
    :close,
    :function(:count),
    :leave(:read(:named(:n))),
    :close,
    :function(:find),
    :leave(:read(:named(:p))),
    :close,
    :function(:build),
    :leave(:read(:named(:s))),
    :close,
    :function(:main),
    :close,
  ]
}

// The chain of calls in a report, with its repeats written out.
fn reported_calls(report: Str) -> List<Text> {
  report.lines().filter(line => line.starts_with("  in ")).flat_map(line => calls_in(line))
}

// Forgetting ended objects mustn't change anything, however often it's done.
fn run_twice(text: Str) -> Run {
  ended = run(text)
  expect (run(text, Machine.new(patience: 0)).seen(), text) == (ended.seen(), text)
  ended
}

// Each comparison has the program's text on both sides, so that a failure shows it.
fn compare_stop(lines: [Line], model: Model, invalid: Invalid) {
  text = source_of(lines)
  ended = run_twice(text)
  expect (ended.report.cut('\n').0, ended.printed, text)
    == ("a.tet:{invalid.line}: {invalid.title}", model.printed, text)

  expect (reported_calls(ended.report), text) == (model.calls, text)

  // The model has no addresses, so it can't say which live object is drawn for having the same
  // ones.
  var drawn = ended.objects()
  if ended.report.contains("← the same addresses") and drawn.size > invalid.objects.size {
    neighbor = drawn.remove(drawn.size - 1)
    expect (model.live_drawings().has(neighbor), text) == (true, text)
  }

  expect (drawn, text) == (invalid.objects.map(object => model.drawing(object)), text)
  expect (ended.report.contains(invalid.phrase), text) == (true, text)
}

fn compare_exit(lines: [Line], model: Model) {
  text = source_of(lines)
  ended = run_twice(text)
  expect (ended.printed, (ended.outline(), ended.objects()), text)
    == (model.printed, model.leaks(), text)
  expect ended.report.is_empty() or ended.report.starts_with("a.tet: memory leak: ")
}

// What a stop was, and for a variable that had ended, how it ended.
fn kind_of(lines: [Line], model: Model, invalid: Invalid) -> Text {
  if invalid.title != "use after scope" { return invalid.title }
  line = model.ended_at(invalid.objects[0]) else panic("it has ended")
  match lines[line - 1] {
    :break_loop => "use after break"
    :continue_loop => "use after continue"
    :leave(_) => "use after return"
    else => "use after the end of a block"
  }
}

const statements_tried = 200

// What became of each leak, without its names and numbers.
fn fates_in(model: Model) -> List<Text> {
  model.leaks().0.filter(line => line.starts_with("#")).map(entry => {
    entry.words().filter(word => word[0] is not '#' | '`').join(" ")
  })
}

// Returns the kinds of stop and of leak that were compared.
fn grow_and_compare(seed: Int) -> List<Text> {
  var rng = random.new(seed), lines = first_program(), model = Model.new(), kinds = List<Text>()
  model.run(lines)
  for _ in 0..statements_tried {
    position = pick(edit rng, model.reached.keys())
    longer = lines[..position] + some_statement(edit rng, lines, position) + lines[position..]
    var next = Model.new()
    next.run(longer) catch e {
      if e is Invalid(invalid) {
        compare_stop(longer, next, invalid)
        kinds.push(kind_of(longer, next, invalid))
      }

      if e is Exited(_) {
        compare_exit(longer, next)
        kinds.append(fates_in(next))
      }

      continue
    }

    lines = longer
    model = next
  }

  compare_exit(lines, model)
  kinds + fates_in(model)
}

test "the tool agrees with the model on programs that are grown at random" (seed: Int) {
  _ = grow_and_compare(seed)
}

test "the grown programs make every kind of mistake" {
  var kinds = Set<Text>()
  for seed in 0..20 { kinds.extend(grow_and_compare(seed)) }
  expect kinds.keys().sorted() == [
    "double free",
    "invalid free",
    "lost when block was freed with its pointer inside",
    "lost when its pointer was a value that wasn't kept",
    "lost when its pointer was overwritten in block",
    "lost when its pointer was overwritten in global",
    "lost when its pointer was overwritten in variable",
    "lost when variable went out of scope with its pointer inside",
    "lost with block",
    "null pointer",
    "out of bounds",
    "pointer with no origin",
    "reachable from global",
    "reachable from variable",
    "reachable only from a waiting value",
    "uninitialized value",
    "unrelated pointers",
    "use after break",
    "use after continue",
    "use after free",
    "use after return",
    "use after the end of a block",
  ]
}
