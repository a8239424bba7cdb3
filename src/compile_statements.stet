// Compiles statements, each of which leaves the stack of values as it found it.
part of compiler

// A local variable's slot is its position in the compiler's list of them.
data Local { name: Text, type: Type }

// The jumps out of a loop's body, which all end the variables from `first_slot` on.
data LoopExits { first_slot: Int, breaks: List<Int> = [], continues: List<Int> = [] }

// Returns what to pass to `close_scope`.
fn Compiler.open_scope(edit self) -> Int { replace(edit @scope_start, @locals.size) }

fn Compiler.close_scope(edit self, outer_start: Int, close: Span) {
  @end_locals(@scope_start, close)
  @locals.truncate(@scope_start)
  @scope_start = outer_start
}

fn Compiler.end_locals(edit self, first_slot: Int, span: Span) {
  if @locals.size > first_slot { @emit(:end_locals(first_slot), span) }
}

fn Compiler.block(edit self, block: Block) {
  outer_start = @open_scope()
  @statements(block.statements)
  @close_scope(outer_start, block.close)
}

fn Compiler.statements(edit self, statements: [Statement]) {
  for statement in statements {
    @statement(statement) catch TooDeep {} { fail too_deep(statement.span) }
  }
}

fn Compiler.statement(edit self, statement: Statement) {
  max_depth max_nesting

  span = statement.span
  match statement.kind {
    :variable(variable) => @local_variable(variable)
    :assign(target, operator, value) => @assign(target, operator, value, span)
    :call(name, arguments) => if @call(name, arguments, span) is not none { @emit(:discard, span) }
    :block(block) => @block(block)
    :branch(arms, otherwise) => @branch(arms, otherwise)
    :repeat(looped) => @repeat(looped)
    :break_loop | :continue_loop => @leave_body(statement.kind is :break_loop, span)
    :leave(value) => @leave(value, span)
  }
}

// Some bytes of a new variable that its initializer gives.
data InitialPart { offset: Int, shape: Shape }

// Pushes a value for each part of the variable that's initialized, and returns the variable's type.
fn Compiler.initializer(edit self, variable: Variable, edit parts: List<InitialPart>) -> Type {
  if variable.declared is some(declared) {
    type = @resolve(declared)
    if variable.initializer is some(initializer) {
      @initial_parts(initializer, type, 0, edit parts)
    }

    return type
  }

  initializer =
    variable.initializer else fail mistake(variable.name.span, "a variable needs a type or a value")

  type = @value(initializer)
  if type is :null {
    fail mistake(variable.name.span, "a variable that starts as null needs a type")
  }

  // Each `var b = &a;` adds a level that the parser can't see.
  if type.levels() > max_nesting {
    fail mistake(variable.name.span, "this variable's type is nested too deeply")
  }

  parts.push(InitialPart { offset: 0, shape: @shape(type) })
  type
}

fn Compiler.initial_parts(
  edit self,
  expr: Expr,
  type: Type,
  offset: Int,
  edit parts: List<InitialPart>,
) {
  max_depth max_nesting

  match (expr.form, type) {
    (:items(items), :array(count, item)) => {
      check_item_count(type, count, items.size, expr.span)
      for at, each in items {
        @initial_parts(each, item, offset + at * @size(item), edit parts)
      }
    }
    (:items(items), :structure(name)) => {
      fields = copy @program.layouts.structure(name).fields
      check_item_count(type, fields.size, items.size, expr.span)
      for at, field in fields {
        @initial_parts(items[at], field.type, offset + field.offset, edit parts)
      }
    }
    else => {
      @value_as(expr, type)
      parts.push(InitialPart { offset, shape: @shape(type) })
    }
  }
}

fn check_item_count(type: Type, needed: Int, given: Int, span: Span) {
  if given != needed {
    fail mistake(span, "`{type.spelling()}` needs {needed.with_noun("item")}, but this has {given}")
  }
}

// Stores those values in the variable whose address `locate` pushes.
fn Compiler.initialize(edit self, locate: Op, parts: [InitialPart], span: Span) {
  for each in reverse parts {
    @emit(locate, span)
    @emit(:initialize(each.offset, each.shape), span)
  }
}

// The initializer comes first, so it can't see the variable that it's for.
fn Compiler.local_variable(edit self, variable: Variable) {
  var parts = List<InitialPart>()
  type = @initializer(variable, edit parts)
  slot = @declare(variable.name, type)
  @initialize(:local(slot), parts, variable.name.span)
}

fn Compiler.declare(edit self, name: Name, type: Type) -> Int {
  if @locals[@scope_start..].any(local => local.name == name.text) {
    fail mistake(name.span, "`{name.text}` is already declared in this block")
  }

  @emit(:declare(@site(name.text, type, name.span)), name.span)
  @locals.push(Local { name: name.text, type })
  @locals.size - 1
}

fn Compiler.assign(edit self, target: Expr, operator: Operator?, value: Expr, span: Span) {
  type = @place(target)
  if operator is some(compound) {
    @emit(:duplicate, span)
    current = @load(stored(type), target.span)
    check_fits(@binary(compound, current, value, span), type, span)
  } else {
    @value_as(value, type)
  }

  @emit(:store(@shape(type)), target.span)
}

fn Compiler.branch(edit self, arms: [Arm], otherwise: Block?) {
  var to_end = List<Int>()
  for arm in arms {
    to_next = @jump_unless(arm.condition)
    @block(arm.body)
    to_end.push(@jump(arm.body.close))
    @land(to_next)
  }

  if otherwise is some(block) { @block(block) }
  for jump in to_end { @land(jump) }
}

fn Compiler.repeat(edit self, looped: Loop) {
  outer_start = @open_scope()
  if looped.start is some(start) { @statement(start) }

  top = @here()
  var exits = LoopExits { first_slot: @locals.size }
  if looped.condition is some(condition) { exits.breaks.push(@jump_unless(condition)) }
  @loops.push(exits)
  @block(looped.body)
  exits = @loops.remove(@loops.size - 1)

  for jump in exits.continues { @land(jump) }
  if looped.step is some(step) { @statement(step) }
  @emit(:jump(top), looped.body.close)

  for jump in exits.breaks { @land(jump) }
  @close_scope(outer_start, looped.body.close)
}

fn Compiler.leave_body(edit self, is_break: Bool, span: Span) {
  first_slot = @loops.last()?.first_slot else fail mistake(span, "this isn't inside a loop")
  @end_locals(first_slot, span)
  jump = @jump(span)
  edit exits = @loops[@loops.size - 1]
  if is_break { exits.breaks.push(jump) } else { exits.continues.push(jump) }
}

fn Compiler.leave(edit self, value: Expr?, span: Span) {
  if copy @returns is some(returns) {
    given = value else fail mistake(span, "this has to return `{returns.spelling()}`")
    @value_as(given, returns)
    @narrow(returns, span)
  } else if value is some(given) {
    fail mistake(given.span, "this function has no result")
  }

  @emit(:leave, span)
}
