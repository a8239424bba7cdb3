// Compiles what's declared at the top level.
part of compiler

// What a name at the top level stands for.
type Meaning = routine(index: Int) | constant(Int) | global(index: Int, type: Type)

// The declarations are compiled in these passes, and within a pass, in the order they're written.
// So a function can use anything, but a constant or a layout only those above it.
type Pass = structure_names | layouts_and_constants | signatures | globals | bodies

pub fn compile(text: Str) -> Program {
  declarations = parser.parse(text)
  var compiler = Compiler {}
  for pass in Pass.all {
    // The code begins with the globals' initializers, and goes on to this.
    if pass is :bodies { compiler.call_main() }
    for declaration in declarations {
      compiler.declaration(pass, declaration) catch TooDeep {} {
        fail too_deep(declaration.name().span)
      }
    }
  }

  compiler.program
}

fn Compiler.declaration(edit self, pass: Pass, declaration: Declaration) {
  match (pass, declaration) {
    (:structure_names, :structure(name, _)) => @structure_names.add(name.text)
    (:layouts_and_constants, :structure(name, members)) => @add_structure(name, members)
    (:layouts_and_constants, :constant(name, value)) => @define(name, :constant(@constant(value)))
    (:signatures, :function(function)) => @add_routine(function)
    (:globals, :global(variable)) => @add_global(variable)
    (:bodies, :function(function)) => @function(function)
    else => {}
  }
}

fn Compiler.define(edit self, name: Name, meaning: Meaning) {
  if @names.has(name.text) or clashes_with_builtin(name.text, meaning) {
    fail already_defined(name)
  }

  @names[name.text] = meaning
}

fn already_defined(name: Name) -> Mistake { mistake(name.span, "`{name.text}` is already defined") }

fn Compiler.add_structure(edit self, name: Name, members: [Member]) {
  if @program.layouts.has(name.text) or Number.from_name(name.text) is not none {
    fail already_defined(name)
  }

  if members.is_empty() {
    fail mistake(name.span, "a structure needs at least one field")
  }

  var seen = Set<Text>()
  for member in members {
    if seen.has(member.name.text) { fail already_defined(member.name) }
    seen.add(member.name.text)
  }

  fields = members.map(member => (member.name.text, @resolve(member.declared)))
  @program.layouts.define(name.text, fields)
  if @size(:structure(name.text)) > max_object_size { fail too_large(name.span) }
}

fn Compiler.add_routine(edit self, function: Function) {
  parameters = function.parameters.map(parameter => @resolve(parameter.declared))
  returns = function.returns.map(written => @resolve(written))
  @define(function.name, :routine(@program.routines.size))
  @program.routines.push(Routine {
    name: function.name.text,
    span: function.name.span,
    parameters,
    returns,
  })
}

fn Compiler.add_global(edit self, variable: Variable) {
  var parts = List<InitialPart>()
  type = @initializer(variable, edit parts)
  index = @add_static(@site(variable.name.text, type, variable.name.span), none)
  @define(variable.name, :global(index, type))
  @initialize(:static(index), parts, variable.name.span)
}

fn Compiler.call_main(edit self) {
  some(:routine(index)) = @names.get("main")
    else fail mistake(Span { line: 1, start: 0, end: 0 }, "a program needs a `fn main()`")

  main = @program.routines[index]
  if not main.parameters.is_empty() or main.returns is not none {
    fail mistake(main.span, "`main` has no parameters and no result")
  }

  @emit(:call(index), main.span)
  @emit(:exit, main.span)
}

fn Compiler.function(edit self, function: Function) {
  some(:routine(index)) = @names.get(function.name.text) else panic("it has been added")
  @program.routines[index].entry = @here()
  routine = @program.routines[index]
  @returns = routine.returns

  // Parameters are ordinary variables. Their values are on the stack, with the last on top.
  for slot, parameter in function.parameters {
    _ = @declare(parameter.name, routine.parameters[slot])
  }

  for slot, parameter in reverse function.parameters {
    whole = InitialPart { offset: 0, shape: @shape(routine.parameters[slot]) }
    @initialize(:local(slot), [whole], parameter.name.span)
  }

  @statements(function.body.statements)
  @emit(if routine.returns is none { :leave } else { :missing_result }, function.body.close)
  @locals.clear()
}
