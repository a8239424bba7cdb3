// Compiles calls.
part of compiler

type Builtin = print | write | put | exit

// Returns the type of the result, if one is pushed.
fn Compiler.call(edit self, name: Name, arguments: [Expr], span: Span) -> Type? {
  if Builtin.from_name(name.text) is some(builtin) {
    @builtin(builtin, name, arguments, span)
    return none
  }

  some(:routine(index)) =
    @names.get(name.text) else fail mistake(name.span, "there's no function named `{name.text}`")

  routine = @program.routines[index]
  check_count(name, arguments, routine.parameters.size)
  for at, argument in arguments { @value_as(argument, routine.parameters[at]) }
  @emit(:call(index), span)
  routine.returns
}

fn check_count(name: Name, arguments: [Expr], count: Int) {
  if arguments.size != count {
    fail mistake(
      name.span,
      "`{name.text}` takes {count.with_noun("argument")}, but it's given {arguments.size}",
    )
  }
}

fn Compiler.builtin(edit self, builtin: Builtin, name: Name, arguments: [Expr], span: Span) {
  match builtin {
    :print | :write => {
      var formats = List<Format>()
      for argument in arguments { formats.push(@printable(argument)) }
      @emit(:print(formats, builtin is :print), span)
    }
    :put => {
      check_count(name, arguments, 1)
      @number(arguments[0])
      @emit(:print([:character], false), span)
    }
    :exit => {
      check_count(name, arguments, 0)
      @emit(:exit, span)
    }
  }
}

fn Compiler.printable(edit self, argument: Expr) -> Format {
  @number(argument)
  :decimal
}
