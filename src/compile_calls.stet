// Compiles calls.
part of compiler

// `print` and `write` take any number of arguments.
table Builtin | argument_count: Int? {
  print       | none
  write       | none
  put         | 1
  free        | 1
  memcopy     | 3
  memfill     | 3
  exit        | 0
}

// Unlike those, this has a result, and a global or a constant may share its name.
const realloc_name = "realloc"

// Returns the type of the result, if one is pushed.
fn Compiler.call(edit self, name: Name, arguments: [Expr], span: Span) -> Type? {
  if Builtin.from_name(name.text) is some(builtin) {
    @builtin(builtin, name, arguments, span)
    return none
  }

  if name.text == realloc_name { return @reallocate(name, arguments, span) }

  some(:routine(index)) =
    @names.get(name.text) else fail mistake(name.span, "there's no function named `{name.text}`")

  routine = @program.routines[index]
  check_count(name, arguments, routine.parameters.size)
  for at, argument in arguments { @value_as(argument, routine.parameters[at]) }
  @emit(:call(index), span)
  routine.returns
}

fn check_count(name: Name, arguments: [Expr], count: Int) {
  if arguments.size != count {
    fail mistake(
      name.span,
      "`{name.text}` takes {count.with_noun("argument")}, but it's given {arguments.size}",
    )
  }
}

fn Compiler.builtin(edit self, builtin: Builtin, name: Name, arguments: [Expr], span: Span) {
  if builtin.argument_count is some(count) { check_count(name, arguments, count) }
  op: Op = match builtin {
    :print | :write => {
      var formats = List<Format>()
      for argument in arguments { formats.push(@printable(argument)) }
      :print(formats, builtin is :print)
    }
    :put => {
      @number(arguments[0])
      :print([:character], false)
    }
    :free => {
      @any_pointer(arguments[0])
      :free
    }
    :memcopy => {
      @any_pointer(arguments[0])
      @any_pointer(arguments[1])
      @number(arguments[2])
      :copy_bytes
    }
    :memfill => {
      @any_pointer(arguments[0])
      @number(arguments[1])
      @number(arguments[2])
      :fill
    }
    :exit => :exit
  }

  @emit(op, span)
}

fn Compiler.any_pointer(edit self, argument: Expr) {
  found = @value(argument)
  if found is not :pointer(_) | :null { fail mismatch(argument.span, "a pointer", found) }
}

fn Compiler.printable(edit self, argument: Expr) -> Format {
  found = @value(argument)
  match found {
    :number(_) => :decimal
    :pointer(:number(:byte)) => :text
    :pointer(_) | :null => :address
    :array(..) | :structure(_) => fail mismatch(argument.span, "a number or a pointer", found)
  }
}
