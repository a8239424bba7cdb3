// Compiles calls.
part of compiler

// The built-in functions. `alloc` and `sizeof` take a type, so they're keywords instead. `print`
// and `write` take any number of arguments.
table Builtin | argument_count: Int? | shares_name: Bool {
  print       | none                 | false
  write       | none                 | false
  put         | 1                    | false
  realloc     | 2                    | true
  free        | 1                    | false
  memcopy     | 3                    | false
  memfill     | 3                    | false
  exit        | 0                    | false
}

// No function may have a built-in one's name, and a global or a constant may only if `shares_name`
// says so. Variables, parameters, structures and fields always may.
fn clashes_with_builtin(name: Str, meaning: Meaning) -> Bool {
  Builtin.from_name(name) is some(builtin) and (meaning is :routine(_) or not builtin.shares_name)
}

// Returns the type of the result, if one is pushed.
fn Compiler.call(edit self, name: Name, arguments: [Expr], span: Span) -> Type? {
  if Builtin.from_name(name.text) is some(builtin) {
    return @builtin(builtin, name, arguments, span)
  }

  some(:routine(index)) =
    @names.get(name.text) else fail mistake(name.span, "there's no function named `{name.text}`")

  routine = @program.routines[index]
  check_count(name, arguments, routine.parameters.size)
  for at, argument in arguments { @value_as(argument, routine.parameters[at]) }
  @emit(:call(index), span)
  routine.returns
}

fn check_count(name: Name, arguments: [Expr], count: Int) {
  if arguments.size != count {
    fail mistake(
      name.span,
      "`{name.text}` takes {count.with_noun("argument")}, but it's given {arguments.size}",
    )
  }
}

fn Compiler.builtin(
  edit self,
  builtin: Builtin,
  name: Name,
  arguments: [Expr],
  span: Span,
) -> Type? {
  if builtin.argument_count is some(count) { check_count(name, arguments, count) }
  var returns: Type? = none
  op: Op = match builtin {
    :print | :write => {
      var formats = List<Format>()
      for argument in arguments { formats.push(@printable(argument)) }
      :print(formats, builtin is :print)
    }
    :put => {
      @number(arguments[0])
      :print([:character], false)
    }
    :realloc => {
      item = @pointer(arguments[0])
      @number(arguments[1])
      returns = :pointer(item)
      :reallocate(@site("", item, span))
    }
    :free => {
      @any_pointer(arguments[0])
      :free
    }
    :memcopy => {
      @any_pointer(arguments[0])
      @any_pointer(arguments[1])
      @number(arguments[2])
      :copy_bytes
    }
    :memfill => {
      @any_pointer(arguments[0])
      @number(arguments[1])
      @number(arguments[2])
      :fill
    }
    :exit => :exit
  }

  @emit(op, span)
  returns
}

fn Compiler.any_pointer(edit self, argument: Expr) {
  found = @value(argument)
  if found is not :pointer(_) | :null { fail mismatch(argument.span, "a pointer", found) }
}

fn Compiler.printable(edit self, argument: Expr) -> Format {
  found = @value(argument)
  match found {
    :number(_) => :decimal
    :pointer(:number(:byte)) => :text
    :pointer(_) | :null => :address
    :array(..) | :structure(_) => fail mismatch(argument.span, "a number or a pointer", found)
  }
}
