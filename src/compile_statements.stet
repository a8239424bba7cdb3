// Compiles statements, each of which leaves the stack of values as it found it.
part of compiler

fn Compiler.block(edit self, block: Block) {
  for statement in block.statements {
    @statement(statement) catch TooDeep {} { fail too_deep(statement.span) }
  }
}

fn Compiler.statement(edit self, statement: Statement) {
  span = statement.span
  match statement.kind {
    :call(name, arguments) => @call(name, arguments, span)
    else => fail mistake(span, "this isn't supported yet")
  }
}
