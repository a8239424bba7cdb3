// Parses statements and declarations.
part of parser

pub fn parse(text: Str) -> List<Declaration> {
  var parser = Parser { tokens: lexer.tokens(text) }, declarations = List<Declaration>()
  while parser.next().kind is not :end {
    declaration = parser.declaration() catch TooDeep {} {
      fail mistake(parser.next().span, "this is nested too deeply")
    }

    declarations.push(declaration)
  }

  declarations
}

fn Parser.declaration(edit self) -> Declaration {
  if @eat("struct") {
    name = @name()
    return :structure(name, @members("\{", "}"))
  }

  if @eat("const") {
    name = @name()
    @consume("=")
    value = @expression()
    @end_statement()
    return :constant(name, value)
  }

  if @eat("var") {
    variable = @variable()
    @end_statement()
    return :global(variable)
  }

  if not @eat("fn") { fail @expected("`fn`, `struct`, `const` or `var`") }
  name = @name()
  parameters = @members("(", ")")
  returns: TypeSyntax? = if @eat("->") { @type_syntax() } else { none }
  :function(Function { name, parameters, returns, body: @block() })
}

fn Parser.members(edit self, open: Str, close: Str) -> List<Member> {
  @consume(open)
  var members = List<Member>()
  while @has_item(close, members.is_empty()) {
    name = @name()
    @consume(":")
    members.push(Member { name, declared: @type_syntax() })
  }

  members
}

fn Parser.variable(edit self) -> Variable {
  name = @name()
  declared: TypeSyntax? = if @eat(":") { @type_syntax() } else { none }
  initializer: Expr? = if @eat("=") { @initializer() } else { none }
  Variable { name, declared, initializer }
}

// A missing semicolon is reported where it belongs, and not at the next line's first token.
fn Parser.end_statement(edit self) {
  if not @eat(";") {
    fail mistake(@tokens[@at - 1].span, "expected `;` after this")
  }
}

fn Parser.block(edit self) -> Block {
  max_depth max_nesting

  @consume("\{")
  var statements = List<Statement>()
  while not @eat("}") {
    if @next().kind is :end { fail @expected("`}`") }
    first = @next().span
    kind = @statement()
    statements.push(Statement { span: @since(first), kind })
  }

  Block { statements, close: @tokens[@at - 1].span }
}

fn Parser.statement(edit self) -> StatementKind {
  if @next().text == "\{" { return :block(@block()) }
  if @eat("if") { return @branch() }
  if @eat("for") { return :repeat(@for_loop()) }
  if @eat("while") {
    condition = @expression()
    return :repeat(Loop { start: none, condition, step: none, body: @block() })
  }

  kind: StatementKind = if @eat("break") {
    :break_loop
  } else if @eat("continue") {
    :continue_loop
  } else if @eat("return") {
    :leave(if @next().text == ";" { none } else { @expression() })
  } else {
    @simple_statement().kind
  }

  @end_statement()
  kind
}

fn Parser.branch(edit self) -> StatementKind {
  var arms = List<Arm>()
  loop {
    condition = @expression()
    arms.push(Arm { condition, body: @block() })
    if not @eat("else") { return :branch(arms, none) }
    if not @eat("if") { return :branch(arms, @block()) }
  }
}

fn Parser.for_loop(edit self) -> Loop {
  start: Statement? = if @next().text == ";" { none } else { @simple_statement() }
  @end_statement()
  condition: Expr? = if @next().text == ";" { none } else { @expression() }
  @end_statement()
  if @next().text == "var" { fail @expected("an assignment or a call") }
  step: Statement? = if @next().text == "\{" { none } else { @simple_statement() }
  Loop { start, condition, step, body: @block() }
}

// A variable, an assignment or a call, without its semicolon.
fn Parser.simple_statement(edit self) -> Statement {
  first = @next().span
  kind: StatementKind = if @eat("var") { :variable(@variable()) } else { @assignment_or_call() }
  Statement { span: @since(first), kind }
}

fn Parser.assignment_or_call(edit self) -> StatementKind {
  target = @expression()
  if @eat("=") { return :assign(target, none, @expression()) }
  for operator in Operator.all {
    if not operator.is_comparison() and @eat("{operator.symbol}=") {
      return :assign(target, operator, @expression())
    }
  }

  :call(name, arguments) =
    target.form else fail mistake(target.span, "only a call or an assignment can be a statement")

  :call(name, arguments)
}
