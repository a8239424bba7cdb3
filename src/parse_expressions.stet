// Parses types and expressions.
part of parser

fn Parser.type_syntax(edit self) -> TypeSyntax {
  max_depth max_nesting

  if @eat("*") { return :pointer(@type_syntax()) }
  if @eat("[") {
    count = @expression()
    @consume("]")
    return :array(count, @type_syntax())
  }

  if @next().kind is not :name { fail @expected("a type") }
  :named(@name())
}

// Parses operands that are joined by operators of at least this precedence.
fn Parser.expression(edit self, precedence: Int = 0) -> Expr {
  max_depth max_nesting

  first = @next().span
  var left = @operand()
  while @eat("as") {
    target = @type_syntax()
    left = Expr { span: @since(first), form: :cast(left, target) }
  }

  loop {
    if Logical.all.first_where(each => each.symbol == @next().text) is some(logical) {
      if logical.precedence < precedence { return left }
      @at += 1
      right = @expression(logical.precedence + 1)
      left = Expr { span: @since(first), form: :logical(logical, left, right) }
    } else if Operator.all.first_where(each => each.symbol == @next().text) is some(operator) {
      if operator.precedence < precedence { return left }
      @at += 1
      right = @expression(operator.precedence + 1)
      left = Expr { span: @since(first), form: :binary(operator, left, right) }
    } else {
      return left
    }
  }
}

fn Parser.operand(edit self) -> Expr {
  max_depth max_nesting

  first = @next().span
  for unary in Unary.all {
    if @eat(unary.symbol) {
      inner = @operand()
      return Expr { span: @since(first), form: :unary(unary, inner) }
    }
  }

  var form = @primary()
  loop {
    inner = Expr { span: @since(first), form }
    if @eat("[") {
      form = :index(inner, @expression())
      @consume("]")
    } else if @eat(".") {
      form = :field(inner, @name())
    } else if @next().text == "->" {
      fail mistake(@next().span, "write `.` for a field, even through a pointer")
    } else {
      return inner
    }
  }
}

fn Parser.primary(edit self) -> Form {
  if @next().kind is :name {
    name = @name()
    if not @eat("(") { return :name(name.text) }
    var arguments = List<Expr>()
    while @has_item(")", arguments.is_empty()) { arguments.push(@expression()) }
    return :call(name, arguments)
  }

  if @eat("null") { return :null }
  if @eat("(") { return @closed(@expression().form) }
  if @eat("sizeof") {
    @consume("(")
    return @closed(:size_of(@type_syntax()))
  }

  if @eat("alloc") {
    @consume("(")
    item = @type_syntax()
    return @closed(:alloc(item, if @eat(",") { @expression() } else { none }))
  }

  literal: Form = match @next().kind {
    :number(number) => :number(number)
    :string(bytes) => :string(bytes)
    else => fail @expected("an expression")
  }

  @at += 1
  literal
}

fn Parser.closed(edit self, take form: Form) -> Form {
  @consume(")")
  form
}

fn Parser.initializer(edit self) -> Expr {
  max_depth max_nesting

  first = @next().span
  if not @eat("\{") { return @expression() }
  var items = List<Expr>()
  while @has_item("}", items.is_empty()) { items.push(@initializer()) }
  Expr { span: @since(first), form: :items(items) }
}
