// Compiles expressions, each of which pushes one value.
part of compiler

fn Compiler.value(edit self, expr: Expr) -> Type {
  max_depth max_nesting

  span = expr.span
  match expr.form {
    :number(number) => @push(number, span)
    :unary(unary, inner) => @unary(unary, inner, span)
    :binary(operator, left, right) => @binary(operator, @value(left), right, span)
    :logical(logical, left, right) => @logical(logical, left, right, span)
    else => fail mistake(span, "this isn't supported yet")
  }
}

fn mismatch(span: Span, expected: Str, found: Type) -> Mistake {
  mistake(span, "expected {expected}, but this is `{found.spelling()}`")
}

fn Compiler.number(edit self, expr: Expr) {
  found = @value(expr)
  if found is not :number(_) { fail mismatch(expr.span, "a number", found) }
}

fn Compiler.scalar(edit self, expr: Expr) {
  found = @value(expr)
  if not found.is_scalar() { fail mismatch(expr.span, "a number or a pointer", found) }
}

fn Compiler.push(edit self, number: Int, span: Span) -> Type {
  @emit(:push(number), span)
  int
}

// Applies an operator to the value on the stack and a fixed number.
fn Compiler.apply(edit self, operator: Operator, number: Int, span: Span) {
  @emit(:push(number), span)
  @emit(:binary(operator), span)
}

// The binary operation that does the same as an arithmetic unary one.
table binary_form(unary: Unary) -> (Operator, Int)? {
  :negate                     => (:multiply, -1)
  :invert                     => (:bit_xor, -1)
  :is_zero                    => (:equal, 0)
  :dereference or :address_of => none
}

fn Compiler.unary(edit self, unary: Unary, inner: Expr, span: Span) -> Type {
  (operator, number) = binary_form(unary) else fail mistake(span, "this isn't supported yet")
  if unary is :is_zero { @scalar(inner) } else { @number(inner) }
  @apply(operator, number, span)
  int
}

// The left operand is already on the stack.
fn Compiler.binary(edit self, operator: Operator, _left: Type, right: Expr, span: Span) -> Type {
  @number(right)
  @emit(:binary(operator), span)
  int
}

fn Compiler.logical(edit self, logical: Logical, left: Expr, right: Expr, span: Span) -> Type {
  if_false = @jump_unless(left)
  if logical is :both { @truth(right) } else { @emit(:push(1), span) }
  to_end = @jump(span)
  @land(if_false)
  if logical is :both { @emit(:push(0), span) } else { @truth(right) }
  @land(to_end)
  int
}

// Pushes 0 or 1.
fn Compiler.truth(edit self, expr: Expr) {
  @scalar(expr)
  @apply(:not_equal, 0, expr.span)
}
