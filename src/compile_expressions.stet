// Compiles expressions, each of which pushes one value.
part of compiler

// What an expression has pushed: a value of this type, or if it's a place, a pointer to one.
data Operand { type: Type, is_place: Bool }

fn computed(take type: Type) -> Operand { Operand { type, is_place: false } }
fn stored(take type: Type) -> Operand { Operand { type, is_place: true } }

fn Compiler.operand(edit self, expr: Expr) -> Operand {
  max_depth max_nesting

  span = expr.span
  match expr.form {
    :number(number) => computed(@push(number, span))
    :null => {
      @emit(:push(0), span)
      computed(:null)
    }
    :size_of(written) => computed(@push(@size(@resolve(written)), span))
    :cast(inner, written) => computed(@cast(inner, written, span))
    :index(base, index) => @index(base, index, span)
    :name(name) => @named(name, span)
    :unary(unary, inner) => @unary(unary, inner, span)
    :binary(operator, left, right) => computed(@binary(operator, @value(left), right, span))
    :logical(logical, left, right) => computed(@logical(logical, left, right, span))
    :call(name, arguments) =>
      computed(@call(name, arguments, span) else fail mistake(span, "`{name.text}` has no result"))
    :field(base, name) => @field(base, name, span)
    :items(_) => fail mistake(span, "only an array or a structure can be given a list of items")
    :alloc(item, count) => computed(@allocate(item, count, span))
    :string(bytes) => @string(bytes, span)
  }
}

// As in C, an array stands for a pointer to its first item.
fn Compiler.load(edit self, operand: Operand, span: Span) -> Type {
  if operand.type is :array(_, item) {
    if not operand.is_place { fail has_no_place(span) }
    return :pointer(item)
  }

  if operand.is_place { @emit(:load(@shape(operand.type)), span) }
  operand.type
}

fn Compiler.value(edit self, expr: Expr) -> Type { @load(@operand(expr), expr.span) }

fn Compiler.value_as(edit self, expr: Expr, expected: Type) {
  operand = @operand(expr)
  if expected is :array(..) {
    // Only here is an array taken whole.
    check_fits(operand.type, expected, expr.span)
    if operand.is_place { @emit(:load(@shape(expected)), expr.span) }
  } else {
    check_fits(@load(operand, expr.span), expected, expr.span)
  }
}

// Pushes a pointer to what the expression names, without reading it.
fn Compiler.place(edit self, expr: Expr) -> Type {
  operand = @operand(expr)
  if not operand.is_place { fail has_no_place(expr.span) }
  operand.type
}

fn has_no_place(span: Span) -> Mistake {
  mistake(span, "this is only a value, with no place in memory")
}

fn Compiler.slot_of(self, name: Str) -> Int? {
  @locals.find_last_where(local => local.name == name)
}

fn Compiler.named(edit self, name: Str, span: Span) -> Operand {
  if @slot_of(name) is some(slot) {
    @emit(:local(slot), span)
    return stored(@locals[slot].type)
  }

  match copy @names.get(name) {
    some(:constant(number)) => computed(@push(number, span))
    some(:global(index, type)) => {
      @emit(:static(index), span)
      stored(type)
    }
    some(:routine(_)) | none => fail mistake(span, "there's no variable named `{name}`")
  }
}

// A literal is a read-only array of bytes, with a 0 at its end.
fn Compiler.string(edit self, bytes: [u8], span: Span) -> Operand {
  type = Type.array(bytes.size + 1, types.byte)
  @emit(:static(@add_static(@site("", type, span), concat([bytes, "\0"]))), span)
  stored(type)
}

fn Compiler.number(edit self, expr: Expr) {
  found = @value(expr)
  if found is not :number(_) { fail mismatch(expr.span, "a number", found) }
}

fn Compiler.scalar(edit self, expr: Expr) {
  found = @value(expr)
  if not found.is_scalar() { fail mismatch(expr.span, "a number or a pointer", found) }
}

fn Compiler.push(edit self, number: Int, span: Span) -> Type {
  @emit(:push(number), span)
  int
}

// Applies an operator to the value on the stack and a fixed number.
fn Compiler.apply(edit self, operator: Operator, number: Int, span: Span) {
  @emit(:push(number), span)
  @emit(:binary(operator), span)
}

// The binary operation that does the same as an arithmetic unary one.
table binary_form(unary: Unary) -> (Operator, Int)? {
  :negate                     => (:multiply, -1)
  :invert                     => (:bit_xor, -1)
  :is_zero                    => (:equal, 0)
  :dereference or :address_of => none
}

fn Compiler.unary(edit self, unary: Unary, inner: Expr, span: Span) -> Operand {
  (operator, number) = binary_form(unary) else {
    if unary is :dereference { return stored(@pointer(inner)) }
    return computed(:pointer(@place(inner)))
  }

  if unary is :is_zero { @scalar(inner) } else { @number(inner) }
  @apply(operator, number, span)
  computed(int)
}

// The left operand is already on the stack.
fn Compiler.binary(edit self, operator: Operator, left: Type, right: Expr, span: Span) -> Type {
  found = @value(right)
  if left is not :number(_) or found is not :number(_) {
    return @pointer_binary(operator, left, found, span)
  }

  @emit(:binary(operator), span)
  int
}

fn Compiler.logical(edit self, logical: Logical, left: Expr, right: Expr, span: Span) -> Type {
  if_false = @jump_unless(left)
  if logical is :both { @truth(right) } else { @emit(:push(1), span) }
  to_end = @jump(span)
  @land(if_false)
  if logical is :both { @emit(:push(0), span) } else { @truth(right) }
  @land(to_end)
  int
}

// Pushes 0 or 1.
fn Compiler.truth(edit self, expr: Expr) {
  @scalar(expr)
  @apply(:not_equal, 0, expr.span)
}
