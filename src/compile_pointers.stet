// Compiles the expressions that make, move and follow pointers.
part of compiler

// Pushes a pointer, and returns the type that it points to.
fn Compiler.pointer(edit self, expr: Expr) -> Type {
  found = @value(expr)
  :pointer(target) = found else fail mismatch(expr.span, "a pointer", found)
  target
}

fn Compiler.index(edit self, base: Expr, index: Expr, span: Span) -> Operand {
  item = @pointer(base)
  @number(index)
  @emit(:advance(@size(item)), span)
  stored(item)
}

fn Compiler.field(edit self, base: Expr, name: Name, span: Span) -> Operand {
  var whole = @operand(base)
  if whole.type is :pointer(target) {
    pointed_to = stored(target)
    _ = @load(whole, base.span)
    whole = pointed_to
  }

  :structure(structure) = whole.type else fail mismatch(base.span, "a structure", whole.type)
  field = @program.layouts.structure(structure).fields.first_where(each => each.name == name.text)
    else fail mistake(name.span, "`{structure}` has no field named `{name.text}`")

  if whole.is_place {
    @emit(:push(field.offset), span)
    @emit(:advance(1), span)
    if field.type is :array(..) {
      @hold(FieldName { structure, field: field.name }, @size(field.type), span)
    }
  } else {
    @emit(:part_of(field.offset, @shape(field.type)), span)
  }

  Operand { type: field.type, is_place: whole.is_place }
}

// Holds the pointer on the stack to the array field that it points to.
fn Compiler.hold(edit self, name: FieldName, size: Int, span: Span) {
  @program.array_fields.add(name)
  label = @program.array_fields.position(name) else panic("it has been added")
  @emit(:hold(ArrayField { label: u32(label), size: u32(size) }), span)
}

// Both operands are on the stack, and at least one of them isn't a number.
fn Compiler.pointer_binary(
  edit self,
  operator: Operator,
  left: Type,
  right: Type,
  span: Span,
) -> Type {
  are_comparable = match (left, right) {
    (:pointer(_), :pointer(_)) => left == right
    (:pointer(_) | :null, :null) | (:null, :pointer(_)) => operator is :equal | :not_equal
    else => false
  }

  if operator.is_comparison() and are_comparable {
    if operator is not :equal | :not_equal { @emit(:check_related, span) }
    @emit(:binary(operator), span)
    return int
  }

  if left is :pointer(target) {
    if operator is :add | :subtract and right is :number(_) {
      @emit(:advance(if operator is :add { @size(target) } else { -@size(target) }), span)
      return left
    }

    if operator is :subtract and right == left {
      @emit(:check_related, span)
      @emit(:binary(:subtract), span)
      @apply(:divide, @size(target), span)
      return int
    }
  }

  fail mistake(span, "`{operator.symbol}` can't take `{left.spelling()}` and `{right.spelling()}`")
}

// Only a cast from one pointer to another keeps the origin.
fn Compiler.cast(edit self, inner: Expr, written: TypeSyntax, span: Span) -> Type {
  from = @value(inner)
  to = @resolve(written)
  if not from.is_scalar() or not to.is_scalar() {
    fail mistake(span, "`{from.spelling()}` can't be cast to `{to.spelling()}`")
  }

  if (from is :number(_)) != (to is :number(_)) { @emit(:drop_origin, span) }
  @narrow(to, span)
  to
}

fn Compiler.allocate(edit self, written: TypeSyntax, count: Expr?, span: Span) -> Type {
  item = @resolve(written)
  if count is some(given) { @number(given) } else { @emit(:push(1), span) }
  @emit(:allocate(@site("", item, span)), span)
  :pointer(item)
}
