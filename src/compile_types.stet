// Works out the types that a program writes, and checks that values fit them.
part of compiler

fn Compiler.resolve(self, written: TypeSyntax) -> Type {
  match written {
    :named(name) => @named_type(name)
    :pointer(:named(name)) if @structure_names.has(name.text) => :pointer(:structure(name.text))
    :pointer(target) => :pointer(@resolve(target))
    :array(written_count, written_item) => {
      count = @constant(written_count)
      item = @resolve(written_item)
      if count < 1 {
        fail mistake(written_count.span, "an array needs at least one item")
      }

      if count > max_object_size / @size(item) { fail too_large(written_count.span) }
      :array(count, item)
    }
  }
}

fn Compiler.named_type(self, name: Name) -> Type {
  if Number.from_name(name.text) is some(number) { return :number(number) }
  if @program.layouts.has(name.text) { return :structure(name.text) }
  if @structure_names.has(name.text) {
    fail mistake(name.span, "`{name.text}` isn't complete yet, so only a pointer to it can go here")
  }

  fail mistake(name.span, "there's no type named `{name.text}`")
}

fn too_large(span: Span) -> Mistake { mistake(span, "an object has to be smaller than 4 GiB") }

// Works out an expression that has to be known before the program runs.
fn Compiler.constant(self, expr: Expr) -> Int {
  max_depth max_nesting

  (left, operator, right) = match expr.form {
    :number(number) => return number
    :name(name) if @slot_of(name) is none and @names.get(name) is some(:constant(number)) =>
      return number
    :size_of(written) => return @size(@resolve(written))
    :binary(operator, left, right) => (@constant(left), operator, @constant(right))
    :unary(unary, inner) => {
      (operator, number) = binary_form(unary) else fail not_constant(expr.span)
      (@constant(inner), operator, number)
    }
    else => fail not_constant(expr.span)
  }

  operator.apply(left, right) catch reason { fail mistake(expr.span, reason.message()) }
}

fn not_constant(span: Span) -> Mistake { mistake(span, "this has to be a constant") }

fn Compiler.size(self, measured: Type) -> Int { @program.layouts.size(measured) }
fn Compiler.shape(self, stored: Type) -> Shape { @program.layouts.shape(stored) }

fn mismatch(span: Span, expected: Str, found: Type) -> Mistake {
  mistake(span, "expected {expected}, but this is `{found.spelling()}`")
}

// A number of any type can be stored as any other, and keeps its low bytes.
fn check_fits(found: Type, expected: Type, span: Span) {
  fits = found == expected
    or (found is :number(_) and expected is :number(_))
    or (found is :null and expected is :pointer(_))
  if not fits { fail mismatch(span, "`{expected.spelling()}`", found) }
}

// Cuts the value on the stack down to this type, as storing it would.
fn Compiler.narrow(edit self, target: Type, span: Span) {
  if target is :number(number) and number is not :int { @emit(:part_of(0, number.shape), span) }
}
