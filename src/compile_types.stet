// Works out the types that a program writes, and checks that values fit them.
part of compiler

fn Compiler.resolve(self, written: TypeSyntax) -> Type {
  :named(name) = written else fail mistake(Span { line: 1, start: 0, end: 0 }, "not supported yet")
  number =
    Number.from_name(name.text) else fail mistake(name.span, "there's no type named `{name.text}`")

  :number(number)
}

fn Compiler.shape(self, stored: Type) -> Shape { @program.layouts.shape(stored) }

fn mismatch(span: Span, expected: Str, found: Type) -> Mistake {
  mistake(span, "expected {expected}, but this is `{found.spelling()}`")
}

// A number of any type can be stored as any other, and keeps its low bytes.
fn check_fits(found: Type, expected: Type, span: Span) {
  fits = found == expected
    or (found is :number(_) and expected is :number(_))
    or (found is :null and expected is :pointer(_))
  if not fits { fail mismatch(span, "`{expected.spelling()}`", found) }
}

// Cuts the value on the stack down to this type, as storing it would.
fn Compiler.narrow(edit self, target: Type, span: Span) {
  if target is :number(number) and number is not :int { @emit(:part_of(0, number.shape), span) }
}
