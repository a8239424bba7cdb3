fn type_text(written: TypeSyntax) -> Text {
  match written {
    :named(name) => name.text
    :pointer(target) => "*{type_text(target)}"
    :array(count, item) => "[{grouped(count)}]{type_text(item)}"
  }
}

// The expression, with parentheses around each operator.
fn grouped(expr: Expr) -> Text {
  match expr.form {
    :number(number) => "{number}"
    :string(bytes) => "'{bytes.utf8_lossy()}'"
    :null => "null"
    :name(name) => name
    :unary(unary, inner) => "({unary.symbol}{grouped(inner)})"
    :binary(operator, left, right) => "({grouped(left)} {operator.symbol} {grouped(right)})"
    :logical(logical, left, right) => "({grouped(left)} {logical.symbol} {grouped(right)})"
    :cast(inner, target) => "({grouped(inner)} as {type_text(target)})"
    :index(base, index) => "{grouped(base)}[{grouped(index)}]"
    :field(base, field) => "{grouped(base)}.{field.text}"
    :call(name, arguments) => "{name.text}({arguments.map(each => grouped(each)).join(", ")})"
    :size_of(measured) => "sizeof({type_text(measured)})"
    :alloc(item, count) => "alloc({type_text(item)}, {count.map(each => grouped(each)) else "1"})"
    :items(items) => "<{items.map(each => grouped(each)).join(", ")}>"
  }
}

fn regroup(text: Str) -> Text {
  var parser = Parser { tokens: lexer.tokens(text) }
  grouped(parser.initializer()) catch Mistake(found) { found.message }
}

test regroup {
  "1 - 2 - 3 * 4"             => "((1 - 2) - (3 * 4))"
  "a || b && c & 1 == 0"      => "(a || (b && ((c & 1) == 0)))"
  "-*p.next[2] as int * 2"    => "(((-(*p.next[2])) as int) * 2)"
  "(p + 1) as *[N + 1]byte"   => "((p + 1) as *[(N + 1)]byte)"
  `f("x", null, g(),)`        => "f('x', null, g())"
  "alloc(*Node, sizeof(int))" => "alloc(*Node, sizeof(int))"
  `{{1, 2}, alloc(int)}`      => "<<1, 2>, alloc(int, 1)>"
  "f(1 2)"                    => "expected `,` or `)`, but found `2`"
  "1 +"                       => "expected an expression, but found the end of the file"
  "p->next"                   => "write `.` for a field, even through a pointer"
}
