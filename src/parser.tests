fn type_text(written: TypeSyntax) -> Text {
  match written {
    :named(name) => name.text
    :pointer(target) => "*{type_text(target)}"
    :array(count, item) => "[{grouped(count)}]{type_text(item)}"
  }
}

// The expression, with parentheses around each operator.
fn grouped(expr: Expr) -> Text {
  match expr.form {
    :number(number) => "{number}"
    :string(bytes) => "'{bytes.utf8_lossy()}'"
    :null => "null"
    :name(name) => name
    :unary(unary, inner) => "({unary.symbol}{grouped(inner)})"
    :binary(operator, left, right) => "({grouped(left)} {operator.symbol} {grouped(right)})"
    :logical(logical, left, right) => "({grouped(left)} {logical.symbol} {grouped(right)})"
    :cast(inner, target) => "({grouped(inner)} as {type_text(target)})"
    :index(base, index) => "{grouped(base)}[{grouped(index)}]"
    :field(base, field) => "{grouped(base)}.{field.text}"
    :call(name, arguments) => "{name.text}({arguments.map(each => grouped(each)).join(", ")})"
    :size_of(measured) => "sizeof({type_text(measured)})"
    :alloc(item, count) => "alloc({type_text(item)}, {count.map(each => grouped(each)) else "1"})"
    :items(items) => "<{items.map(each => grouped(each)).join(", ")}>"
  }
}

fn regroup(text: Str) -> Text {
  var parser = Parser { tokens: lexer.tokens(text) }
  grouped(parser.initializer()) catch Mistake(found) { found.message }
}

test regroup {
  "1 - 2 - 3 * 4"             => "((1 - 2) - (3 * 4))"
  "a || b && c & 1 == 0"      => "(a || (b && ((c & 1) == 0)))"
  "-*p.next[2] as int * 2"    => "(((-(*p.next[2])) as int) * 2)"
  "(p + 1) as *[N + 1]byte"   => "((p + 1) as *[(N + 1)]byte)"
  `f("x", null, g(),)`        => "f('x', null, g())"
  "alloc(*Node, sizeof(int))" => "alloc(*Node, sizeof(int))"
  `{{1, 2}, alloc(int)}`      => "<<1, 2>, alloc(int, 1)>"
  "a && b || c && d"          => "((a && b) || (c && d))"
  "a[1"                       => "expected `]`, but found the end of the file"
  "a.1"                       => "expected a name, but found `1`"
  "a as 1"                    => "expected a type, but found `1`"
  "f(1 2)"                    => "expected `,` or `)`, but found `2`"
  "1 +"                       => "expected an expression, but found the end of the file"
  "p->next"                   => "write `.` for a field, even through a pointer"
}

const sample = `
  struct Node { value: int, next: *Node }
  const N = 2;
  var table: [N]int = {1, 2};
  fn first(list: *Node) -> int {
    for var i = 0; i < N; i <<= 1 {
      if i { continue; } else if list { break; } else { f(); }
    }
    for ;; { }
    return list.value;
  }
  `

test "a program has its declarations in order" {
  [:structure(_, fields), :constant(..), :global(_), :function(first)] = parse(sample) else {
    panic("these aren't the sample's declarations")
  }

  expect fields.map(field => type_text(field.declared)).join(" ") == "int *Node"
  expect first.body.statements.map(statement => statement.span.line) == [5, 8, 9]
  expect first.body.close.line == 10

  :repeat(counted) = first.body.statements[0].kind else panic("this isn't a loop")
  expect counted.step?.kind is some(:assign(_, some(:shift_left), _))
  expect counted.body.statements[0].kind is :branch(arms, some(_)) and arms.size == 2
}

fn first_mistake(text: Str) -> Text {
  _ = parse(text) catch found { return "{found.span.line}: {found.message}" }
  "none"
}

test first_mistake {
  "fn f() \{\n  x = 1\n  y = 2;\n}" => "2: expected `;` after this"
  "fn f() \{\n  x == 1;\n}"         => "2: only a call or an assignment can be a statement"
  "fn f() \{\n  g();\n\n"           => "2: expected `}`, but found the end of the file"
  "int x;"                          => "1: expected `fn`, `struct`, `const` or `var`, but found `int`"
  `fn f() { for ;; var x = 1 { } }` => "1: expected an assignment or a call, but found `var`"
}

test "deep nesting is a mistake, and not a crash" {
  nested = each("(", "- ", "\{", "a[", "x = 1 as *", "if 1 \{").repeat(3000)
  expect parse("fn f() \{ {nested}") fails Mistake { .. }
}
