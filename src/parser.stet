// Turns tokens into a syntax tree, by recursive descent.
import ./arithmetic { Operator }
import ./lexer { Token }
import ./source { Mistake, Span, mistake }
import ./syntax {
  Arm, Block, Declaration, Expr, Form, Function, Logical, Loop, Member, Name, Statement,
  StatementKind, TypeSyntax, Unary, Variable, max_nesting,
}

part parse_expressions, parse_statements

type Parser { tokens: List<Token>, at: Size = 0 }

fn Parser.next(self) -> read Token { @tokens[@at] }

// The span from `first` through the last token that was consumed.
fn Parser.since(self, first: Span) -> Span { first.through(@tokens[@at - 1].span) }

fn Parser.eat(edit self, text: Str) -> Bool {
  if @next().text != text { return false }
  @at += 1
  true
}

fn Parser.expected(self, what: Str) -> Mistake {
  found = if @next().kind is :end { "the end of the file" } else { "`{@next().text}`" }
  mistake(@next().span, "expected {what}, but found {found}")
}

fn Parser.consume(edit self, text: Str) {
  if not @eat(text) { fail @expected("`{text}`") }
}

fn Parser.name(edit self) -> Name {
  if @next().kind is not :name { fail @expected("a name") }
  name = Name { text: @next().text, span: @next().span }
  @at += 1
  name
}

// Returns whether a list has another item, and otherwise consumes `close`. Call it before each
// item.
fn Parser.has_item(edit self, close: Str, is_first: Bool) -> Bool {
  if @eat(close) { return false }
  if is_first { return true }
  if not @eat(",") { fail @expected("`,` or `{close}`") }
  not @eat(close)
}
