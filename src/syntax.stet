// A program as it was written, before its names and types are checked.
import ./arithmetic { Operator }
import ./source { Span }

// Parsing and checking recurse, so they refuse anything that's nested deeper than this.
pub const max_nesting = 1000

pub data Name { text: Text, span: Span }

pub type TypeSyntax = named(Name) | pointer(TypeSyntax) | array(count: Expr, item: TypeSyntax)

pub table Unary | symbol: Str {
  negate        | "-"
  invert        | "~"
  is_zero       | "!"
  dereference   | "*"
  address_of    | "&"
}

pub table Logical | symbol: Str | precedence: Int {
  either          | "||"        | 1
  both            | "&&"        | 2
}

pub data Expr { span: Span, form: Form }

pub type Form =
  | number(Int)
  | string(List<u8>)
  | null
  | name(Text)
  | unary(Unary, Expr)
  | binary(Operator, Expr, Expr)
  | logical(Logical, Expr, Expr)
  | cast(Expr, TypeSyntax)
  | index(Expr, Expr)
  | field(Expr, Name)
  | call(Name, List<Expr>)
  | size_of(TypeSyntax)
  | alloc(TypeSyntax, count: Expr?)
  | items(List<Expr>)  // `{1, 2}`, which only a variable's initializer can be
