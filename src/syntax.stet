// A program as it was written, before its names and types are checked.
import ./arithmetic { Operator }
import ./source { Span }

// Parsing and checking recurse, so they refuse anything that's nested deeper than this.
pub const max_nesting = 1000

pub data Name { text: Text, span: Span }

pub type TypeSyntax = named(Name) | pointer(TypeSyntax) | array(count: Expr, item: TypeSyntax)

pub table Unary | symbol: Str {
  negate        | "-"
  invert        | "~"
  is_zero       | "!"
  dereference   | "*"
  address_of    | "&"
}

pub table Logical | symbol: Str | precedence: Int {
  either          | "||"        | 1
  both            | "&&"        | 2
}

pub data Expr { span: Span, form: Form }

pub type Form =
  | number(Int)
  | string(List<u8>)
  | null
  | name(Text)
  | unary(Unary, Expr)
  | binary(Operator, Expr, Expr)
  | logical(Logical, Expr, Expr)
  | cast(Expr, TypeSyntax)
  | index(Expr, Expr)
  | field(Expr, Name)
  | call(Name, List<Expr>)
  | size_of(TypeSyntax)
  | alloc(TypeSyntax, count: Expr?)
  | items(List<Expr>)  // `{1, 2}`, which only a variable's initializer can be

pub data Variable { name: Name, declared: TypeSyntax?, initializer: Expr? }

// The block's variables end at `close`, its closing brace.
pub data Block { statements: List<Statement>, close: Span }
pub data Arm { condition: Expr, body: Block }

// A `while` is a loop with just a condition.
pub data Loop { start: Statement?, condition: Expr?, step: Statement?, body: Block }

pub data Statement { span: Span, kind: StatementKind }

pub type StatementKind =
  | variable(Variable)
  | assign(target: Expr, Operator?, value: Expr)
  | call(Name, List<Expr>)
  | block(Block)
  | branch(List<Arm>, otherwise: Block?)
  | repeat(Loop)
  | break_loop
  | continue_loop
  | leave(Expr?)

// A structure's field or a function's parameter.
pub data Member { name: Name, declared: TypeSyntax }
pub data Function { name: Name, parameters: List<Member>, returns: TypeSyntax?, body: Block }

pub type Declaration =
  | structure(Name, List<Member>)
  | constant(Name, Expr)
  | global(Variable)
  | function(Function)

pub fn Declaration.name(self) -> read Name {
  match self {
    :structure(name, _) | :constant(name, _) => name
    :global(variable) => variable.name
    :function(function) => function.name
  }
}
