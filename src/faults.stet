// The ways that a run can be stopped.
import ./arithmetic { BadOperand, Unrelated }
import ./calls { Calls }
import ./objects { BadUse, Misuse, Use }
import ./source { Span }
import ./values { Uninitialized }

// What a value was needed for, when it turned out to be uninitialized.
pub table Need | phrase: Str {
  branch       | "branches on a value"
  address      | "uses an address"
  size         | "uses a size"
  operand      | "divides or shifts by a value"
  output       | "prints a value"
}

pub type Fault =
  | bad_use(BadUse)
  | uninitialized(Uninitialized, Need)
  | unrelated(Unrelated)
  | bad_operand(BadOperand)
  | bad_count(Int)
  | out_of_memory
  | stack_overflow
  | missing_result

pub data Stop { fault: Fault, span: Span, calls: Calls }

pub fn Fault.title(self) -> Str {
  match self {
    :bad_use(bad_use) => misuse_title(bad_use.misuse, bad_use.use)
    :unrelated(_) => "unrelated pointers"
    :uninitialized(..) => "uninitialized value"
    :bad_operand(_) => "invalid arithmetic"
    :bad_count(_) => "invalid size"
    :out_of_memory => "out of memory"
    :stack_overflow => "stack overflow"
    :missing_result => "missing result"
  }
}

table misuse_title(misuse: Misuse, use: Use) -> Str {
  :null_pointer                  | _     => "null pointer"
  :no_origin                     | _     => "pointer with no origin"
  :freed                         | :free => "double free"
  :freed                         | _     => "use after free"
  :out_of_scope                  | _     => "use after scope"
  :out_of_bounds                 | _     => "out of bounds"
  :read_only                     | _     => "write to a literal"
  :not_a_block or :not_the_start | _     => "invalid free"
}
