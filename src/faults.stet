// The ways that a run can be stopped.
import ./arithmetic { BadOperand, Unrelated }
import ./memory { BadUse }
import ./source { Span }
import ./values { Uninitialized }

// What a value was needed for, when it turned out to be uninitialized.
pub table Need | phrase: Str {
  branch       | "branches on"
  address      | "uses as an address"
  operand      | "divides or shifts by"
  output       | "prints"
}

pub type Fault =
  | bad_use(BadUse)
  | uninitialized(Uninitialized, Need)
  | unrelated(Unrelated)
  | bad_operand(BadOperand)
  | stack_overflow
  | missing_result

// A function that hasn't returned, and the line that called it.
pub data Call { routine: Int, line: Int }

// The calls begin with `main`. Its own line means nothing.
pub data Stop { fault: Fault, span: Span, calls: List<Call> }

pub fn Fault.title(self) -> Str {
  match self {
    :bad_use(bad_use) => match bad_use.misuse {
      :null_pointer => "null pointer"
      :no_origin => "pointer with no origin"
      :ended => "use after scope"
      :out_of_bounds => "out of bounds"
      else => "invalid use of memory"
    }
    :unrelated(_) => "unrelated pointers"
    :uninitialized(..) => "uninitialized value"
    :bad_operand(_) => "invalid arithmetic"
    :stack_overflow => "stack overflow"
    :missing_result => "missing result"
  }
}
