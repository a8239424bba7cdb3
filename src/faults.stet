// The ways that a run can be stopped.
import ./arithmetic { BadOperand }
import ./memory { BadUse }
import ./source { Span }
import ./values { Uninitialized }

// What a value was needed for, when it turned out to be uninitialized.
pub table Need | phrase: Str {
  branch       | "branches on"
  address      | "uses as an address"
  operand      | "divides or shifts by"
  output       | "prints"
}

pub type Fault =
  | bad_use(BadUse)
  | uninitialized(Uninitialized, Need)
  | bad_operand(BadOperand)
  | stack_overflow

pub data Stop { fault: Fault, span: Span }

pub fn Fault.title(self) -> Str {
  match self {
    :bad_use(_) => "invalid use of memory"
    :uninitialized(..) => "uninitialized value"
    :bad_operand(_) => "invalid arithmetic"
    :stack_overflow => "stack overflow"
  }
}
