// The ways that a run can be stopped.
import ./arithmetic { BadOperand }
import ./source { Span }
import ./values { Uninitialized }

// What a value was needed for, when it turned out to be uninitialized.
pub table Need | phrase: Str {
  branch       | "branches on"
  operand      | "divides or shifts by"
  output       | "prints"
}

pub type Fault = uninitialized(Uninitialized, Need) | bad_operand(BadOperand)

pub data Stop { fault: Fault, span: Span }

pub fn Fault.title(self) -> Str {
  match self {
    :uninitialized(..) => "uninitialized value"
    :bad_operand(_) => "invalid arithmetic"
  }
}
