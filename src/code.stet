// A checked program, as instructions for a machine with a stack of values.
import ./arithmetic { Operator }
import ./source { Span }
import ./types { Layouts }

pub type Format = decimal | character

// A comment lists the operands that an operation pops, with the top of the stack last.
pub type Op =
  | push(Int)
  | binary(Operator)  // left, right
  | jump(Int)
  | jump_unless(Int)                      // condition
  | print(List<Format>, ends_line: Bool)  // a value for each format
  | exit

pub data Instruction { op: Op, span: Span }

// A run starts at the first instruction.
pub data Program { code: List<Instruction> = [], layouts: Layouts = Layouts.new() }
