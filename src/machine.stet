// Runs a program until it ends or makes its first invalid move.
import ./arithmetic { BadOperand, Operator }
import ./code { Format, Instruction, Program }
import ./faults { Fault, Need, Stop }
import ./values { Uninitialized, Value }

pub type Machine {
  next: Int = 0,  // The instruction to run.
  values: List<Value> = [],
  output: List<u8> = [],  // What the latest instruction printed.
}

pub fn Machine.new() -> Machine { Machine {} }

// Returns none after a normal exit.
pub fn Machine.run<E>(edit self, program: Program, print: fn([u8]) fails E) -> Stop? {
  loop {
    instruction = program.code[@next]
    if instruction.op is :exit { return none }
    @next += 1
    @execute(instruction) catch fault { return Stop { fault, span: instruction.span } }

    if not @output.is_empty() {
      print(@output)
      @output.clear()
    }
  }
}

fn Machine.execute(edit self, instruction: Instruction) {
  match instruction.op {
    :push(number) => @values.push(:number(number))
    :binary(operator) => @binary(operator)
    :jump(target) => @next = target
    :jump_unless(target) => if @pop_number(:branch) == 0 { @next = target }
    :print(formats, ends_line) => @print(formats, ends_line)
    :exit => panic("`run` stops at an exit")
  }
}

fn Machine.pop(edit self) -> Value { @values.pop() else panic("the compiler pushes each operand") }

fn number_for(need: Need, value: Value) -> Int {
  value.known() catch blank { fail Fault.uninitialized(blank, need) }
}

fn Machine.pop_number(edit self, need: Need) -> Int { number_for(need, @pop()) }

fn Machine.binary(edit self, operator: Operator) {
  right = @pop()
  left = @pop()
  combined = arithmetic.combine(operator, left, right) catch e {
    match e {
      Uninitialized(blank) => fail Fault.uninitialized(blank, :operand)
      BadOperand(reason) => fail Fault.bad_operand(reason)
    }
  }

  @values.push(combined)
}

fn Machine.print(edit self, formats: [Format], ends_line: Bool) {
  arguments = @values.split_off(@values.size - formats.size)
  for at, format in formats {
    match format {
      :decimal => @output.extend("{number_for(:output, arguments[at])}")
      :character => @output.push(u8.wrap(number_for(:output, arguments[at])))
    }
  }

  if ends_line { @output.push('\n') }
}
