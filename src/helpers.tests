import ./compiler
import ./machine { Machine }

// What a program prints, and then in brackets, whatever stopped it or kept it from running.
pub fn outcome(text: Str) -> Text {
  program = compiler.compile(text) catch found { return "[{found.span.line}: {found.message}]" }
  var machine = Machine.new(), printed = ""
  ending = machine.run(program, bytes => printed.add(bytes.utf8_lossy()))
  if ending is some(stop) { printed.add("[{stop.span.line}: {stop.fault.title()}]") }
  printed
}

// The same for the body of `main`, whose first line is line 1.
pub fn in_main(body: Str) -> Text { outcome("fn main() \{ {body}\n}") }
