// tether FILE
//
// Runs a program. What it prints goes to standard output, and the machine's report to standard
// error.
import cli
import io
import ./compiler
import ./drawing { Scene }
import ./faults
import ./machine { Machine }
import ./report
import ./source { Source }

// Runs a Tether program, and stops it at its first invalid use of memory.
data Options { file: cli.File }

Options is cli.Cli { file as "FILE" }

table Exit   | code: u8 {
  clean      | 0
  stopped    | 1
  cannot_run | 2
  leaked     | 3
}

fn finish(exit: Exit, text: Str) -> Exit {
  io.print_error(text.trim_end())
  exit
}

fn run(options: Options) -> Exit {
  text = io.read_text(options.file.path())
  source = Source.new("{options.file}", text)
  program = compiler.compile(text) catch found { return finish(:cannot_run, source.explain(found)) }

  var machine = Machine.new(), ending: faults.Stop? = none
  io.with_stdout(print => ending = machine.run(program, print))

  scene = Scene { source, program, memory: machine.memory }
  if ending is some(stop) { return finish(:stopped, report.stop_report(scene, stop)) }
  if report.leak_report(scene) is some(leaks) { return finish(:leaked, leaks) }
  :clean
}

fn main() -> u8 {
  options = cli.read<Options>("tether") catch e { return cli.report(e) }
  exit = run(options) catch e { return io.report(Exit.cannot_run.code, "tether: {e}") }
  exit.code
}
