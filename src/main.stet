// tether [--stack SIZE] [--heap SIZE] FILE
//
// Runs a program. What it prints goes to standard output, and the machine's report to standard
// error.
import cli
import io
import settings
import ./code { Program }
import ./compiler
import ./machine { Capacity, Machine }
import ./pointers { ObjectSize }
import ./runner { Exit, run_to_end }
import ./source { Source }

// Runs a Tether program, and stops it at its first invalid use of memory.
data Options {
  file: cli.File,
  stack: ByteCount?,  // the size of the machine's stack (default 1M)
  heap: ByteCount?,   // the size of its heap (default 64M)
}

Options is cli.Cli {
  file as "FILE", stack as "--stack SIZE", heap as "--heap SIZE"
}

data ByteCount { bytes: ObjectSize }

ByteCount is Shown {
  fn text(self) -> Text { "{@bytes}" }
}

ByteCount is FromText {
  misfit = "must be a size under 4G, such as 4096, 64K or 2M"

  fn read(text: Str) -> ByteCount? {
    ByteCount { bytes: try ObjectSize.of(try settings.SizeBase.binary.parse_size(text)) }
  }
}

fn Options.capacity(self) -> Capacity {
  usual = Capacity {}
  Capacity { stack: @stack?.bytes else usual.stack, heap: @heap?.bytes else usual.heap }
}

fn finish(exit: Exit, report: Str?) -> Exit {
  if report is some(text) { io.print_error(text.trim_end()) }
  exit
}

fn run(options: Options) -> Exit {
  text = io.read_text(options.file.path())
  source = Source.new("{options.file}", text)
  program = compiler.compile(text) catch found { return finish(:cannot_run, source.explain(found)) }

  // The report comes before the last check of the output, so a full disk doesn't hide it.
  var machine = Machine.new(options.capacity()), exit = Exit.clean
  io.with_stdout(print => {
    ending = run_to_end(source, program, edit machine, print)
    exit = finish(ending.exit, ending.report)
  }) catch e {
    return finish(:lost_output, "tether: output was lost: {e}")
  }

  exit
}

fn main() -> u8 {
  options = cli.read<Options>("tether") catch e { return cli.report(e) }
  exit = run(options) catch e { return io.report(Exit.cannot_run.code, "tether: {e}") }
  exit.code
}
