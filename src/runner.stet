// Takes a program from its first instruction to its report, for both the tool and its tests.
import ./code { Program }
import ./drawing { Scene }
import ./leak_report
import ./machine { Machine }
import ./source { Source }
import ./stop_report

pub table Exit | code: u8 {
  clean        | 0
  stopped      | 1
  cannot_run   | 2
  leaked       | 3
  lost_output  | 4
}

// A clean run has no report.
pub data Ending { exit: Exit, report: Text? }

pub fn run_to_end<E>(
  source: Source,
  program: Program,
  edit machine: Machine,
  print: fn([u8]) fails E,
) -> Ending {
  if machine.run(program, print) is some(stop) {
    scene = Scene { source, program, memory: machine.memory }
    return Ending { exit: :stopped, report: stop_report.compose(scene, stop) }
  }

  leaks = machine.find_leaks(program)
  text = leak_report.compose(Scene { source, program, memory: machine.memory }, leaks)
  Ending { exit: if text is none { :clean } else { :leaked }, report: text }
}
