import ./code { Program }
import ./compiler
import ./drawing { Scene }
import ./machine { Machine }
import ./runner { Exit, run_to_end }
import ./source { Source }

// A finished run. The report is empty after a clean one.
pub data Run {
  printed: Text,
  exit: Exit,
  report: Text,
  source: Source,
  program: Program,
  machine: Machine,
}

// Compiles and runs a program as the tool does. It fails if there's a mistake in the text.
pub fn run(text: Str, take machine: Machine = Machine.new()) -> Run {
  source = Source.new("a.tet", text)
  program = compiler.compile(text)
  var printed = ""
  ending = run_to_end(source, program, edit machine, bytes => printed.add(bytes.utf8_lossy()))
  Run { printed, exit: ending.exit, report: ending.report else "", source, program, machine }
}

// What a program prints, and then in brackets, whatever stopped it or kept it from running.
pub fn outcome(text: Str) -> Text {
  ended = run(text) catch found { return "[{found.span.line}: {found.message}]" }
  if ended.exit is not :stopped { return ended.printed }
  "{ended.printed}[{ended.report.cut('\n').0.trim_prefix("a.tet:")}]"
}

// The same for the body of `main`, whose first line is line 1.
pub fn in_main(body: Str) -> Text { outcome("fn main() \{ {body}\n}") }

// All that a user sees of a run.
pub fn Run.seen(self) -> (Text, Exit, Text) { (@printed, @exit, @report) }

pub fn Run.scene(self) -> Scene {
  Scene { source: @source, program: @program, memory: @machine.memory }
}

pub fn Run.stop_report(self) -> Text {
  expect @exit == :stopped
  @report
}

// Just the headings and calls of a leak report's groups, and entries such as "#2 lost with
// block #1".
pub fn Run.outline(self) -> List<Text> {
  var outline = List<Text>()
  lines = @report.lines()
  for at, line in lines {
    if line.strip_prefix("block ") is some(rest) {
      fate = line.cut_text("; ").1 else lines[at + 1].trim()
      outline.push("{rest.cut(':').0} {fate}")
    } else if ["lost at ", "still reachable", "  in "].any(start => line.starts_with(start)) {
      outline.push(line.trim())
    }
  }

  outline
}

fn is_heading(line: Str) -> Bool {
  line.contains(": ")
    and ["block #", "variable `", "global `", "the string on "].any(s => line.starts_with(s))
}

// One line of a chain of calls, with its repeats written out.
pub fn calls_in(line: Str) -> List<Text> {
  (call, repeats) = line.trim().cut_text(" (")
  List.filled(repeats?.cut(' ').0.to_int() else 1, "{call}")
}

// An object in a report, with the entries of its history, such as "line 3: wrote bytes 0-7". A leak
// that's only listed has one entry, such as "created at line 2, never touched".
pub data Reported { name: Text, history: List<Text> }

pub fn Run.objects(self) -> List<Reported> {
  var objects = List<Reported>()
  for line in @report.lines() {
    if is_heading(line) {
      listed = line.cut_text("; ").0.cut_text(", created at ").1
      history: List<Text> = if listed is some(rest) { ["created at {rest}"] } else { [] }
      objects.push(Reported { name: line.cut(':').0, history })
    } else if line.starts_with("  line ") {
      columns = line.split_text("  ").filter(column => not column.is_blank())
      objects[objects.size - 1].history.push("{columns[0]}: {columns[1].trim()}")
    } else if line.starts_with("    in ") {
      objects[objects.size - 1].history.append(calls_in(line))
    }
  }

  objects
}

// An object's box in a report: what it shows at each address, such as "2a" or "??", and the
// addresses that have a mark under them.
pub data Picture { name: Text, shown: Map<Int, Text> = Map(), marked: Set<Int> = Set() }

pub fn Run.pictures(self) -> List<Picture> {
  var pictures = List<Picture>(), row_address = 0
  for line in @report.lines() {
    if is_heading(line) { pictures.push(Picture { name: line.cut(':').0 }) }
    [margin, inside, _] = line.split_text("│").list() else continue
    edit picture = pictures[pictures.size - 1]
    if margin.trim().strip_prefix("0x") is some(digits) {
      row_address = digits.parse_digits(16) else panic("an address is in hexadecimal")
      for at, byte in inside.words().list() { picture.shown[row_address + at] = byte }
    } else if inside.contains("^^") {
      for at in 0..8 {
        if inside[3 * at + 1] == '^' { picture.marked.add(row_address + at) }
      }
    }
  }

  pictures
}
