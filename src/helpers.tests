import ./compiler
import ./drawing { Scene }
import ./machine { Machine }
import ./report
import ./source { Source }

// What a program prints, and then in brackets, whatever stopped it or kept it from running.
pub fn outcome(text: Str) -> Text {
  program = compiler.compile(text) catch found { return "[{found.span.line}: {found.message}]" }
  var machine = Machine.new(), printed = ""
  ending = machine.run(program, bytes => printed.add(bytes.utf8_lossy()))
  if ending is some(stop) { printed.add("[{stop.span.line}: {stop.fault.title()}]") }
  printed
}

// The same for the body of `main`, whose first line is line 1.
pub fn in_main(body: Str) -> Text { outcome("fn main() \{ {body}\n}") }

// What a program prints, and what the tool then reports, which is empty after a clean run.
pub data Run { printed: Text, report: Text }

pub fn run(text: Str, take machine: Machine = Machine.new()) -> Run {
  program = compiler.compile(text)
  var printed = ""
  ending = machine.run(program, bytes => printed.add(bytes.utf8_lossy()))
  source = Source.new("a.tet", text)
  if ending is some(stop) {
    scene = Scene { source, program, memory: machine.memory }
    return Run { printed, report: report.stop_report(scene, stop) }
  }

  leaks = machine.find_leaks(program)
  scene = Scene { source, program, memory: machine.memory }
  Run { printed, report: report.leak_report(scene, leaks) else "" }
}

// Just the headings and calls of a leak report's groups, and entries such as "#2 lost with
// block #1".
pub fn Run.outline(self) -> List<Text> {
  var outline = List<Text>()
  lines = @report.lines()
  for at, line in lines {
    if line.strip_prefix("block ") is some(rest) {
      fate = line.cut_text("; ").1 else lines[at + 1].trim()
      outline.push("{rest.cut(':').0} {fate}")
    } else if ["lost at ", "still reachable", "  in "].any(start => line.starts_with(start)) {
      outline.push(line.trim())
    }
  }

  outline
}

fn is_heading(line: Str) -> Bool {
  line.contains(": ")
    and ["block #", "variable `", "global `", "the string on "].any(s => line.starts_with(s))
}

// One line of a chain of calls, with its repeats written out.
pub fn calls_in(line: Str) -> List<Text> {
  (call, repeats) = line.trim().cut_text(" (")
  List.filled(repeats?.cut(' ').0.to_int() else 1, "{call}")
}

// An object in a report, with the entries of its history, such as "line 3: wrote bytes 0-7". A leak
// that's only listed has one entry, such as "created at line 2, never touched".
pub data Reported { name: Text, history: List<Text> }

pub fn Run.objects(self) -> List<Reported> {
  var objects = List<Reported>()
  for line in @report.lines() {
    if is_heading(line) {
      listed = line.cut_text("; ").0.cut_text(", created at ").1
      history: List<Text> = if listed is some(rest) { ["created at {rest}"] } else { [] }
      objects.push(Reported { name: line.cut(':').0, history })
    } else if line.starts_with("  line ") {
      columns = line.split_text("  ").filter(column => not column.is_blank())
      objects[objects.size - 1].history.push("{columns[0]}: {columns[1].trim()}")
    } else if line.starts_with("    in ") {
      objects[objects.size - 1].history.append(calls_in(line))
    }
  }

  objects
}

// An object's box in a report: what it shows at each address, such as "2a" or "??", and the
// addresses that have a mark under them.
pub data Picture { name: Text, shown: Map<Int, Text> = Map(), marked: Set<Int> = Set() }

pub fn Run.pictures(self) -> List<Picture> {
  var pictures = List<Picture>(), row_address = 0
  for line in @report.lines() {
    if is_heading(line) { pictures.push(Picture { name: line.cut(':').0 }) }
    [margin, inside, _] = line.split_text("│").list() else continue
    edit picture = pictures[pictures.size - 1]
    if margin.trim().strip_prefix("0x") is some(digits) {
      row_address = digits.parse_digits(16) else panic("an address is in hexadecimal")
      for at, byte in inside.words().list() { picture.shown[row_address + at] = byte }
    } else if inside.contains("^^") {
      for at in 0..8 {
        if inside[3 * at + 1] == '^' { picture.marked.add(row_address + at) }
      }
    }
  }

  pictures
}
