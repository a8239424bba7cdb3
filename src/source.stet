// Places in a program's text, and the mistakes that are found there before it runs.
import printf
import unicode

// The bytes start..end of the text. They begin on `line`, which counts from 1.
pub data Span { line: Int, start: Int, end: Int }

pub fn Span.through(self, last: Span) -> Span { Span { ..self, end: last.end } }

pub data Mistake { span: Span, message: Text }

pub fn mistake(span: Span, message: Str) -> Mistake { Mistake { span, message } }

pub type Source { pub readonly name: Text, text: Text, line_starts: List<Int> }

pub fn Source.new(name: Str, text: Str) -> Source {
  var line_starts: List<Int> = [0]
  for at, byte in text.bytes {
    if byte == '\n' { line_starts.push(at + 1) }
  }

  Source { name: printable(name), text, line_starts }
}

fn printable(text: Str) -> Text {
  printf.replace_control_chars(text.replace("\t", "    ").replace("\r", ""))
}

fn Source.raw_line(self, line: Int) -> Str { @text[@line_starts[line - 1]..].cut('\n').0 }

// A line without its indentation, cut short if it's long.
pub fn Source.excerpt(self, line: Int) -> Text {
  unicode.truncate(printable(@raw_line(line).trim().first_bytes(400)), 60)
}

// The span's first line with its number, and under that, a mark below each column of the span.
pub fn Source.underline(self, span: Span) -> Text {
  line = @raw_line(span.line)
  line_start = @line_starts[span.line - 1]
  before = line[..span.start - line_start]
  marked = line[before.size..min(span.end - line_start, line.size)]

  number = "{span.line}"
  indent = " ".repeat(unicode.display_width(printable(before)))
  marks = "^".repeat(max(unicode.display_width(printable(marked)), 1))
  "  {number} │ {printable(line)}\n  {" ".repeat(number.size)} │ {indent}{marks}\n"
}

pub fn Source.explain(self, mistake: Mistake) -> Text {
  "{@name}:{mistake.span.line}: error: {printable(mistake.message)}\n{@underline(mistake.span)}"
}

test "a mark lines up after tabs and wide characters, and stops at the end of the line" {
  source = Source.new("a.tet", "one\r\n\t\"日\" f(1,\r\n2)")
  expect source.underline(Span { line: 2, start: 12, end: 20 })
    == "  2 │     \"日\" f(1,\n    │          ^^^^\n"
  expect source.excerpt(2) == "\"日\" f(1,"
}
