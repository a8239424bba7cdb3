fn kinds(text: Str) -> List<TokenKind> { tokens(text).map(token => token.kind) }

fn refusal(text: Str) -> Mistake? {
  _ = tokens(text) catch found { return found }
  none
}

test "the longest symbol wins, and comments are skipped" {
  found = tokens("if iffy<<=-1 // a note\r\n\n  &&&x")
  expect found.map(token => token.text).join(" ") == "if iffy <<= - 1 && & x "
  expect found.map(token => token.span.line) == [1, 1, 1, 1, 1, 3, 3, 3, 3]
  expect found[0].kind == :keyword and found[1].kind == :name
}

test "numbers, characters and strings" {
  expect kinds(`1_000 0xff 'a' '\n'`)
    == [TokenKind.number(1000), :number(255), :number(97), :number(10), :end]
  expect kinds(`"\t\\\'"`) == [TokenKind.string([9, 92, 39]), :end]
  expect kinds(`"é\0\"//"`) == [TokenKind.string([0xc3, 0xa9, 0, '"', '/', '/']), :end]
}

test "a malformed token is a mistake on its own line" {
  bad = each("9223372036854775808", "12ab", "0x", "\"open\n\"", `"\q"`, "'ab'", "''", "€", `"\`)
  expect tokens("x\n{bad}") fails Mistake { span: Span { line: 2, start: 2, .. }, .. }
}

table Fragment | text: Str {
  minus        | "-"
  plus         | "+"
  equals       | "="
  greater      | ">"
  open         | "("
  space        | " "
  name         | "x"
}

test "code is refused exactly where two like signs first touch" (fragments: List<Fragment>) {
  code = fragments.map(fragment => fragment.text).join("")
  if ["--", "++"].filter_map(pair => code.find_bytes(pair)).min() is some(start) {
    sign = code[start..start + 1]
    expect refusal(code) == Mistake {
      span: Span { line: 1, start, end: start + 2 },
      message: "the language has no `{sign}{sign}`, so write `{sign}= 1` as a statement",
    }
  } else {
    expect tokens(code).map(token => token.text).join("") == code.replace(" ", "")
  }

  expect kinds("\"{code}\" //{code}") == [TokenKind.string(copy code.bytes), :end]
}

fn is_refused_as_octal(text: Str) -> Bool {
  refusal(text) is some(found) and found.message.starts_with("the language has no octal")
}

// 10 stands for an underscore.
type Figure = Int where 0 <= it <= 10

test "a decimal number is accepted exactly if it's written as it prints" (figures: List<Figure>) {
  rest = figures.first_items(17).map(figure => if figure == 10 { "_" } else { "{figure}" })
  written = "{each(0, 1, 9)}{rest.join("")}"
  digits = written.replace("_", "")
  number = try digits.to_int()
  if digits == "{number}" {
    expect kinds(written) == [TokenKind.number(number), :end]
  } else {
    expect is_refused_as_octal(written)
  }
}

test "an escape is one byte whatever follows it, unless C would read on in octal" {
  (escape, byte) = each((`\0`, u8(0)), (`\n`, u8(10)), (`\\`, u8(92)))
  for next in "/0123456789:_ax ".bytes {
    inside = "{escape}{Char(next)}1"
    if byte == 0 and "01234567".has(next) {
      expect is_refused_as_octal("\"{inside}\"") and is_refused_as_octal("'{inside}'")
    } else {
      expect kinds("\"{inside}\"") == [TokenKind.string([byte, next, '1']), :end]
    }
  }
}

test "a 0 that begins no octal is accepted" {
  expect kinds(`0 0_ 0x0f 0x007 '\0' "07" // 0644 "\012"`) == [
    TokenKind.number(0),
    :number(0),
    :number(15),
    :number(7),
    :number(0),
    :string(['0', '7']),
    :end,
  ]
}
