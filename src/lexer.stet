// Splits a program's text into tokens.
import scan
import ./source { Mistake, Span, mistake }

pub type TokenKind = name | keyword | symbol | number(Int) | string(List<u8>) | end
pub data Token { kind: TokenKind, text: Text, span: Span }

const keywords =
  words_in("alloc as break const continue else fn for if null return sizeof struct var while")

// Longer symbols come before the shorter ones that they begin with.
const symbols = words_in(
  `<<= >>= -> == != <= >= << >> && || += -= *= /= %= &= |= ^= `
    + `+ - * / % & | ^ ~ ! < > = ( ) [ ] { } , ; : .`
)

fn words_in(text: Str) -> List<Text> { text.words().map(word => Text(word)) }

const word_bytes = ascii_set_where(c => c is 'a'..='z' | 'A'..='Z' | '0'..='9' | '_')
const octal_digits = ascii_set_where(c => c is '0'..='7')
const spaces = ascii_set(" \t\r")

type Lexer { input: scan.Scanner, line: Int = 1, start: Size = 0 }

// The last token is always `end`.
pub fn tokens(text: Str) -> List<Token> {
  var lexer = Lexer { input: scan.new(text) }, found = List<Token>()
  _ = lexer.input.eat("\u{feff}")
  while lexer.skip_to_token() {
    kind = lexer.token()
    found.push(Token { kind, text: lexer.input.text_since(lexer.start), span: lexer.span() })
  }

  // What's missing at the end is reported just after the last token.
  last = found.last()?.span else Span { line: 1, start: 0, end: 0 }
  found.push(Token { kind: :end, text: "", span: Span { ..last, start: last.end } })
  found
}

fn Lexer.span(self) -> Span { Span { line: @line, start: @start, end: @input.offset() } }

// Returns false at the end of the text.
fn Lexer.skip_to_token(edit self) -> Bool {
  loop {
    @input.skip_while(spaces)
    if @input.eat("//") { _ = @input.eat_until('\n') }
    if not @input.eat("\n") { break }
    @line += 1
  }

  @start = @input.offset()
  not @input.is_at_end()
}

fn Lexer.token(edit self) -> TokenKind {
  word = @input.eat_while(word_bytes)
  if word.get(0) is some(first) {
    if first.is_digit() { return :number(@number(word)) }
    return if keywords.any(keyword => keyword == word) { :keyword } else { :name }
  }

  if @input.eat("\"") { return :string(@quoted("\"")) }
  if @input.eat("'") {
    [byte] = @quoted("'") else fail mistake(@span(), "a character has to be exactly one byte")
    return :number(byte)
  }

  // As two signs, C's `--x` would run, and leave `x` as it was.
  if @input.eat("--") or @input.eat("++") {
    signs = @input.text_since(@start)
    advice = "write `{signs[..1]}= 1` as a statement"
    fail mistake(@span(), "the language has no `{signs}`, so {advice}")
  }

  for symbol in symbols {
    if @input.eat(symbol) { return :symbol }
  }

  _ = @input.next()
  fail mistake(@span(), "this character isn't part of the language")
}

fn Lexer.number(self, word: Str) -> Int {
  digits = word.replace("_", "")
  if digits.size > 1 and digits[0] == '0' and digits.bytes.all(byte => byte.is_digit()) {
    fail mistake(@span(), "the language has no octal, so a decimal number can't begin with 0")
  }

  number = if digits.strip_prefix("0x") is some(hex) {
    hex.parse_digits(16)
  } else {
    digits.parse_digits(10)
  }

  number else fail mistake(@span(), "this isn't a number that fits in an int")
}

fn Lexer.quoted(edit self, quote: Str) -> List<u8> {
  var bytes = List<u8>()
  while not @input.eat(quote) {
    if @input.peek_byte() is none | some('\n') {
      fail mistake(@span(), "this has no closing {quote} on its line")
    }

    if @input.eat("\\") {
      bytes.push(@escape())
    } else {
      from = @input.offset()
      _ = @input.next()
      bytes.extend(@input.text_since(from))
    }
  }

  bytes
}

fn Lexer.escape(edit self) -> u8 {
  match @input.next() {
    some('n') => '\n'
    some('t') => '\t'
    some('0') => {
      if @input.eat_while(octal_digits).is_empty() { return 0 }
      fail mistake(@span(), `the language has no octal, so \0 can't be followed by 0 to 7`)
    }
    some('\\') => '\\'
    some('"') => '"'
    some('\'') => '\''
    else => fail mistake(@span(), `the escapes are \n, \t, \0, \\, \" and \'`)
  }
}
