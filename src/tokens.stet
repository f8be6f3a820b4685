// Splits a file into tokens, and hands them to the parser. No word is reserved, so a column may be
// called `key` or `group`.
import scan
import unicode

pub data Place { file: Text, line: Int, column: Int }

pub fn Place.text(self) -> Text { "{@file}:{@line}:{@column}" }

// Input that can't be understood.
pub data Mistake { place: Place, message: Text }

pub data Name { text: Text, place: Place }

pub fn Name.mistake(self, message: Str) -> Mistake { Mistake { place: @place, message } }

type Kind = word | constant | symbol | end
type Token { kind: Kind, text: Text, place: Place, follows_space: Bool }

// A symbol comes before any that it begins with.
const symbols: List<Text> = [
  "->", "!=", "<>", "<=", ">=", "<", ">", "=", "(", ")", ",", ".", "?", "*",
]

const digits = ascii_set("0123456789")

fn starts_word(c: Char) -> Bool { c == '_' or unicode.is_letter(c) }

// A comment stops at anything that an editor may show as a new line, so it can't hide a stage.
fn ends_comment(c: Char) -> Bool { c is '\n'..='\r' | '\u{85}' | '\u{2028}' | '\u{2029}' }

// Skips spaces and comments.
fn skip_gap(edit input: scan.Scanner) {
  while input.skip_to_token() == '#' { _ = input.eat_chars_while(c => not ends_comment(c)) }
}

fn eat_number(edit input: scan.Scanner) -> Bool {
  if not (input.rest.trim_prefix("-").get(0) is some(first) and first.is_digit()) { return false }
  _ = input.eat("-")
  input.skip_while(digits)
  if input.rest.get(1) is some(next) and next.is_digit() and input.eat(".") {
    input.skip_while(digits)
  }

  true
}

fn eat_token(edit input: scan.Scanner, place: Place) -> Kind {
  first = input.peek() else return :end
  if starts_word(first) {
    _ = input.eat_chars_while(c => starts_word(c) or c.is_digit())
    return :word
  }

  if input.eat("\"") or input.eat("'") {
    _ = input.eat_chars_while(c => c != first and not c.is_unsafe_to_print())
    if input.eat("{first}") { return :constant }
    fail Mistake {
      place,
      message: "this quote isn't closed before a line break or a control character",
    }
  }

  if eat_number(edit input) { return :constant }
  for symbol in symbols {
    if input.eat(symbol) { return :symbol }
  }

  shown = if first is '!'..='~' { "`{first}`" } else { "U+{Int(first).hex(4).upper_ascii()}" }
  fail Mistake { place, message: "unexpected character {shown}" }
}

// The last token is always the end of the file, and is never passed.
pub type Tokens { all: List<Token>, at: Size = 0 }

pub fn Tokens.new(file: Str, text: Str) -> Tokens {
  var all = List<Token>(), place = Place { file, line: 1, column: 1 }
  var input = scan.new(text.trim_prefix("\u{feff}"))
  loop {
    gap_start = input.offset()
    skip_gap(edit input)
    place.pass(input.text_since(gap_start))
    start = input.offset()
    kind = eat_token(edit input, place)
    all.push(Token { kind, text: input.text_since(start), place, follows_space: start > gap_start })
    if kind == :end { return Tokens { all } }
    place.pass(input.text_since(start))
  }
}

fn Place.pass(edit self, text: Str) {
  for c in text.replace("\r\n", "\n").chars {
    if c is '\n' | '\r' {
      @line += 1
      @column = 1
    } else {
      @column += 1
    }
  }
}

pub fn Tokens.is_at_end(self) -> Bool { @all[@at].kind == :end }

pub fn Tokens.place(self) -> Place { @all[@at].place }

pub fn Tokens.position(self) -> Size { @at }

// Returns all that was consumed since `position` gave `start`, on one line and without comments.
pub fn Tokens.text_since(self, start: Size) -> Text {
  var text = ""
  for index, token in @all[start..@at] {
    if index > 0 and token.follows_space { text.add(" ") }
    text.add(token.text)
  }

  text
}

pub fn Tokens.unexpected(self, wanted: Str) -> Mistake {
  found = if @is_at_end() { "the end of the file" } else { "`{@all[@at].text}`" }
  Mistake { place: @place(), message: "expected {wanted}, but found {found}" }
}

// Consumes this word or symbol if it comes next.
pub fn Tokens.eat(edit self, text: Str) -> Bool {
  require not text.is_empty()

  if @all[@at].text != text { return false }
  @at += 1
  true
}

pub fn Tokens.eat_constant(edit self) -> Bool {
  if @all[@at].kind != :constant { return @eat("true") or @eat("false") }
  @at += 1
  true
}

pub fn Tokens.need(edit self, text: Str) {
  if not @eat(text) { fail @unexpected("`{text}`") }
}

pub fn Tokens.name(edit self, wanted: Str) -> Name {
  if @all[@at].kind != :word { fail @unexpected(wanted) }
  name = Name { text: @all[@at].text, place: @place() }
  @at += 1
  name
}
