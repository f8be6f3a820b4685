fn texts(text: Str) -> List<Text> { Tokens.new("f", text).all.map(token => token.text) }

fn mistake_in(text: Str) -> Text {
  _ = Tokens.new("f", text) catch e { return "{e.place.line}:{e.place.column}: {e.message}" }
  "none"
}

expect texts("a.b<=-1.5 # note\n'x \"y'->élève_2")
  == ["a", ".", "b", "<=", "-1.5", "'x \"y'", "->", "élève_2", ""]

expect texts("\u{feff}a\r\n\"#\"") == ["a", "\"#\"", ""]

test "a mistake has its line, and its column in characters" {
  expect mistake_in("a\n é;") == "2:3: unexpected character `;`"
  expect mistake_in("\u{1b}") == "1:1: unexpected character U+001B"
  expect mistake_in("a 'b\n'")
    == "1:3: this quote isn't closed before a line break or a control character"
}

test "what was consumed reads back as one line" {
  var tokens = Tokens.new("f", "sum(a,  # why\n  'b')")
  expect tokens.name("a name").text == "sum"
  expect tokens.eat("(") and tokens.eat("a") and tokens.eat(",") and not tokens.eat("b")
  expect tokens.eat_constant() and tokens.eat(")") and tokens.is_at_end()
  expect tokens.text_since(0) == "sum(a, 'b')"
  expect tokens.need(")") fails Mistake {
    message: "expected `)`, but found the end of the file",
    ..,
  }
}

// All that Unicode calls a mandatory break, and so all that an editor may show as a new line.
const line_breaks = "\n\u{b}\u{c}\r\u{85}\u{2028}\u{2029}"

test "a comment hides the rest of its line, and nothing that may be shown on the next" {
  for code in 0..0x3000 {
    c = Char.of(u32(code)) else panic("these are all characters")
    text = "a # note{c}b"
    is_hidden = mistake_in(text) == "none" and not texts(text).has("b")
    expect (code, is_hidden) == (code, not line_breaks.contains("{c}"))
  }
}

test "a line may end in LF, CR LF or CR" {
  line = each("a", "a # note") + each("\n", "\r\n", "\r")
  expect mistake_in("{line}{line}  # note{each("\n", "\r\n", "\r")} ;")
    == "4:2: unexpected character `;`"
}
