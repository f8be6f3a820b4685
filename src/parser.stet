import ./syntax { ColumnDeclaration, Program, Table }
import ./tokens { Name, Tokens }

// Adds one file's declarations to the program.
pub fn parse(edit program: Program, file: Str, text: Str) {
  var input = Tokens.new(file, text)
  var wanted = "`table`"
  while not input.is_at_end() {
    if input.eat("table") {
      program.tables.push(parse_table(edit input))
      wanted = "`key`, `row` or a new declaration"
    } else {
      fail input.unexpected(wanted)
    }
  }
}

// Parses one or more items, with `separator` between them.
fn separated<T, E>(
  edit input: Tokens,
  separator: Str,
  item: fn(edit Tokens) -> T fails E,
) -> List<T> {
  var items = List<T>()
  loop {
    items.push(item(edit input))
    if not input.eat(separator) { return items }
  }
}

fn parenthesized<T, E>(edit input: Tokens, item: fn(edit Tokens) -> T fails E) -> List<T> {
  input.need("(")
  items = separated(edit input, ",", item)
  if not input.eat(")") { fail input.unexpected("`,` or `)`") }
  items
}

fn parse_column_name(edit input: Tokens) -> Name { input.name("a column") }

fn parse_column_declaration(edit input: Tokens) -> ColumnDeclaration {
  name = parse_column_name(edit input)
  ColumnDeclaration { name, is_nullable: input.eat("?") }
}

fn parse_table(edit input: Tokens) -> Table {
  name = input.name("the table's name")
  var declared = Table { name, columns: parenthesized(edit input, parse_column_declaration) }
  loop {
    if input.eat("key") {
      declared.keys.push(parenthesized(edit input, parse_column_name))
    } else if declared.noun is none and input.eat("row") {
      declared.noun = input.name("a word for one row").text
    } else {
      return declared
    }
  }
}
