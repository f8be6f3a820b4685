import ./parser

fn schema_of(text: Str) -> Schema {
  var program = syntax.Program {}
  parser.parse(edit program, "f", text)
  Schema.new(program)
}

fn mistake_in(text: Str) -> Text {
  _ = schema_of(text) catch e { return "{e.place.column}: {e.message}" }
  "none"
}

test "a table has columns, any number of keys and a word for its rows" {
  schema = schema_of("table t (key, b, c?) key (b, key) row thing key (c)  table log (a)")
  expect schema.tables["t"].keys == [[1, 0], [2]]
  expect schema.tables["t"].noun == "thing"
  expect schema.tables["t"].columns.map(column => column.is_nullable) == [false, false, true]
  expect schema.tables["log"].keys.is_empty()
}

test "a table that makes no sense is refused" {
  expect mistake_in("table t (a) table t (b)") == "19: `t` is declared twice"
  expect mistake_in("table t (a, a)") == "13: `a` is listed twice"
  expect mistake_in("table t (a) key (b)") == "18: `t` has no column `b`"
  expect mistake_in("table t (a) key (a, a)") == "21: `a` is listed twice"
  expect mistake_in("table t (a) key ()") == "18: expected a column, but found `)`"
  expect mistake_in("table t (a b)") == "12: expected `,` or `)`, but found `b`"
  expect mistake_in("table t (a) kye (a)")
    == "13: expected `key`, `row` or a new declaration, but found `kye`"
}
