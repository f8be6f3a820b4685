import ./parser

fn schema_of(text: Str) -> Schema {
  var program = syntax.Program {}
  parser.parse(edit program, "f", text)
  Schema.new(program)
}

fn mistake_in(text: Str) -> Text {
  _ = schema_of(text) catch e { return "{e.place.column}: {e.message}" }
  "none"
}

test "a table has columns, any number of keys and a word for its rows" {
  schema = schema_of("table t (key, b, c?) key (b, key) row thing key (c)  table log (a)")
  expect schema.tables["t"].keys.map(key => key.positions) == [[1, 0], [2]]
  expect schema.tables["t"].noun == "thing"
  expect schema.tables["t"].columns.map(column => column.is_nullable) == [false, false, true]
  expect schema.tables["log"].keys.is_empty()
}

test "a table that makes no sense is refused" {
  expect mistake_in("table t (a) table t (b)") == "19: `t` is declared twice"
  expect mistake_in("table t (a, a)") == "13: `a` is listed twice"
  expect mistake_in("table t (a) key (b)") == "18: `t` has no column `b`"
  expect mistake_in("table t (a) key (a, a)") == "21: `a` is listed twice"
  expect mistake_in("table t (a) key ()") == "18: expected a column, but found `)`"
  expect mistake_in("table t (a b)") == "12: expected `,` or `)`, but found `b`"
  expect mistake_in("table t (a) kye (a)")
    == "13: expected `key`, `row` or a new declaration, but found `kye`"
}

test "a key may have a `where`, whose text is kept on one line" {
  schema = schema_of("""
    table t (a, where, c?) key (a) where t.where in (1,2)  # why
      and c is null row thing key (where)
    """)

  expect schema.tables["t"].keys.map(key => key.condition) == [
    Where { text: "t.where in (1,2) and c is null", tests: [:among(1, ["1", "2"]), :is_null(2)] },
    Where { text: "", tests: [] },
  ]
}

test "a `where` can only test its table's own columns, one at a time" {
  start = "table t (a, b) key (a) where"
  expect mistake_in("{start} c = 1") == "30: `t` has no column `c`"
  expect mistake_in("table u (b) {start} u.b = 1") == "42: `t` has no column `u.b`"
  expect mistake_in("{start} b = active") == "34: `t` has no column `active`"
  expect mistake_in("{start} b = 1 and a {each("=", "<", "!=")} {each("a", "b")}")
    == "40: a `where` can't compare two columns"
  expect mistake_in(start) == "29: expected a column, but found the end of the file"
}

test "a relationship that makes no sense is refused" {
  expect mistake_in("table t (a) relationship t (a) -> u (a)") == "35: `u` isn't a table"
  expect mistake_in("table t (a) relationship t (b) -> t (a)") == "29: `t` has no column `b`"
  expect mistake_in("table t (a, b) relationship t (a) -> t (a, b)")
    == "38: both sides of a relationship need the same number of columns"
}

test "each side of a relationship has its own table's `where`" {
  start = "table t (a) table u (b) relationship t (a)"
  expect mistake_in("{start} where t.a = -1-> u (b) where u.b is null") == "none"
  expect mistake_in("{start} where b = 1 -> u (b)") == "50: `t` has no column `b`"
  expect mistake_in("{start} -> u (b) where t.a = 1") == "59: `u` has no column `t.a`"
  expect mistake_in("{start} -> u (b) where b < b") == "59: a `where` can't compare two columns"
}

fn columns(name: Str, positions: [Int], tests: [Condition<Int>] = []) -> Passing {
  Passing.new(name, positions.map(position => [position]), tests)
}

test "relationships chain, in one direction, and may form a cycle" {
  schema = schema_of("""
    relationship a (x) -> b (x)  relationship b (x) -> c (x)  relationship c (x) -> b (x)
    table a (x)  table b (x)  table c (x)
    """)

  expect schema.promises_match(columns("a", [0]), columns(each("a", "b", "c"), [0]))
  expect not schema.promises_match(columns("c", [0]), columns("a", [0]))
}

test "a row matches itself, but its own tests promise nothing of a match" {
  schema = schema_of("table a (x, y) table b (x, y) relationship a (x) -> b (x) where y = 1")
  passing = columns("a", [0], [:fixed(1, "1")])
  expect schema.promises_match(passing, columns("a", [0]))
  expect not schema.promises_match(passing, passing)
}

test "a relationship of several columns promises nothing where one of them is null" {
  schema = schema_of("table a (x, y?)  table b (x, y)  relationship a (x, y) -> b (y, x)")
  expect schema.promises_match(columns("a", [1, 0]), columns("b", [0, 1]))
  expect not schema.promises_match(columns("a", [0, 1]), columns("b", [0, 1]))
  expect not schema.promises_match(columns("a", [0]), columns("b", [1]))
  expect schema.promises_match(columns("a", [0], [:is_not_null(1)]), columns("b", [1]))
}

test "a value that two columns hold is followed from both" {
  schema = schema_of("table a (x?, y?)  table b (x, y, z)  relationship a (x, y) -> b (x, y)")
  both = Passing.new("a", [[0, 1]], [])
  expect schema.promises_match(both, columns("b", [each(0, 1)]))
  expect not schema.promises_match(both, columns("b", [2]))
}

test "two relationships don't promise one row that satisfies both" {
  schema = schema_of(
    "table a (x, y) table b (x, y) relationship a (x) -> b (x) relationship a (y) -> b (y)"
  )
  expect not schema.promises_match(columns("a", [0, 1]), columns("b", [0, 1]))
}
