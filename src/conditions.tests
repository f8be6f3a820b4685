import ./parser
import ./syntax

// The columns are `a` and `b`.
fn test_of(text: Str) -> Condition<Column> {
  var program = syntax.Program {}
  parser.parse(edit program, "f", "report r from t filter {text}")
  :filter([written]) = program.reports[0].stages[0].step else panic("it's one test")
  resolve(written, reference => if reference.name == "a" { 0 } else { 1 })
}

fn implies(known: Str, wanted: Str) -> Bool { follows(test_of(wanted), test_of(known)) }

test "a test follows from itself, and only on its own column" {
  rest = each("= 1", "in (1, 2)", "< 1", "<= 1", "> 1", ">= 1", "!= 1", "is null", "is not null")
  expect implies("a {rest}", "a {rest}")
  expect not implies("b {rest}", "a {rest}")
}

expect implies("a <> 1", "a != 1") and implies("a != 1", "a <> 1")

test "a list follows from constants that are all among its own" {
  expect implies(each("a = 1", "a in (2)", "a in (2, 1)", "a in (3, 1, 2)"), "a in (1, 2, 3)")
  expect implies("a in (1, 1)", "a = 1")
  expect not implies(each("a = 3", "a in (1, 3)", "a <= 1"), each("a = 1", "a in (1, 2)"))
}

test "`is not null` follows from any comparison" {
  expect implies(each("a = 1", "a in (1, 2)", "a != 1", "b = a", "b < a"), "a is not null")
  expect not implies("a is null", "a is not null")
}

test "constants are the same if they're written the same, apart from the kind of quote" {
  operator = each("=", "!=", "<")
  expect implies("a {operator} \"x\"", "a {operator} 'x'")
  expect not implies("a {operator} {each("1.0", "01", "'1'", "true")}", "a {operator} 1")
  expect not implies("a {operator} {each(`"'x'"`, "'X'", "'x '")}", "a {operator} 'x'")
}

test "constants are never assumed to differ, or to be in any order" {
  expect not implies("a = 1", each("a != 2", "a < 2", "a <= 1"))
  expect not implies("a < 1", each("a != 1", "a < 2", "a <= 1", "a > 1"))
}

// One constant in two kinds of quote doesn't fix its column.
expect test_of(`a in ('x', "x")`) is :among(_, _)
