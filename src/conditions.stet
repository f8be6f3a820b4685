// Tests on a row, and what they tell us about the rows that pass. As in SQL, a comparison with null
// never passes.
import ./facts { Column, Row, Rule }

// Only what matters to the analysis is kept, so constants and the kind of inequality are left out.
pub type Condition<C> =
  | equal(C, C)
  | fixed(C)           // It equals a constant.
  | compared(List<C>)  // Any other comparison, of one or two columns.
  | is_null(C)
  | is_not_null(C)

pub fn resolve<C: Copy, E>(
  condition: Condition<C>,
  find: fn(C) -> Column fails E,
) -> Condition<Column> {
  match condition {
    :equal(left, right) => :equal(find(left), find(right))
    :fixed(column) => :fixed(find(column))
    :compared(list) => :compared(list.map(column => find(column)))
    :is_null(column) => :is_null(find(column))
    :is_not_null(column) => :is_not_null(find(column))
  }
}

pub spec fn reads(condition: Condition<Column>, column: Column) -> Bool {
  match condition {
    :equal(left, right) => column == left or column == right
    :compared(list) => list.has(column)
    :fixed(own) | :is_null(own) | :is_not_null(own) => column == own
  }
}

// Whether null in this column fails the test, though the test doesn't speak of null.
pub spec fn compares(condition: Condition<Column>, column: Column) -> Bool {
  reads(condition, column) and condition is not :is_null(_) | :is_not_null(_)
}

pub spec fn is_tested(tests: [Condition<Column>], column: Column) -> Bool {
  any condition in tests { reads(condition, column) }
}

pub spec fn are_within(tests: [Condition<Column>], width: Int) -> Bool {
  every condition in tests {
    every column: Column {
      if reads(condition, column) { 0 <= column < width }
    }
  }
}

pub fn columns_of(condition: Condition<Column>) -> List<Column> {
  claim every column: Column { result.has(column) == reads(condition, column) }

  match condition {
    :equal(left, right) => [left, right]
    :compared(list) => list
    :fixed(column) | :is_null(column) | :is_not_null(column) => [column]
  }
}

// Whether a row could pass. `constants` has the value that the tests fix each column to.
pub spec fn may_pass(row: Row, condition: Condition<Column>, constants: Row) -> Bool {
  match condition {
    :equal(left, right) => row.has(left) and row.get(left) == row.get(right)
    :fixed(column) => row.has(column) and row.get(column) == constants.get(column)
    :compared(list) => every column in list { row.has(column) }
    :is_null(column) => not row.has(column)
    :is_not_null(column) => row.has(column)
  }
}

pub spec fn may_pass_all(row: Row, tests: [Condition<Column>], constants: Row) -> Bool {
  every condition in tests { may_pass(row, condition, constants) }
}

pub spec fn all_may_pass(rows: [Row], tests: [Condition<Column>], constants: Row) -> Bool {
  every row in rows { may_pass_all(row, tests, constants) }
}

// Whether the test equates `column` with a constant, or with one of the columns before `width`.
pub spec fn pins(condition: Condition<Column>, column: Column, width: Int) -> Bool {
  match condition {
    :equal(left, right) => (left == column and right < width) or (right == column and left < width)
    :fixed(own) => own == column
    else => false
  }
}

// What's known about any two rows that pass.
pub spec fn is_reflected(condition: Condition<Column>, a: Row, b: Row) -> Bool {
  match condition {
    :equal(left, right) => (a.get(left) == b.get(left)) == (a.get(right) == b.get(right))
      and a.has(left)
      and b.has(left)
      and a.has(right)
      and b.has(right)
    :fixed(column) => a.get(column) == b.get(column) and a.has(column) and b.has(column)
    :compared(list) => facts.have(list, a, b)
    :is_null(column) => a.get(column) == b.get(column)
    :is_not_null(column) => a.has(column) and b.has(column)
  }
}

pub spec fn are_reflected(tests: [Condition<Column>], a: Row, b: Row) -> Bool {
  every condition in tests { is_reflected(condition, a, b) }
}

pub fn rules_of(condition: Condition<Column>) -> List<Rule> {
  // The rules hold for any two rows that pass.
  claim every a: Row, b: Row, constants: Row {
    if may_pass(a, condition, constants) and may_pass(b, condition, constants) {
      facts.obey(result, a, b)
    }
  }

  claim every a: Row, b: Row { facts.obey(result, a, b) == is_reflected(condition, a, b) }
  claim every rule in result {
    reads(condition, rule.conclusion.column())
      and every fact in rule.given { reads(condition, fact.column()) }
  }

  match condition {
    :equal(left, right) => [
      Rule { given: [:same(left)], conclusion: :same(right) },
      Rule { given: [:same(right)], conclusion: :same(left) },
      facts.always(:present(left)),
      facts.always(:present(right)),
    ]
    :fixed(column) => [facts.always(:same(column)), facts.always(:present(column))]
    :compared(list) => list.map(column => facts.always(:present(column)))
    :is_null(column) => [facts.always(:same(column))]
    :is_not_null(column) => [facts.always(:present(column))]
  }
}

pub fn rules_of_all(tests: [Condition<Column>]) -> List<Rule> {
  claim every width: Int {
    if are_within(tests, width) {
      every rule in result { rule.is_within(width) }
    }
  }

  claim every a: Row, b: Row, constants: Row {
    if may_pass_all(a, tests, constants) and may_pass_all(b, tests, constants) {
      facts.obey(result, a, b)
    }
  }

  claim every a: Row, b: Row { facts.obey(result, a, b) == are_reflected(tests, a, b) }

  tests.flat_map(rules_of)
}

pub fn columns_of_all(tests: [Condition<Column>]) -> List<Column> {
  claim every column: Column { result.has(column) == is_tested(tests, column) }

  tests.flat_map(columns_of)
}
