// Tests on a row, and what they tell us about the rows that pass. As in SQL, a comparison with null
// never passes.
import ./facts { Column, Row, Rule }

// As it's written, but with text always in single quotes. Two that differ may still be one value.
pub type Constant = Text

// The value of each constant, for claims.
pub type Constants = SpecMap<Constant, Int>

pub type Inequality = unequal | less | at_most | greater | at_least

pub type Condition<C> =
  | equal(C, C)
  | compared(List<C>)  // Any other comparison of columns. Which one it is doesn't matter.
  | fixed(C, Constant)
  | among(C, List<Constant>)
  | bounded(C, Inequality, Constant)
  | is_null(C)
  | is_not_null(C)

pub fn resolve<C: Copy, E>(
  condition: Condition<C>,
  find: fn(C) -> Column fails E,
) -> Condition<Column> {
  match condition {
    :equal(left, right) => :equal(find(left), find(right))
    :compared(list) => :compared(list.map(column => find(column)))
    :fixed(column, constant) => :fixed(find(column), constant)
    :among(column, listed) => :among(find(column), listed)
    :bounded(column, inequality, constant) => :bounded(find(column), inequality, constant)
    :is_null(column) => :is_null(find(column))
    :is_not_null(column) => :is_not_null(find(column))
  }
}

// Whether this is `before`, with its columns renumbered.
pub spec fn is_moved(condition: Condition<Column>, before: Condition<Column>, by: Int) -> Bool {
  match before {
    :equal(a, b) => condition is :equal(left, right) and left == a + by and right == b + by
    :compared(list) => condition is :compared(own) and own == list.map(column => column + by)
    :fixed(column, constant) =>
      condition is :fixed(own, same) and own == column + by and same == constant
    :among(column, listed) =>
      condition is :among(own, same) and own == column + by and same == listed
    :bounded(column, inequality, constant) => condition is :bounded(own, kind, same)
      and own == column + by
      and kind == inequality
      and same == constant
    :is_null(column) => condition is :is_null(own) and own == column + by
    :is_not_null(column) => condition is :is_not_null(own) and own == column + by
  }
}

pub spec fn are_moved(tests: [Condition<Column>], before: [Condition<Column>], by: Int) -> Bool {
  tests.size == before.size and every at, condition in tests { is_moved(condition, before[at], by) }
}

proof fn moving_stays_within(
  condition: Condition<Column>,
  before: Condition<Column>,
  by: Int,
  width: Int,
) {
  require is_moved(condition, before, by)

  claim if is_within(before, width) and by >= 0 { is_within(condition, width + by) }

  prove every column: Column { not reads(condition, column) or reads(before, column - by) }
}

pub proof fn moving_changes_nothing(
  condition: Condition<Column>,
  before: Condition<Column>,
  by: Int,
  row: Row,
  part: Row,
  width: Int,
  constants: Constants,
) {
  require is_moved(condition, before, by),
    is_within(before, width),
    facts.has_part(row, part, by, width)

  claim may_pass(row, condition, constants) == may_pass(part, before, constants)
}

pub fn shift(condition: Condition<Column>, by: Int) -> Condition<Column> {
  claim is_moved(result, condition, by)
  claim every width: Int {
    if is_within(condition, width) and by >= 0 { is_within(result, width + by) }
  } by {
    moving_stays_within(result, condition, by, width)
  }

  resolve(condition, column => column + by)
}

pub spec fn reads(condition: Condition<Column>, column: Column) -> Bool {
  match condition {
    :equal(left, right) => column == left or column == right
    :compared(list) => list.has(column)
    :fixed(own, _) | :among(own, _) | :bounded(own, _, _) => column == own
    :is_null(own) | :is_not_null(own) => column == own
  }
}

// Whether null in this column fails the test, though the test doesn't speak of null.
pub spec fn compares(condition: Condition<Column>, column: Column) -> Bool {
  reads(condition, column) and condition is not :is_null(_) | :is_not_null(_)
}

pub spec fn is_tested(tests: [Condition<Column>], column: Column) -> Bool {
  any condition in tests { reads(condition, column) }
}

pub spec fn is_within(condition: Condition<Column>, width: Int) -> Bool {
  every column: Column {
    if reads(condition, column) { 0 <= column < width }
  }
}

pub spec fn are_within(tests: [Condition<Column>], width: Int) -> Bool {
  every condition in tests { is_within(condition, width) }
}

pub fn columns_of(condition: Condition<Column>) -> List<Column> {
  claim every column: Column { result.has(column) == reads(condition, column) }

  match condition {
    :equal(left, right) => [left, right]
    :compared(list) => list
    :fixed(column, _) | :among(column, _) | :bounded(column, _, _) => [column]
    :is_null(column) | :is_not_null(column) => [column]
  }
}

spec fn Inequality.holds(self, value: Int, bound: Int) -> Bool {
  match self {
    :unequal => value != bound
    :less => value < bound
    :at_most => value <= bound
    :greater => value > bound
    :at_least => value >= bound
  }
}

// Whether a row could pass. For every test but `compared`, that's whether it does.
pub spec fn may_pass(row: Row, condition: Condition<Column>, constants: Constants) -> Bool {
  match condition {
    :equal(left, right) => row.has(left) and row.get(left) == row.get(right)
    :compared(list) => every column in list { row.has(column) }
    :fixed(column, constant) => row.has(column) and row.get(column) == constants.get(constant)
    :among(column, listed) => row.has(column)
      and any constant in listed { row.get(column) == constants.get(constant) }
    :bounded(column, inequality, constant) => row.get(column) is some(value)
      and constants.get(constant) is some(bound)
      and inequality.holds(value, bound)
    :is_null(column) => not row.has(column)
    :is_not_null(column) => row.has(column)
  }
}

pub spec fn may_pass_all(row: Row, tests: [Condition<Column>], constants: Constants) -> Bool {
  every condition in tests { may_pass(row, condition, constants) }
}

pub spec fn all_may_pass(rows: [Row], tests: [Condition<Column>], constants: Constants) -> Bool {
  every row in rows { may_pass_all(row, tests, constants) }
}

// Returns whether a row that passes `known` is sure to pass `wanted`, by the few rules that
// README.md gives. A comparison of columns follows from nothing, since no `where` has one.
pub fn follows(wanted: Condition<Column>, known: Condition<Column>) -> Bool {
  // This holds whichever constants are really equal.
  claim every row: Row, constants: Constants {
    if result and may_pass(row, known, constants) { may_pass(row, wanted, constants) }
  }

  claim if wanted == known { result == (wanted is not :equal(_, _) | :compared(_)) }
  claim if wanted is :is_not_null(column) and compares(known, column) { result }

  match wanted {
    :equal(_, _) | :compared(_) => false
    :fixed(column, constant) => is_limited_to(known, column, [constant])
    :among(column, listed) => is_limited_to(known, column, listed)
    :bounded(_, _, _) | :is_null(_) => wanted == known
    :is_not_null(column) => known is not :is_null(_) and columns_of(known).has(column)
  }
}

pub fn all_follow(wanted: [Condition<Column>], known: [Condition<Column>]) -> Bool {
  wanted.all(condition => known.any(other => follows(condition, other)))
}

fn is_limited_to(known: Condition<Column>, column: Column, allowed: [Constant]) -> Bool {
  match known {
    :fixed(own, constant) => own == column and allowed.has(constant)
    :among(own, listed) => own == column and listed.all(constant => allowed.has(constant))
    else => false
  }
}

// Whether the test equates `column` with a constant, or with one of the columns before `width`.
pub spec fn pins(condition: Condition<Column>, column: Column, width: Int) -> Bool {
  match condition {
    :equal(left, right) => (left == column and right < width) or (right == column and left < width)
    :fixed(own, _) => own == column
    else => false
  }
}

// What's known about any two rows that pass.
pub spec fn is_reflected(condition: Condition<Column>, a: Row, b: Row) -> Bool {
  match condition {
    :equal(left, right) => (a.get(left) == b.get(left)) == (a.get(right) == b.get(right))
      and a.has(left)
      and b.has(left)
      and a.has(right)
      and b.has(right)
    :fixed(column, _) => a.get(column) == b.get(column) and a.has(column) and b.has(column)
    :compared(list) => facts.have(list, a, b)
    :is_null(column) => a.get(column) == b.get(column)
    :among(column, _) | :bounded(column, _, _) | :is_not_null(column) =>
      a.has(column) and b.has(column)
  }
}

pub spec fn are_reflected(tests: [Condition<Column>], a: Row, b: Row) -> Bool {
  every condition in tests { is_reflected(condition, a, b) }
}

pub fn rules_of(condition: Condition<Column>) -> List<Rule> {
  // The rules hold for any two rows that pass.
  claim every a: Row, b: Row, constants: Constants {
    if may_pass(a, condition, constants) and may_pass(b, condition, constants) {
      facts.obey(result, a, b)
    }
  }

  claim every a: Row, b: Row { facts.obey(result, a, b) == is_reflected(condition, a, b) }
  claim every rule in result {
    reads(condition, rule.conclusion.column())
      and every fact in rule.given { reads(condition, fact.column()) }
  }

  match condition {
    :equal(left, right) => [
      Rule { given: [:same(left)], conclusion: :same(right) },
      Rule { given: [:same(right)], conclusion: :same(left) },
      facts.always(:present(left)),
      facts.always(:present(right)),
    ]
    :fixed(column, _) => [facts.always(:same(column)), facts.always(:present(column))]
    :compared(list) => list.map(column => facts.always(:present(column)))
    :is_null(column) => [facts.always(:same(column))]
    :among(column, _) | :bounded(column, _, _) | :is_not_null(column) => [
      facts.always(:present(column)),
    ]
  }
}

pub fn rules_of_all(tests: [Condition<Column>]) -> List<Rule> {
  claim every width: Int {
    if are_within(tests, width) {
      every rule in result { rule.is_within(width) }
    }
  }

  claim every a: Row, b: Row, constants: Constants {
    if may_pass_all(a, tests, constants) and may_pass_all(b, tests, constants) {
      facts.obey(result, a, b)
    }
  }

  claim every a: Row, b: Row { facts.obey(result, a, b) == are_reflected(tests, a, b) }

  tests.flat_map(rules_of)
}

pub fn columns_of_all(tests: [Condition<Column>]) -> List<Column> {
  claim every column: Column { result.has(column) == is_tested(tests, column) }

  tests.flat_map(columns_of)
}
