// Lets the rules speak of the tests in a declared `where`.
//
// Each such test has a hidden column, its mark. That's null in a row that passes the test, and in a
// left join's padding. In a row that fails, it holds the row's identity. So rows that agree on a
// mark either pass its test or are the same row, and a conditional key is just a key that also
// needs its marks. A stage that makes its rows pass a test *clears* the mark: they all have null
// there.
import ./conditions { Condition, Constants, may_pass_all }
import ./facts { Column, FactSet, Row, Rule }

pub data Mark { test: Condition<Column>, column: Column }

pub spec fn Mark.is_within(self, width: Int) -> Bool {
  0 <= @column < width and conditions.is_within(@test, width)
}

// Whether the row has null in the mark of each test that it passes.
pub spec fn fit(marks: [Mark], row: Row, constants: Constants) -> Bool {
  every mark in marks {
    not (conditions.may_pass(row, mark.test, constants) and row.has(mark.column))
  }
}

// Whether both rows agree on each mark whose test follows from one of these.
pub spec fn are_cleared(marks: [Mark], tests: [Condition<Column>], a: Row, b: Row) -> Bool {
  every mark in marks {
    every known in tests {
      not conditions.follows(mark.test, known) or a.get(mark.column) == b.get(mark.column)
    }
  }
}

pub proof fn passing_clears(
  marks: [Mark],
  tests: [Condition<Column>],
  a: Row,
  b: Row,
  constants: Constants,
) {
  claim if fit(marks, a, constants)
      and fit(marks, b, constants)
      and may_pass_all(a, tests, constants)
      and may_pass_all(b, tests, constants) {
    are_cleared(marks, tests, a, b)
  }
}

pub proof fn extra_columns_are_ignored(
  marks: [Mark],
  row: Row,
  part: Row,
  width: Int,
  constants: Constants,
) {
  require every mark in marks { mark.is_within(width) }
  require facts.has_part(row, part, 0, width), fit(marks, part, constants)

  claim fit(marks, row, constants)
}

pub spec fn are_moved(marks: [Mark], before: [Mark], by: Int) -> Bool {
  marks.size == before.size and every at, mark in marks {
    mark.column == before[at].column + by and conditions.is_moved(mark.test, before[at].test, by)
  }
}

pub proof fn moved_marks_fit(
  marks: [Mark],
  before: [Mark],
  by: Int,
  row: Row,
  part: Row,
  width: Int,
  constants: Constants,
) {
  require are_moved(marks, before, by), every mark in before { mark.is_within(width) }
  require facts.has_part(row, part, by, width), fit(before, part, constants)

  claim fit(marks, row, constants)

  prove every at, mark in marks {
    conditions.may_pass(row, mark.test, constants)
      == conditions.may_pass(part, before[at].test, constants)
  } by {
    conditions.moving_changes_nothing(mark.test, before[at].test, by, row, part, width, constants)
  }
}

pub fn Mark.shifted(self, by: Int) -> Mark {
  claim result.column == @column + by, conditions.is_moved(result.test, @test, by)
  claim every width: Int {
    if @is_within(width) and by >= 0 { result.is_within(width + by) }
  }

  Mark { test: conditions.shift(@test, by), column: @column + by }
}

// What the marks add to the rules about rows that pass the tests.
pub fn cleared_by(marks: [Mark], tests: [Condition<Column>]) -> List<Rule> {
  claim every a: Row, b: Row { facts.obey(result, a, b) == are_cleared(marks, tests, a, b) }
  claim every rule in result {
    rule.given.is_empty() and any mark in marks { mark.column == rule.conclusion.column() }
  }

  cleared = marks.filter(mark => tests.any(known => conditions.follows(mark.test, known)))
  cleared.map(mark => facts.always(:same(mark.column)))
}

// The tests that every row passes, unless it's padding. `certain` is true of any two rows. No rule
// makes rows agree on a mark except by clearing it or by padding, not even for one and the same
// row.
pub fn passed(marks: [Mark], certain: FactSet) -> List<Condition<Column>> {
  marks.filter(mark => certain.has(:same(mark.column))).map(mark => mark.test)
}
