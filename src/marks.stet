// Lets the rules speak of the tests in a declared `where`.
//
// Each such test has a hidden column, its mark. That's null in a row that passes the test, and in a
// left join's padding. In a row that fails, it holds the row's identity. So rows that agree on a
// mark either pass its test or are the same row, and a conditional key is just a key that also
// needs its marks. A stage that makes its rows pass a test *clears* the mark: they all have null
// there.
import ./conditions { Condition }
import ./facts { Column, FactSet, Rule }

pub data Mark { test: Condition<Column>, column: Column }

pub fn Mark.shifted(self, by: Int) -> Mark {
  Mark { test: conditions.shift(@test, by), column: @column + by }
}

// What the marks add to the rules about rows that pass the tests.
pub fn cleared_by(marks: [Mark], tests: [Condition<Column>]) -> List<Rule> {
  cleared = marks.filter(mark => tests.any(known => conditions.follows(mark.test, known)))
  cleared.map(mark => facts.always(:same(mark.column)))
}

// The tests that every row passes, unless it's padding. `certain` is true of any two rows. No rule
// makes rows agree on a mark except by clearing it or by padding, not even for one and the same
// row.
pub fn passed(marks: [Mark], certain: FactSet) -> List<Condition<Column>> {
  marks.filter(mark => certain.has(:same(mark.column))).map(mark => mark.test)
}
