// Keeps track of what's left of each table that a report has read. A relationship promises a match
// in the whole table, so that's only of use if no stage since can have removed it.
import ./conditions { Condition }
import ./copies { Copied }
import ./facts { Column }
import ./relation { Relation }

// Which of a table's rows are sure to be part of some row still.
pub type Remaining =
  | all_that_pass(List<Condition<Int>>)  // The tests name columns by their positions in the table.
  | unknown                              // Any row may have been lost.

// One use of a table. Its hidden identity is in `row`, and its declared columns follow that.
pub type TableUse {
  pub readonly name: Text,
  pub readonly row: Column,
  pub readonly size: Int,
  pub readonly remaining: Remaining,
}

pub fn TableUse.whole(name: Str, row: Column, size: Int) -> TableUse {
  TableUse { name, row, size, remaining: :all_that_pass([]) }
}

pub fn TableUse.shifted(self, by: Int) -> TableUse { TableUse { ..self, row: @row + by } }

pub fn TableUse.is_whole(self) -> Bool { @remaining is :all_that_pass([]) }

// Whether it may have lost rows, but only by tests that are known.
pub fn TableUse.is_filtered(self) -> Bool { @remaining is :all_that_pass([_, ..]) }

pub fn TableUse.position(self, column: Column) -> Int? {
  if @row < column <= @row + @size { column - @row - 1 } else { none }
}

// Returns the test in terms of the table's positions, if it reads no other columns.
pub fn TableUse.own_test(self, condition: Condition<Column>) -> Condition<Int>? {
  claim if result is some(own) { conditions.is_moved(own, condition, -@row - 1) }

  is_own = conditions.columns_of(condition).all(column => @position(column) is not none)
  if is_own { conditions.shift(condition, -@row - 1) } else { none }
}

// Whether no row that fails this test is said to remain.
pub spec fn TableUse.allows_for(self, condition: Condition<Column>) -> Bool {
  if @remaining is :all_that_pass(all) {
    any own in all { conditions.is_moved(own, condition, -@row - 1) }
  }
}

// This use of the table, once the rows that fail the tests have gone.
pub fn TableUse.filtered(self, tests: [Condition<Column>]) -> TableUse {
  claim result.row == @row
  claim every condition in tests { result.allows_for(condition) }

  :all_that_pass(earlier) = @remaining else return self
  var all = earlier
  for condition in tests { all.push(@own_test(condition) else return @with_any_lost()) }
  TableUse { ..self, remaining: :all_that_pass(all) }
}

// This use of the table, for a search among rows that have no null at some positions.
pub fn TableUse.overlooking_not_null(self, is_present: fn(Int) -> Bool) -> TableUse {
  :all_that_pass(tests) = @remaining else return self
  others =
    tests.filter(condition => not (condition is :is_not_null(position) and is_present(position)))
  TableUse { ..self, remaining: :all_that_pass(others) }
}

fn TableUse.with_any_lost(self) -> TableUse { TableUse { ..self, remaining: :unknown } }

// What's left of the tables after a stage that may remove any row.
pub fn after_any_loss(rows: Relation) -> List<TableUse> {
  rows.tables.map(used => used.with_any_lost())
}

// What's left of the tables, once the rows that fail the tests have gone.
pub fn after_filter(rows: Relation, tests: [Condition<Column>]) -> List<TableUse> {
  others = tests.filter(condition => condition is not :is_not_null(_))
  var tables = rows.tables.map(used => used.filtered(others))
  if others.size == tests.size { return tables }

  certain = rows.rules.consequences([])
  for condition in tests {
    :is_not_null(column) = condition else continue
    found = copies.copied_into(rows, column, certain)
    tables = tables.map(used => used.without_nulls(found))
  }

  tables
}

// `is not null` on a copy keeps each row whose own value was copied.
fn TableUse.without_nulls(self, found: [Copied]) -> TableUse {
  own = found.filter(copied => @position(copied.column) is not none)

  // A value in any of these columns keeps the row, but `Remaining` can't say "or". Any one of them
  // is right, and taking the lowest keeps the order of a report's tests from deciding which.
  lowest = own.min_by(copied => copied.column) else return @with_any_lost()
  @filtered(lowest.tests + [Condition.is_not_null(lowest.column)])
}
