// Stages that only choose among the rows. Losing rows is their purpose, so they're only flagged
// where they undo a left join without saying so.
import ./conditions { Condition, Constants, all_may_pass, may_pass, may_pass_all }
import ./facts { Column, FactSet, Row, has_part }
import ./left_joins { LeftJoin }
import ./marks
import ./meaning { describes, has_true_marks, is_narrowed, is_well_formed, knows_padding }
import ./relation { Relation }
import ./remarks { Remark }
import ./table_uses

// Whether a member is lost because a left join's padding is compared, or a total of nothing but
// padding, and not by an `is not null`.
spec fn undoes_left_join(rows: Relation, tests: [Condition<Column>], member: Row) -> Bool {
  meaning.allows(rows, member, member)
    and every condition in tests {
      if condition is :is_not_null(column) and column < rows.width { member.has(column) }
    }
    and any join in rows.left_joins {
      not member.has(join.padding.marker)
        and (any column in join.padding.first..join.padding.marker { is_compared(column, tests) }
          or any at, columns in join.totals {
            meaning.is_unmatched_through(join, at, member)
              and any column in columns { is_compared(column, tests) }
          })
    }
}

spec fn is_compared(column: Column, tests: [Condition<Column>]) -> Bool {
  any condition in tests { conditions.compares(condition, column) }
}

spec fn has_drop(said: [Remark]) -> Bool {
  any remark in said { remark.verdict == :may_drop }
}

pub fn filter(edit rows: Relation, tests: [Condition<Column>]) -> List<Remark> {
  proved require is_well_formed(rows), knows_padding(rows), conditions.are_within(tests, rows.width)
  claim is_well_formed(rows), is_narrowed(rows, old rows)

  // What's said is true of the rows that pass.
  claim every members: List<Row>, constants: Constants {
    if describes(old rows, members)
        and has_true_marks(old rows, members, constants)
        and all_may_pass(members, tests, constants) {
      describes(rows, members)
    }
  }

  // It's flagged if it could undo a left join.
  claim every member: Row {
    if undoes_left_join(old rows, tests, member) { has_drop(result) }
  }

  keep_passing(edit rows, tests, "move the condition into the join's `on`")
}

// `remedy` says how to keep the rows of a left join that the tests undo.
fn keep_passing(edit rows: Relation, tests: [Condition<Column>], remedy: Str) -> List<Remark> {
  proved require is_well_formed(rows), knows_padding(rows), conditions.are_within(tests, rows.width)
  claim is_well_formed(rows), is_narrowed(rows, old rows)
  claim every members: List<Row>, constants: Constants {
    if describes(old rows, members)
        and has_true_marks(old rows, members, constants)
        and all_may_pass(members, tests, constants) {
      describes(rows, members)
    }
  }

  claim every member: Row {
    if undoes_left_join(old rows, tests, member) { has_drop(result) }
  }

  not_null = tests_for_not_null(tests)
  spec before = rows
  rows.filter(not_null)
  explicit = rows.rules.consequences([])
  prove every member: Row {
    if undoes_left_join(old rows, tests, member) {
      meaning.allows(rows, member, member) and explicit.holds(member, member)
    }
  } by {
    if undoes_left_join(before, tests, member) {
      prove conditions.may_pass_all(member, not_null, SpecMap<Text, Int>())
      prove marks.are_cleared(before.marks, not_null, member, member)
      prove meaning.allows(rows, member, member)
    }
  }

  rows.filter(tests.filter(condition => condition is not :is_not_null(_)))
  certain = rows.rules.consequences([])
  prove every join in rows.left_joins {
    every column in join.padding.first..join.padding.marker {
      if is_compared(column, tests) { certain.has(:present(join.padding.marker)) }
    }
  }

  prove every column: Column {
    if is_compared(column, tests) { certain.has(:present(column)) }
  }

  for condition in tests {
    invariant is_well_formed(rows), is_narrowed(rows, old rows)
    invariant every members: List<Row>, constants: Constants {
      if describes(old rows, members)
          and has_true_marks(old rows, members, constants)
          and all_may_pass(members, tests, constants) {
        describes(rows, members)
      }
    }

    if condition is :is_null(column) { keep_padded(edit rows, column) }
  }

  undone = rows.left_joins.filter(join => is_undone(join, explicit, certain))
  undone.map(join => Remark {
    verdict: :may_drop,
    message: "silently drops the rows that the left join kept with no match in {join.alias}: a comparison with null never passes",
    help: "{remedy}, or add an `is not null` test if that's intended",
  })
}

// `explicit` is what's known once the `is not null` tests have passed, and `certain` once all have.
fn is_undone(join: LeftJoin, explicit: FactSet, certain: FactSet) -> Bool {
  remainder = join.remainder(explicit) else return false
  certain.has(:present(join.padding.marker)) or remainder.first_matched(certain) is not none
}

fn tests_for_not_null(tests: [Condition<Column>]) -> List<Condition<Column>> {
  claim every condition in result { tests.has(condition) and condition is :is_not_null(_) }

  tests.filter(condition => condition is :is_not_null(_))
}

// If a left join's matched rows never have null in this column, then only its padded rows are left,
// and those agree on the whole right side.
fn keep_padded(edit rows: Relation, null_column: Column) {
  proved require is_well_formed(rows)
  claim is_well_formed(rows), is_narrowed(rows, old rows)
  claim every members: List<Row> {
    if describes(old rows, members) and every row in members { not row.has(null_column) } {
      describes(rows, members)
    }
  }

  for padding in rows.left_joins.map(join => join.padding) {
    if rows.rules.consequences([:present(padding.marker)]).has(:present(null_column)) {
      prove every members: List<Row> {
        if describes(rows, members) and every row in members { not row.has(null_column) } {
          every row in members {
            meaning.allows(rows, row, row) and padding.fits(row) and not row.has(padding.marker)
          }
        }
      }

      rows.rules.extend(padding.rules_if_all_padded())
    }
  }
}

// Keeps the rows that have a match, once each. The other side's columns follow those of `rows`.
pub fn exists(edit rows: Relation, on: [Condition<Column>]) -> List<Remark> {
  proved require is_well_formed(rows), knows_padding(rows)
  proved require every column: Column {
    if conditions.is_tested(on, column) { column >= 0 }
  }

  claim is_well_formed(rows), is_narrowed(rows, old rows)

  // What's said is true of the rows that pass with something beside them.
  claim every members: List<Row>, constants: Constants {
    if describes(old rows, members)
        and has_true_marks(old rows, members, constants)
        and every row in members {
          any pair: Row {
            has_part(pair, row, 0, rows.width) and may_pass_all(pair, on, constants)
          }
        } {
      describes(rows, members)
    }
  }

  // It's flagged if it could undo a left join.
  claim every member: Row {
    if undoes_left_join(old rows, on, member) { has_drop(result) }
  }

  own_tests = on.map(condition => own_part(condition, rows.width))
  prove every row: Row, pair: Row, constants: Constants {
    if has_part(pair, row, 0, rows.width) and may_pass_all(pair, on, constants) {
      may_pass_all(row, own_tests, constants)
    }
  }

  // Whatever the tests, the other side may have no rows at all.
  rows.tables = table_uses.after_any_loss(rows)
  keep_passing(edit rows, own_tests, "filter that side in a report of its own before joining it")
}

// Returns what a test asks of the columns before `width`.
fn own_part(condition: Condition<Column>, width: Int) -> Condition<Column> {
  claim every column: Column {
    conditions.reads(result, column) == (conditions.reads(condition, column) and column < width)
  }

  claim every row: Row, pair: Row, constants: Constants {
    if has_part(pair, row, 0, width)
        and may_pass(pair, condition, constants)
        and every column: Column { not conditions.reads(condition, column) or column >= 0 } {
      may_pass(row, result, constants)
    }
  }

  claim every column: Column {
    if column < width and conditions.compares(condition, column) {
      conditions.compares(result, column)
    }
  }

  claim result == condition or result is :compared(_)

  columns = conditions.columns_of(condition)
  own = columns.filter(column => column < width)
  if columns.all(column => column < width) { condition } else { :compared(own) }
}
