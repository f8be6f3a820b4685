// Stages that only choose among the rows. Losing rows is their purpose, so they're only flagged
// where they undo a left join without saying so.
import ./conditions { Condition }
import ./facts { Column }
import ./meaning { is_well_formed }
import ./relation { Relation }
import ./remarks { Remark }

pub fn filter(edit rows: Relation, tests: [Condition<Column>]) -> List<Remark> {
  proved require is_well_formed(rows), conditions.are_within(tests, rows.width)
  claim is_well_formed(rows)

  keep_passing(edit rows, tests, "move the condition into the join's `on`")
}

// `remedy` says how to keep the rows of a left join that the tests undo.
fn keep_passing(edit rows: Relation, tests: [Condition<Column>], remedy: Str) -> List<Remark> {
  proved require is_well_formed(rows), conditions.are_within(tests, rows.width)
  claim is_well_formed(rows)

  rows.filter(tests.filter(condition => condition is :is_not_null(_)))
  explicit = rows.rules.consequences([])
  rows.filter(tests.filter(condition => condition is not :is_not_null(_)))
  certain = rows.rules.consequences([])
  for condition in tests {
    if condition is :is_null(column) { keep_padded(edit rows, column) }
  }

  undone = rows.left_joins.filter(join => {
    certain.has(:present(join.padding.marker)) and not explicit.has(:present(join.padding.marker))
  })

  undone.map(join => Remark {
    verdict: :may_drop,
    message: "silently drops the rows that the left join kept with no match in {join.alias}: a comparison with null never passes",
    help: "{remedy}, or add an `is not null` test if that's intended",
  })
}

// If a left join's matched rows never have null in this column, then only its padded rows are left,
// and those agree on the whole right side.
fn keep_padded(edit rows: Relation, null_column: Column) {
  proved require is_well_formed(rows)
  claim is_well_formed(rows)

  for padding in rows.left_joins.map(join => join.padding) {
    if rows.rules.consequences([:present(padding.marker)]).has(:present(null_column)) {
      for column in padding.first..=padding.marker { rows.rules.add(facts.always(:same(column))) }
    }
  }
}

// Keeps the rows that have a match, once each. The other side's columns follow those of `rows`.
pub fn exists(edit rows: Relation, on: [Condition<Column>]) -> List<Remark> {
  proved require is_well_formed(rows)
  proved require every column: Column {
    if conditions.is_tested(on, column) { column >= 0 }
  }

  claim is_well_formed(rows)

  own_tests = on.flat_map(condition => {
    columns = conditions.columns_of(condition)
    own = columns.filter(column => column < rows.width)
    if own.size == columns.size { [condition] } else { [:compared(own)] }
  })

  keep_passing(edit rows, own_tests, "filter that side in a report of its own before joining it")
}
