// Decides whether every row on one side of a join is sure to find a match on the other.
import graph
import ./conditions { Condition }
import ./facts { Column, FactSet, Row }
import ./meaning { is_visible }
import ./relation { Relation, TableUse }
import ./schema { Columns, Schema }

// Why a row might match nothing.
pub type Doubt =
  | other_condition  // One that doesn't just equate a column from each side.
  | may_be_null(Text)
  | rows_are_missing
  | no_relationship

// Whether `own` is a column of `from` that's never null, and `other` is one of `into`.
spec fn looks_up(from: Relation, own: Column, into: Relation, other: Column) -> Bool {
  is_visible(from.fields, own)
    and is_visible(into.fields, other)
    and every row: Row { not facts.obey(from.rules.list, row, row) or row.has(own) }
}

// Returns none if each row of `from` matches some row of `into`.
pub fn doubt(declared: Schema, from: Relation, into: Relation, on: [Condition<Column>]) -> Doubt? {
  // Null matches nothing, and a relationship only promises equal values. That one does promise
  // these is only tested.
  claim if result is none {
    every condition in on {
      condition is :equal(a, b) and (looks_up(from, a, into, b) or looks_up(from, b, into, a))
    }
  }

  certain = from.rules.consequences([])
  var sought = List<Column>(), searched = List<Column>()
  for condition in on {
    :equal(a, b) = condition else return :other_condition
    (own, other) = if from.field_at(a) is not none { (a, b) } else { (b, a) }
    field = from.field_at(own) else return :other_condition
    if into.field_at(other) is none { return :other_condition }
    if not certain.has(:present(own)) { return :may_be_null(field.label()) }
    sought.push(own)
    searched.push(other)
  }

  starts = traces(from, sought, certain)
  promised = traces(into, searched, into.rules.consequences([])).filter(goal => {
    starts.any(start => declared.promises_match(start.columns, start.present, goal.columns))
  })

  if promised.is_empty() { return :no_relationship }
  if promised.any(goal => goal.is_complete) { none } else { :rows_are_missing }
}

// Columns of one table that hold the same values as some of a relation's. `present` is the
// positions in that table that are never null in the relation.
type Trace { columns: Columns, present: List<Int>, is_complete: Bool }

fn traces(rows: Relation, columns: [Column], certain: FactSet) -> List<Trace> {
  choices = columns.map(column => equal_columns(rows, column, certain))
  rows.tables.filter_map(used => trace_into(used, choices, certain))
}

fn trace_into(used: TableUse, choices: [List<Column>], certain: FactSet) -> Trace? {
  var positions = List<Int>()
  for equals in choices {
    positions.push(try equals.filter_map(column => used.position(column)).first())
  }

  var present = List<Int>()
  for position in 0..used.size {
    if certain.has(:present(used.row + 1 + position)) { present.push(position) }
  }

  Trace { columns: Columns { table: used.name, positions }, present, is_complete: used.is_complete }
}

// Returns `column`, and then the columns that equal it in every row.
fn equal_columns(rows: Relation, column: Column, certain: FactSet) -> List<Column> {
  links = rows.equalities.filter(((a, b)) => certain.has(:present(a)) and certain.has(:present(b)))
  graph
    .reachable([column], reached => {
      links.filter_map(((a, b)) => if a == reached { b } else if b == reached { a } else { none })
    })
    .into_list()
}
