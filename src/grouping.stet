// What a grouping does to the rows.
import ./facts { Column, Rule }
import ./relation { Field, Relation, Unit }
import ./syntax { Aggregate, Group }

pub fn group(edit rows: Relation, written: Group, line: Int) {
  var fields = rows.selection(written.by)
  by = fields.map(field => field.column)
  units = units_of_groups(rows, fields, line)
  for aggregate in written.aggregates {
    column = rows.new_column()
    rows.rules.add(Rule { given: facts.same(by), conclusion: :same(column) })
    if presence_rule(rows, aggregate, by, column) is some(rule) { rows.rules.add(rule) }

    field = Field { qualifier: none, name: aggregate.name.text, column }
    relation.add_field(edit fields, field, aggregate.name.place)
  }

  rows.fields = fields
  rows.units = units
  rows.keys.push(by)
}

// The units that all of a group's rows share come first, so that grouping by `students.id` gives
// one row per student, and not per id.
fn units_of_groups(rows: Relation, by: [Field], line: Int) -> List<Unit> {
  known = rows.rules.consequences(facts.same(by.map(field => field.column)))
  var units = rows.units.filter(unit => known.has(:same(unit.column)))
  for field in by {
    if not units.any(unit => unit.column == field.column) {
      units.push(Unit { column: field.column, noun: field.label(), line })
    }
  }

  units
}

// Says when the aggregate in `column` can't be null.
fn presence_rule(rows: Relation, aggregate: Aggregate, by: [Column], column: Column) -> Rule? {
  :of(function, reference) = aggregate.measure else return facts.always(:present(column))
  input = rows.find(reference)
  if function is :count | :count_distinct { return facts.always(:present(column)) }

  // `group all` makes a row even out of no rows, and then its sums are null.
  if by.is_empty() { return none }
  Rule { given: [:present(input.column)], conclusion: :present(column) }
}
