// What a grouping does to the rows.
import ./facts { Column, Rule }
import ./lineage { Lineage, Origin }
import ./meaning { is_well_formed }
import ./relation { Field, Relation, Unit }
import ./remarks { Remark }
import ./syntax { Group }
import ./totals { Total }

// A grouping whose columns have been looked up.
pub data Grouping { by: List<Field>, totals: List<Total> }

spec fn Grouping.reads_from(self, fields: [Field]) -> Bool {
  every field in @by { field.is_among(fields) }
    and every total in @totals { total.reads_from(fields) }
}

pub fn resolve(rows: Relation, written: Group) -> Grouping {
  claim if succeeds { result.reads_from(rows.fields) }

  by = rows.selection(written.by)
  var labels = Set.of(by.map(field => field.label())), resolved = List<Total>()
  for aggregate in written.aggregates {
    resolved.push(totals.resolve(rows.fields, aggregate))
    relation.add_label(edit labels, aggregate.name.text, aggregate.name.place)
  }

  Grouping { by, totals: resolved }
}

pub fn group(edit rows: Relation, grouping: Grouping, line: Int) -> List<Remark> {
  proved require is_well_formed(rows), grouping.reads_from(rows.fields)
  claim is_well_formed(rows)

  by = grouping.by.map(field => field.column)
  groups = totals.Groups { rows, grain: rows.grain(), by }

  var grouped = Relation {
    ..rows,
    fields: grouping.by.map(field => after_merging(rows, field, by)),
    units: units_of_groups(rows, grouping.by, line),
  }

  grouped.keys.push(by)
  noun = relation.noun_for(grouped.grain())
  var said = List<Remark>()
  for total in grouping.totals {
    invariant is_well_formed(grouped), grouped.width >= rows.width

    said.append(groups.judge(total))
    column = grouped.new_column()
    grouped.rules.add(Rule { given: facts.same(by), conclusion: :same(column) })
    if presence_rule(total, by, column) is some(rule) { grouped.rules.add(rule) }

    lineage = groups.lineage_of(total, Origin { noun, identity: copy by, present: [column] })
    grouped.fields.push(Field { qualifier: none, name: total.name, column, lineage })
  }

  rows = grouped
  said
}

// Grouping by `tuition` leaves one value for all the students who pay the same.
fn after_merging(rows: Relation, field: Field, by: [Column]) -> Field {
  claim result.column == field.column
  claim result.lineage == Lineage { ..field.lineage, may_be_merged: result.lineage.may_be_merged }

  holder = field.lineage.holder
  if rows.rules.determines(facts.same(by) + facts.present(holder.present), holder.identity) {
    return field
  }

  Field { ..field, lineage: Lineage { ..field.lineage, may_be_merged: true } }
}

// The units that all of a group's rows share come first, so that grouping by `students.id` gives
// one row per student, and not per id.
fn units_of_groups(rows: Relation, by: [Field], line: Int) -> List<Unit> {
  claim every unit in result { rows.units.has(unit) or meaning.is_visible(by, unit.column) }

  // `group all` makes a row even out of no rows, so that row isn't about any of their units.
  if by.is_empty() { return [] }

  known = rows.rules.consequences(facts.same(by.map(field => field.column)))
  var units = rows.units.filter(unit => known.has(:same(unit.column)))
  for field in by {
    if not units.any(unit => unit.column == field.column) {
      units.push(Unit { column: field.column, noun: field.label(), line })
    }
  }

  units
}

// Says when the total in `column` can't be null.
fn presence_rule(total: Total, by: [Column], column: Column) -> Rule? {
  :of(function, input) = total.measure else return facts.always(:present(column))
  if function is :count | :count_distinct { return facts.always(:present(column)) }

  // `group all` makes a row even out of no rows, and then its sums are null.
  if by.is_empty() { return none }
  Rule { given: [:present(input.column)], conclusion: :present(column) }
}
