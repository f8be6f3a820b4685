// What a grouping does to the rows.
import ./conditions { Constants }
import ./facts { Column, Row, Rule, agree, has_part }
import ./left_joins { LeftJoin }
import ./lineage { Lineage, Origin }
import ./meaning { Tally, accounts_for, describes, is_same_row, is_well_formed }
import ./references
import ./relation { Field, Key, Relation, Unit }
import ./remarks { Remark }
import ./syntax { Group }
import ./totals { Total }

part proofs/grouping

// A grouping whose columns have been looked up.
pub data Grouping { by: List<Field>, totals: List<Total> }

spec fn Grouping.reads_from(self, rows: Relation) -> Bool {
  every field in @by { field.is_among(rows.fields) }
    and every total in @totals { total.reads_from(rows) }
}

spec fn Grouping.columns(self) -> [Column] { @by.map(field => field.column) }

// Whether the grouping could give these members: those from `before`, with the totals after their
// first `width` columns. If `group all` has no rows, its row has a stand-in, which is all zeros.
spec fn Grouping.may_give(self, members: [Row], before: [Row], width: Int) -> Bool {
  every row in members {
    any part in before { has_part(row, part, 0, width) }
      or (@by.is_empty()
        and before.is_empty()
        and every column in 0..width { row.get(column) == 0 })
  } and every at, total in @totals { may_be_in(total, width + at, @columns(), members) }
}

// Whether a column could hold this total. It has one value for each group. A count is never null,
// and nor is any other total of a real member's value.
spec fn may_be_in(total: Total, column: Column, by: [Column], members: [Row]) -> Bool {
  every a in members {
    every b in members { not agree(by, a, b) or a.get(column) == b.get(column) }
  }
    and every row in members {
      row.has(column) or match total.measure {
        :count_rows | :of(:count | :count_distinct, _) => false
        :of(_, input) => by.is_empty() or not row.has(input.column)
      }
    }
}

// Whether a group of nothing but padded rows has null in this total. A count is 0 there.
spec fn is_null_if_padded(total: Total, join: LeftJoin) -> Bool {
  match total.measure {
    :count_rows | :of(:count | :count_distinct, _) => false
    :of(_, input) => join.padding.first <= input.column < join.padding.marker
      or any columns in join.totals { columns.has(input.column) }
  }
}

// Whether `after` is the same left join, once the totals have been put at `first`.
spec fn Grouping.carries(self, before: LeftJoin, after: LeftJoin, first: Column) -> Bool {
  after.padding == before.padding
    and after.totals.last() is some(added)
    and after.totals == before.totals + [added]
    and every column: Column {
      added.has(column)
        == (@totals.get(column - first) is some(total) and is_null_if_padded(total, before))
    }
}

// Whether these are all the times that an original value went into the column that `total` adds up.
spec fn is_sum_of(total: Total, tallies: [Tally], rows: Relation) -> Bool {
  total.measure is :of(:sum, input)
    and accounts_for(rows, input.lineage, tallies)
    and describes(rows, tallies.map(tally => tally.member))
}

pub fn resolve(rows: Relation, written: Group) -> Grouping {
  proved require is_well_formed(rows)
  claim if succeeds { result.reads_from(rows) }

  by = references.selection(rows, written.by)
  var labels = Set.of(by.map(field => field.label())), resolved = List<Total>()
  for aggregate in written.aggregates {
    resolved.push(totals.resolve(rows, aggregate))
    references.add_label(edit labels, aggregate.name.text, aggregate.name.place)
  }

  Grouping { by, totals: resolved }
}

pub fn group(edit rows: Relation, grouping: Grouping, line: Int) -> List<Remark> {
  proved require is_well_formed(rows), grouping.reads_from(rows)
  claim is_well_formed(rows)
  claim if meaning.knows_padding(old rows) { meaning.knows_padding(rows) }

  // What's said is true of the groups, and there's a row for each.
  spec input = old rows
  claim every before: List<Row>, members: List<Row> {
    if describes(input, before) and grouping.may_give(members, before, input.width) {
      describes(rows, members) and every a in members {
        every b in members { is_same_row(rows, a, b) == agree(grouping.columns(), a, b) }
      }
    }
  }

  claim every before: List<Row>, members: List<Row>, constants: Constants {
    if meaning.has_true_marks(input, before, constants)
        and grouping.may_give(members, before, input.width) {
      meaning.has_true_marks(rows, members, constants)
    }
  } by {
    marks_stay_true(grouping, members, before, input, rows, constants)
  }

  // A total is flagged if and only if some total may be inflated.
  claim result.any(remark => remark.verdict == :inflated)
    == any total in grouping.totals { total.is_unsafe(input, grouping.columns()) }

  // If nothing is flagged, no sum counts an original value twice in a group.
  claim every total in grouping.totals {
    every tallies: List<Tally> {
      if is_sum_of(total, tallies, input) and meaning.counts_twice(tallies, grouping.columns()) {
        result.any(remark => remark.verdict == :inflated)
      }
    }
  } by {
    if is_sum_of(total, tallies, input) {
      only_unsafe_sums_count_twice(total, tallies, input, grouping.columns())
    }
  }

  // Each column can still be traced to its origins, for a later total.
  claim rows.fields.size == grouping.by.size + grouping.totals.size
  claim every at, field in grouping.by { rows.fields[at].is_merged_from(field) }
  claim every at, total in grouping.totals {
    rows.fields[grouping.by.size + at].column == input.width + at
      and total.is_traced_by(
        rows.fields[grouping.by.size + at].lineage,
        input.width + at,
        input,
        grouping.columns(),
      )
  }

  // So a subtotal hides no repeat from a later sum.
  claim every at, total in grouping.totals {
    every tallies: List<Tally> {
      if is_sum_of(total, tallies, input)
          and every tally in tallies { tally.member.has(input.width + at) } {
        accounts_for(rows, rows.fields[grouping.by.size + at].lineage, tallies)
      }
    }
  } by {
    subtotal_is_traced(
      total,
      tallies,
      input,
      grouping.columns(),
      rows,
      rows.fields[grouping.by.size + at].lineage,
      input.width + at,
    )
  }

  // Each left join is remembered, with just the totals that it may leave null, for a later filter.
  claim rows.left_joins.size == input.left_joins.size
  claim every index, join in input.left_joins {
    grouping.carries(join, rows.left_joins[index], input.width)
  }

  // The grouping's columns are a key for later joins.
  claim meaning.knows_key(rows, grouping.columns(), [])

  by = grouping.by.map(field => field.column)
  groups = totals.Groups { rows, grain: rows.grain(), by }

  var grouped = without_totals(rows, grouping, line)
  spec bare = grouped
  noun = relation.noun_for(grouped.grain())
  for at, total in grouping.totals {
    invariant is_well_formed(grouped), grouped.width == rows.width + at
    invariant grouped.units == bare.units, grouped.left_joins == bare.left_joins
    invariant grouped.marks == bare.marks
    invariant every a: Row, b: Row {
      if facts.obey(grouped.rules.list, a, b) { facts.obey(rows.rules.list, a, b) }
    }

    invariant every members: List<Row> {
      if describes(rows, members) and every done in 0..at {
        may_be_in(grouping.totals[done], rows.width + done, by, members)
      } {
        describes(grouped, members)
      }
    }

    invariant grouped.fields.size == grouping.by.size + at
    invariant every index, field in grouping.by { grouped.fields[index].is_merged_from(field) }
    invariant every done in 0..at {
      grouped.fields[grouping.by.size + done].column == rows.width + done
        and grouping.totals[done].is_traced_by(
          grouped.fields[grouping.by.size + done].lineage,
          rows.width + done,
          rows,
          by,
        )
    }

    holder = Origin { noun: copy noun, identity: copy by, present: [grouped.width] }
    add_total(edit grouped, total, by, groups.lineage_of(total, holder))
  }

  prove every before: List<Row>, members: List<Row> {
    if describes(rows, before) and grouping.may_give(members, before, rows.width) {
      describes(rows, members)
    }
  } by {
    members_are_described(grouping, members, before, rows)
  }

  note_null_totals(edit grouped, grouping, rows.width)

  // The remarks come last, since a total may take a name that the rows going in had.
  grouped.names = rows.names.grouped_by(grouping.by).among(grouped.fields)
  said = grouping.totals.flat_map(total => groups.judge(total, grouped.names))
  rows = grouped
  said
}

// Tells each left join which of the totals, whose columns start at `first`, it may leave null.
fn note_null_totals(edit grouped: Relation, grouping: Grouping, first: Column) {
  proved require is_well_formed(grouped), 0 <= first, first + grouping.totals.size == grouped.width
  spec was = old grouped
  claim is_well_formed(grouped),
    identical(grouped, Relation { ..was, left_joins: grouped.left_joins })
  claim grouped.left_joins.size == was.left_joins.size
  claim every index, join in was.left_joins {
    grouping.carries(join, grouped.left_joins[index], first)
  }

  claim if meaning.knows_padding(was) { meaning.knows_padding(grouped) }
  claim every members: List<Row> {
    if describes(was, members) { describes(grouped, members) }
  }

  grouped.left_joins = grouped.left_joins.map(join => with_null_totals(join, grouping, first))
}

fn with_null_totals(join: LeftJoin, grouping: Grouping, first: Column) -> LeftJoin {
  claim grouping.carries(join, result, first)

  var added = List<Column>()
  for at, total in grouping.totals {
    invariant every column: Column {
      added.has(column)
        == (first <= column < first + at
          and is_null_if_padded(grouping.totals[column - first], join))
    }

    if total.measure is :of(:sum | :avg | :min | :max, input) and join.leaves_null(input.column) {
      added.push(first + at)
    }
  }

  LeftJoin { ..join, totals: join.totals + [added] }
}

fn without_totals(rows: Relation, grouping: Grouping, line: Int) -> Relation {
  proved require is_well_formed(rows), grouping.reads_from(rows)
  claim is_well_formed(result), result.width == rows.width
  claim result.rules.list == rows.rules.list, result.left_joins == rows.left_joins
  claim if grouping.by.is_empty() { result.marks.is_empty() } else { result.marks == rows.marks }
  claim result.fields.size == grouping.by.size
  claim every at, field in grouping.by { result.fields[at].is_merged_from(field) }
  claim every members: List<Row> {
    if describes(rows, members) { describes(result, members) }
  }

  claim every a: Row, b: Row {
    if facts.obey(rows.rules.list, a, b) {
      is_same_row(result, a, b) == agree(grouping.columns(), a, b)
    }
  }

  by = grouping.by.map(field => field.column)
  Relation {
    ..rows,
    fields: grouping.by.map(field => after_merging(rows, field, by)),
    units: units_of_groups(rows, grouping.by, line),
    keys: rows.keys + [Key { columns: by }],
    sources: [],
    // The row of `group all` needn't come from any row that a mark is about.
    marks: if by.is_empty() { [] } else { rows.marks },
  }
}

// Gives the total a new column.
fn add_total(edit grouped: Relation, total: Total, by: [Column], take lineage: Lineage) {
  proved require is_well_formed(grouped), facts.are_within(by, grouped.width)
  proved require lineage.is_within(grouped.width + 1)
  proved require total.is_within(grouped.width)
  proved require every a: Row, b: Row {
    if facts.obey(grouped.rules.list, a, b) and is_same_row(grouped, a, b) { agree(by, a, b) }
  }

  spec was = old grouped
  claim is_well_formed(grouped), grouped.width == was.width + 1
  claim grouped.units == was.units, grouped.left_joins == was.left_joins, grouped.marks == was.marks
  claim grouped.fields
    == was.fields + [Field { qualifier: none, name: total.name, column: was.width, lineage }]
  claim every a: Row, b: Row {
    if facts.obey(grouped.rules.list, a, b) { facts.obey(was.rules.list, a, b) }
  }

  claim every members: List<Row> {
    if describes(was, members) and may_be_in(total, was.width, by, members) {
      describes(grouped, members)
    }
  }

  column = grouped.new_column()
  grouped.rules.add(Rule { given: facts.same(by), conclusion: :same(column) })
  if presence_rule(total, by, column) is some(rule) { grouped.rules.add(rule) }
  grouped.fields.push(Field { qualifier: none, name: total.name, column, lineage })
}

// Grouping by `tuition` leaves one value for all the students who pay the same.
fn after_merging(rows: Relation, field: Field, by: [Column]) -> Field {
  claim result.is_merged_from(field)

  holder = field.lineage.holder
  if rows.rules.determines(facts.same(by) + facts.present(holder.present), holder.identity) {
    return field
  }

  Field { ..field, lineage: Lineage { ..field.lineage, may_be_merged: true } }
}

// The units that all of a group's rows share come first, so that grouping by `students.id` gives
// one row per student, and not per id.
fn units_of_groups(rows: Relation, by: [Field], line: Int) -> List<Unit> {
  claim every unit in result { rows.units.has(unit) or meaning.is_visible(by, unit.column) }
  claim every field in by {
    any unit in result { unit.column == field.column }
  }

  claim every a: Row, b: Row {
    if facts.obey(rows.rules.list, a, b)
        and every field in by { a.get(field.column) == b.get(field.column) } {
      every unit in result { a.get(unit.column) == b.get(unit.column) }
    }
  }

  // `group all` makes a row even out of no rows, so that row isn't about any of their units.
  if by.is_empty() { return [] }

  known = rows.rules.consequences(facts.same(by.map(field => field.column)))
  var units = rows.units.filter(unit => known.has(:same(unit.column)))
  for field in by {
    if not units.any(unit => unit.column == field.column) {
      units.push(Unit { column: field.column, noun: :grouped_by(field.column), line })
    }
  }

  units
}

// Says when the total in `column` can't be null.
fn presence_rule(total: Total, by: [Column], column: Column) -> Rule? {
  :of(function, input) = total.measure else return facts.always(:present(column))
  if function is :count | :count_distinct { return facts.always(:present(column)) }

  // `group all` makes a row even out of no rows, and then its sums are null.
  if by.is_empty() { return none }
  Rule { given: [:present(input.column)], conclusion: :present(column) }
}
