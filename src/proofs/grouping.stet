part of grouping

proof fn members_are_described(grouping: Grouping, members: [Row], before: [Row], rows: Relation) {
  require is_well_formed(rows),
    describes(rows, before),
    grouping.may_give(members, before, rows.width)

  claim every a in members {
    every b in members { meaning.allows(rows, a, b) }
  } by {
    if before.is_empty() {
      stand_ins_are_allowed(rows, a, b)
    } else {
      if before.first_where(part => has_part(a, part, 0, rows.width)) is some(part_a)
          and before.first_where(part => has_part(b, part, 0, rows.width)) is some(part_b) {
        meaning.extra_columns_are_ignored(rows, part_a, part_b, a, b)
      }
    }
  }
}

proof fn marks_stay_true(
  grouping: Grouping,
  members: [Row],
  before: [Row],
  rows: Relation,
  grouped: Relation,
  constants: Constants,
) {
  require is_well_formed(rows)
  require if grouping.by.is_empty() {
    grouped.marks.is_empty()
  } else {
    grouped.marks == rows.marks
  }

  claim if meaning.has_true_marks(rows, before, constants)
      and grouping.may_give(members, before, rows.width) {
    meaning.has_true_marks(grouped, members, constants)
  }
}

// Every fact is true of rows that are all zeros, so they break no rule.
proof fn stand_ins_are_allowed(rows: Relation, a: Row, b: Row) {
  require is_well_formed(rows),
    every column in 0..rows.width { a.get(column) == 0 and b.get(column) == 0 }

  claim meaning.allows(rows, a, b)
}

proof fn only_unsafe_sums_count_twice(
  total: Total,
  tallies: [Tally],
  rows: Relation,
  by: [Column],
) {
  require is_sum_of(total, tallies, rows)

  claim if meaning.counts_twice(tallies, by) { total.is_unsafe(rows, by) }
}

proof fn subtotal_is_traced(
  total: Total,
  tallies: [Tally],
  rows: Relation,
  by: [Column],
  grouped: Relation,
  lineage: Lineage,
  column: Column,
) {
  require is_sum_of(total, tallies, rows), every tally in tallies { tally.member.has(column) }
  require total.is_traced_by(lineage, column, rows, by)
  require every a: Row, b: Row {
    if facts.obey(rows.rules.list, a, b) { is_same_row(grouped, a, b) == agree(by, a, b) }
  }

  claim accounts_for(grouped, lineage, tallies)
}
