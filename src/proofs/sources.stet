part of sources

// Whether the rules hold for all data that fits the declaration.
spec fn has_true_rules(rows: Relation, declared: schema.Table) -> Bool {
  every stored: List<Row>, constants: Constants, a: Row, b: Row {
    if declared.may_hold(stored, constants)
        and is_read_from(a, stored, declared.columns.size)
        and is_read_from(b, stored, declared.columns.size)
        and is_marked(a, rows.marks, constants)
        and is_marked(b, rows.marks, constants) {
      facts.obey(rows.rules.list, a, b)
    }
  }
}

// Whether `rows` is the table's `bare` columns, with marks after them and only true rules.
spec fn is_table(rows: Relation, bare: Relation, declared: schema.Table) -> Bool {
  is_well_formed(rows)
    and has_same_shape(rows, bare)
    and rows.width == 1 + declared.columns.size + rows.marks.size
    and every at, mark in rows.marks { mark.column == 1 + declared.columns.size + at }
    and has_true_rules(rows, declared)
}

spec fn has_same_shape(rows: Relation, before: Relation) -> Bool {
  rows.fields == before.fields
    and rows.units == before.units
    and rows.sources == before.sources
    and rows.left_joins == before.left_joins
    and rows.equalities == before.equalities
}

spec fn has_added_marks(rows: Relation, before: Relation, tests: [Condition<Int>]) -> Bool {
  rows.width == before.width + tests.size
    and rows.marks.size == before.marks.size + tests.size
    and rows.marks[..before.marks.size] == before.marks
    and every at, tested in tests {
      rows.marks[before.marks.size + at].column == before.width + at
        and conditions.is_moved(rows.marks[before.marks.size + at].test, tested, 1)
    }
}

// Whether two rows agree on the key and have no null in it, and agree on its marks, which start at
// `first`.
spec fn share_key(key: schema.Key, first: Column, a: Row, b: Row) -> Bool {
  every position in key.positions {
    a.has(position + 1) and a.get(position + 1) == b.get(position + 1)
  } and every at in 0..key.condition.tests.size { a.get(first + at) == b.get(first + at) }
}

spec fn has_added_key(rows: Relation, before: Relation, key: schema.Key) -> Bool {
  has_same_shape(rows, before)
    and has_added_marks(rows, before, key.condition.tests)
    and rows.rules.list.last() is some(rule)
    and rows.rules.list == before.rules.list + [rule]
    and (before.width <= 0
      or rule.is_within(rows.width)
      or any position in key.positions { not 0 <= position < before.width - 1 })
    and every a: Row, b: Row {
      rule.holds(a, b) == (a.get(0) == b.get(0) or not share_key(key, before.width, a, b))
    }
}

proof fn key_is_true(rows: Relation, before: Relation, declared: schema.Table, key: schema.Key) {
  require has_added_key(rows, before, key), declared.keys.has(key), has_true_rules(before, declared)

  claim has_true_rules(rows, declared)

  prove every stored: List<Row>, constants: Constants, a: Row, b: Row {
    if declared.may_hold(stored, constants)
        and is_read_from(a, stored, declared.columns.size)
        and is_read_from(b, stored, declared.columns.size)
        and is_marked(a, rows.marks, constants)
        and is_marked(b, rows.marks, constants)
        and share_key(key, before.width, a, b) {
      a.get(0) == b.get(0)
    }
  } by {
    if a.get(0) is some(i) and b.get(0) is some(j) and i != j {
      prove facts.agree(key.positions, stored[i], stored[j])
        and facts.have(key.positions, stored[i], stored[j])
      prove every at, tested in key.condition.tests {
        conditions.may_pass(stored[i], tested, constants)
          and conditions.may_pass(stored[j], tested, constants)
      } by {
        mark = rows.marks[before.marks.size + at]
        conditions.moving_changes_nothing(
          mark.test,
          tested,
          1,
          a,
          stored[i],
          declared.columns.size,
          constants,
        )
        conditions.moving_changes_nothing(
          mark.test,
          tested,
          1,
          b,
          stored[j],
          declared.columns.size,
          constants,
        )
      }
    }
  }
}
