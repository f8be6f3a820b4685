part of joins

// Whether `right` has been renumbered to follow `left`, and the tests are about the two.
spec fn are_side_by_side(left: Relation, right: Relation, on: [Condition<Column>]) -> Bool {
  is_well_formed(left)
    and is_well_formed(right)
    and left.width <= right.width
    and every field in right.fields { field.column >= left.width }
    and every unit in right.units { unit.column >= left.width }
    and every join in right.left_joins { join.padding.first >= left.width }
    and conditions.are_within(on, right.width)
    and every column: Column {
      not conditions.is_tested(on, column)
        or column >= left.width
        or is_visible(left.fields, column)
    }
}

spec fn has_both_sides(joined: Relation, left: Relation, right: Relation) -> Bool {
  joined.fields == left.fields + right.fields
    and joined.marks == left.marks + right.marks
    and unit_columns(joined) == unit_columns(left) + unit_columns(right)
    and every a: Row, b: Row {
      is_same_row(joined, a, b) == (is_same_row(left, a, b) and is_same_row(right, a, b))
    }
}

spec fn is_inner_join(
  joined: Relation,
  left: Relation,
  right: Relation,
  on: [Condition<Column>],
) -> Bool {
  is_well_formed(joined)
    and joined.width == right.width
    and has_both_sides(joined, left, right)
    and joined.left_joins == left.left_joins + right.left_joins
    and every a: Row, b: Row {
      facts.obey(joined.rules.list, a, b)
        == (facts.obey(left.rules.list, a, b)
          and facts.obey(right.rules.list, a, b)
          and conditions.are_reflected(on, a, b)
          and marks.are_cleared(joined.marks, on, a, b))
    }
    and every a: Row, b: Row, constants: Constants {
      if allows(left, a, b)
          and allows(right, a, b)
          and may_pass_all(a, on, constants)
          and may_pass_all(b, on, constants)
          and marks.are_cleared(joined.marks, on, a, b) {
        allows(joined, a, b)
      }
    }
}

spec fn are_left_joined(
  members: [Row],
  left: Relation,
  right: Relation,
  on: [Condition<Column>],
  constants: Constants,
) -> Bool {
  padding = Padding { first: left.width, marker: right.width }
  describes(left, members)
    and every row in members {
      not row.has(padding.marker) or may_pass_all(row, on, constants)
    }
    and every a in members {
      every b in members {
        padding.fits_both(on, a, b)
          and (not (a.has(padding.marker) and b.has(padding.marker))
            or (allows(right, a, b) and marks.are_cleared(left.marks + right.marks, on, a, b)))
      }
    }
}

// Two members of one left row are both matched, or else both padded and alike on the right.
proof fn one_row_is_of_one_kind(
  members: [Row],
  left: Relation,
  right: Relation,
  on: [Condition<Column>],
  constants: Constants,
  a: Row,
  b: Row,
) {
  require are_side_by_side(left, right, on), are_left_joined(members, left, right, on, constants)
  require members.has(a), members.has(b), is_same_row(left, a, b)

  claim a.has(right.width) == b.has(right.width)
  claim a.has(right.width) or (is_same_row(right, a, b) and meaning.looks_the_same(right, a, b))
}

// Beyond the rules, a row's members still look the same, and each padding fits.
proof fn padding_keeps_shape(
  members: [Row],
  joined: Relation,
  left: Relation,
  right: Relation,
  on: [Condition<Column>],
  constants: Constants,
) {
  require are_side_by_side(left, right, on), are_left_joined(members, left, right, on, constants)
  require has_both_sides(joined, left, right)
  require every join in joined.left_joins {
    left.left_joins.has(join)
      or any nested in right.left_joins { nested.padding == join.padding }
      or join.padding == Padding { first: left.width, marker: right.width }
  }

  claim every a in members {
    every b in members {
      not is_same_row(joined, a, b) or meaning.looks_the_same(joined, a, b)
    }
  }

  claim every row in members {
    every join in joined.left_joins { join.padding.fits(row) }
  }
}

spec fn knows_one_match(left: Relation, joined: Relation) -> Bool {
  every a: Row, b: Row {
    if facts.obey(joined.rules.list, a, b)
        and is_same_row(left, a, b)
        and meaning.looks_the_same(left, a, b) {
      is_same_row(joined, a, b)
    }
  }
}

spec fn are_joined(
  members: [Row],
  left: Relation,
  right: Relation,
  on: [Condition<Column>],
  constants: Constants,
  pads: Bool,
) -> Bool {
  if pads { return are_left_joined(members, left, right, on, constants) }
  describes(left, members)
    and describes(right, members)
    and conditions.all_may_pass(members, on, constants)
    and every a in members {
      every b in members { marks.are_cleared(left.marks + right.marks, on, a, b) }
    }
}

// A padded row has null in the right side's marks.
proof fn marks_stay_true(
  inputs: Inputs,
  members: [Row],
  left: Relation,
  source: Relation,
  right: Relation,
  on: [Condition<Column>],
  pads: Bool,
) {
  require is_well_formed(left), is_well_formed(source), right.width == left.width + source.width
  require inputs.are_described(left, source), marks.are_moved(right.marks, source.marks, left.width)
  require inputs.may_give(members, Padding { first: left.width, marker: right.width }, on, pads)

  claim every row in members { marks.fit(left.marks + right.marks, row, inputs.constants) }

  prove every row in members { marks.fit(left.marks, row, inputs.constants) } by {
    if inputs.lefts.first_where(part => has_part(row, part, 0, left.width)) is some(part) {
      marks.extra_columns_are_ignored(left.marks, row, part, left.width, inputs.constants)
    }
  }

  prove every row in members { marks.fit(right.marks, row, inputs.constants) } by {
    if inputs.rights.first_where(part => has_part(row, part, left.width, source.width))
        is some(part) {
      marks.moved_marks_fit(
        right.marks, source.marks, left.width, row, part, source.width, inputs.constants,
      )
    }
  }
}

proof fn sides_are_described(
  inputs: Inputs,
  members: [Row],
  left: Relation,
  source: Relation,
  right: Relation,
  on: [Condition<Column>],
  pads: Bool,
) {
  require is_well_formed(left), right.width == left.width + source.width
  require describes(left, inputs.lefts), describes(source, inputs.rights)
  require inputs.may_give(members, Padding { first: left.width, marker: right.width }, on, pads)
  require meaning.says_the_same(right, source, left.width)
  require every row in members { marks.fit(left.marks + right.marks, row, inputs.constants) }

  claim are_joined(members, left, right, on, inputs.constants, pads)

  prove every a in members {
    every b in members { allows(left, a, b) }
  } by {
    if inputs.lefts.first_where(part => has_part(a, part, 0, left.width)) is some(part_a)
        and inputs.lefts.first_where(part => has_part(b, part, 0, left.width)) is some(part_b) {
      meaning.extra_columns_are_ignored(left, part_a, part_b, a, b)
    }
  }

  prove every a in members {
    every b in members {
      if not pads or (a.has(right.width) and b.has(right.width)) { allows(right, a, b) }
    }
  }
}

proof fn none_multiplies(
  members: [Row],
  inner: Relation,
  left: Relation,
  right: Relation,
  on: [Condition<Column>],
  constants: Constants,
  pads: Bool,
) {
  require are_side_by_side(left, right, on), is_inner_join(inner, left, right, on)
  require are_joined(members, left, right, on, constants, pads), knows_one_match(left, inner)

  claim every a in members {
    every b in members {
      if is_same_row(left, a, b) { is_same_row(right, a, b) }
    }
  } by {
    if pads {
      one_row_is_of_one_kind(members, left, right, on, constants, a, b)
    }

    if not pads or a.has(right.width) { prove allows(inner, a, b) }
  }
}

proof fn pinned_column_agrees(
  column: Int,
  left: Relation,
  on: [Condition<Column>],
  a: Row,
  b: Row,
) {
  require any condition in on { conditions.pins(condition, column, left.width) }
  require every other: Column {
    not conditions.is_tested(on, other) or other >= left.width or is_visible(left.fields, other)
  }

  require conditions.are_reflected(on, a, b), meaning.looks_the_same(left, a, b)

  claim a.get(column) == b.get(column) and a.has(column)

  if on.first_where(condition => conditions.pins(condition, column, left.width))
      is some(:equal(x, y)) {
    prove conditions.is_tested(on, x) and conditions.is_tested(on, y)
  }
}

proof fn tested_mark_agrees(
  mark: marks.Mark,
  tested: Condition<Column>,
  all: [marks.Mark],
  on: [Condition<Column>],
  by: Int,
  a: Row,
  b: Row,
) {
  require all.has(mark),
    conditions.is_moved(mark.test, tested, by),
    marks.are_cleared(all, on, a, b)
  require tested is not :equal(_, _) | :compared(_),
    any condition in on { conditions.is_moved(condition, tested, by) }

  claim a.get(mark.column) == b.get(mark.column)
}

proof fn whole_key_matches_once(
  key: [Column],
  tests: [Condition<Column>],
  joined: Relation,
  left: Relation,
  source: Relation,
  right: Relation,
  on: [Condition<Column>],
) {
  require are_side_by_side(left, right, on), is_inner_join(joined, left, right, on)
  require meaning.says_the_same(right, source, left.width)
  require is_well_formed(source), marks.are_moved(right.marks, source.marks, left.width)
  require meaning.knows_key(source, key, tests),
    covers(on, key, left, source),
    has_tests(on, tests, left.width)

  claim knows_one_match(left, joined)

  prove every a: Row, b: Row {
    if facts.obey(joined.rules.list, a, b) and meaning.looks_the_same(left, a, b) {
      is_same_row(right, a, b)
    }
  } by {
    own_a = facts.part_of(a, left.width, source.width)
    own_b = facts.part_of(b, left.width, source.width)
    prove every column in key {
      a.get(left.width + column) == b.get(left.width + column) and a.has(left.width + column)
    } by {
      pinned_column_agrees(left.width + column, left, on, a, b)
    }

    prove facts.agree(key, own_a, own_b) and facts.have(key, own_a, own_b)
    prove facts.obey(source.rules.list, own_a, own_b)
    prove every at, mark in source.marks {
      not tests.has(mark.test) or own_a.get(mark.column) == own_b.get(mark.column)
    } by {
      prove joined.marks[left.marks.size + at] == right.marks[at]
      if tests.has(mark.test) and marks.are_cleared(joined.marks, on, a, b) {
        tested_mark_agrees(right.marks[at], mark.test, joined.marks, on, left.width, a, b)
      }
    }

    prove is_same_row(source, own_a, own_b)
  }
}

proof fn tracing_survives(field: Field, side: Relation, at: Int, moved: Field, joined: Relation) {
  require is_well_formed(side), field.is_within(side.width)
  require moved.lineage.origin.is_moved(field.lineage.origin, at)
  require are_strays_moved(moved.lineage.strays, field.lineage.strays, at)
  require moved.lineage.may_be_inflated == field.lineage.may_be_inflated
  require every column in unit_columns(side) { unit_columns(joined).has(column + at) }

  claim is_still_traced(field, side, at, moved, joined)
}
