part of joins

// Whether `right` has been renumbered to follow `left`, and the tests are about the two.
spec fn are_side_by_side(left: Relation, right: Relation, on: [Condition<Column>]) -> Bool {
  is_well_formed(left)
    and is_well_formed(right)
    and left.width <= right.width
    and every field in right.fields { field.column >= left.width }
    and every unit in right.units { unit.column >= left.width }
    and every join in right.left_joins { join.padding.first >= left.width }
    and conditions.are_within(on, right.width)
    and every column: Column {
      not conditions.is_tested(on, column)
        or column >= left.width
        or is_visible(left.fields, column)
    }
}

spec fn has_both_sides(joined: Relation, left: Relation, right: Relation) -> Bool {
  joined.fields == left.fields + right.fields
    and unit_columns(joined) == unit_columns(left) + unit_columns(right)
    and every a: Row, b: Row {
      is_same_row(joined, a, b) == (is_same_row(left, a, b) and is_same_row(right, a, b))
    }
}

spec fn is_inner_join(
  joined: Relation,
  left: Relation,
  right: Relation,
  on: [Condition<Column>],
) -> Bool {
  is_well_formed(joined)
    and joined.width == right.width
    and has_both_sides(joined, left, right)
    and joined.left_joins == left.left_joins + right.left_joins
    and every a: Row, b: Row, constants: Row {
      if allows(left, a, b)
          and allows(right, a, b)
          and may_pass_all(a, on, constants)
          and may_pass_all(b, on, constants) {
        allows(joined, a, b)
      }
    }
}

spec fn are_left_joined(
  members: [Row],
  left: Relation,
  right: Relation,
  on: [Condition<Column>],
  constants: Row,
) -> Bool {
  padding = Padding { first: left.width, marker: right.width }
  describes(left, members)
    and every row in members {
      not row.has(padding.marker) or may_pass_all(row, on, constants)
    }
    and every a in members {
      every b in members {
        padding.fits_both(on, a, b)
          and (not (a.has(padding.marker) and b.has(padding.marker)) or allows(right, a, b))
      }
    }
}

// Two members of one left row are both matched, or else both padded and alike on the right.
proof fn one_row_is_of_one_kind(
  members: [Row],
  left: Relation,
  right: Relation,
  on: [Condition<Column>],
  constants: Row,
  a: Row,
  b: Row,
) {
  require are_side_by_side(left, right, on), are_left_joined(members, left, right, on, constants)
  require members.has(a), members.has(b), is_same_row(left, a, b)

  claim a.has(right.width) == b.has(right.width)
  claim a.has(right.width) or (is_same_row(right, a, b) and meaning.looks_the_same(right, a, b))
}

// Beyond the rules, a row's members still look the same, and each padding fits.
proof fn padding_keeps_shape(
  members: [Row],
  joined: Relation,
  left: Relation,
  right: Relation,
  on: [Condition<Column>],
  constants: Row,
) {
  require are_side_by_side(left, right, on), are_left_joined(members, left, right, on, constants)
  require has_both_sides(joined, left, right)
  require every join in joined.left_joins {
    left.left_joins.has(join)
      or right.left_joins.has(join)
      or join.padding == Padding { first: left.width, marker: right.width }
  }

  claim every a in members {
    every b in members {
      not is_same_row(joined, a, b) or meaning.looks_the_same(joined, a, b)
    }
  } by {
    if is_same_row(joined, a, b) {
      one_row_is_of_one_kind(members, left, right, on, constants, a, b)
    }
  }

  claim every row in members {
    every join in joined.left_joins { join.padding.fits(row) }
  }
}
