part of relation

proof fn key_tells_rows_apart(
  declared: schema.Table,
  stored: [Row],
  key: [Column],
  a: Row,
  b: Row,
) {
  require declared.may_hold(stored)
  require is_read_from(a, stored, declared.columns.size),
    is_read_from(b, stored, declared.columns.size)
  require any positions in declared.keys { key == positions.map(position => position + 1) }

  claim if facts.agree(key, a, b) and facts.have(key, a, b) { a.get(0) == b.get(0) }

  if declared.keys.first_where(positions => key == positions.map(position => position + 1))
        is some(positions)
      and a.get(0) is some(i)
      and b.get(0) is some(j)
      and facts.agree(key, a, b)
      and facts.have(key, a, b) {
    prove facts.agree(positions, stored[i], stored[j])
      and facts.have(positions, stored[i], stored[j])
  }
}

proof fn padding_is_still_known(moved: Relation, rows: Relation, by: Int) {
  require is_well_formed(rows), meaning.knows_padding(rows), meaning.says_the_same(moved, rows, by)
  require every join in moved.left_joins {
    any original in rows.left_joins {
      join.padding.first == original.padding.first + by
        and join.padding.marker == original.padding.marker + by
    }
  }

  claim meaning.knows_padding(moved)

  prove every join in moved.left_joins {
    every a: Row, b: Row {
      if facts.obey(moved.rules.list, a, b) { join.padding.is_marked(a, b) }
    }
  } by {
    own_a = facts.part_of(a, by, rows.width)
    own_b = facts.part_of(b, by, rows.width)
    prove facts.obey(rows.rules.list, own_a, own_b)

    prove every original in rows.left_joins { original.padding.is_marked(own_a, own_b) }
  }
}
