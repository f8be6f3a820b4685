part of relation

proof fn padding_is_still_known(moved: Relation, rows: Relation, by: Int) {
  require is_well_formed(rows), meaning.knows_padding(rows), meaning.says_the_same(moved, rows, by)
  require every join in moved.left_joins {
    any original in rows.left_joins {
      join.padding.first == original.padding.first + by
        and join.padding.marker == original.padding.marker + by
    }
  }

  claim meaning.knows_padding(moved)

  prove every join in moved.left_joins {
    every a: Row, b: Row {
      if facts.obey(moved.rules.list, a, b) { join.padding.is_marked(a, b) }
    }
  } by {
    own_a = facts.part_of(a, by, rows.width)
    own_b = facts.part_of(b, by, rows.width)
    prove facts.obey(rows.rules.list, own_a, own_b)

    prove every original in rows.left_joins { original.padding.is_marked(own_a, own_b) }
  }
}
