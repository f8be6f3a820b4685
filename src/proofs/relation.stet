part of relation

proof fn key_tells_rows_apart(
  declared: schema.Table,
  stored: [Row],
  key: [Column],
  a: Row,
  b: Row,
) {
  require declared.may_hold(stored)
  require is_read_from(a, stored, declared.columns.size),
    is_read_from(b, stored, declared.columns.size)
  require any positions in declared.keys { key == positions.map(position => position + 1) }

  claim if facts.agree(key, a, b) and facts.have(key, a, b) { a.get(0) == b.get(0) }

  if declared.keys.first_where(positions => key == positions.map(position => position + 1))
        is some(positions)
      and a.get(0) is some(i)
      and b.get(0) is some(j)
      and facts.agree(key, a, b)
      and facts.have(key, a, b) {
    prove every at, position in positions {
      key[at] == 1 + position
        and stored[i].get(position) == stored[j].get(position)
        and stored[i].has(position)
    }

    prove facts.agree(positions, stored[i], stored[j])
      and facts.have(positions, stored[i], stored[j])
  }
}
