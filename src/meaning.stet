// What a Relation says about real rows. This is the vocabulary of each stage's claims, and none of
// it runs.
//
// A stage's output is a list of members (see relation.stet). Each stage claims that if the rows
// that go in are described truly, and have true marks, then so do the rows that come out.
import ./conditions { Condition, Constants }
import ./facts { Column, Row }
import ./left_joins { LeftJoin }
import ./lineage { Lineage, are_strays_moved }
import ./marks
import ./relation { Field, Relation, Unit }

// Nothing refers to a column beyond the width, so a new column can't clash with an old one.
pub spec fn is_well_formed(rows: Relation) -> Bool {
  rows.width >= 0
    and every rule in rows.rules.list { rule.is_within(rows.width) }
    and every unit in rows.units { 0 <= unit.column < rows.width }
    and every field in rows.fields { field.is_within(rows.width) }
    and every used in rows.sources { used.rows.is_within(rows.width) }
    and every mark in rows.marks { mark.is_within(rows.width) }
    and every equality in rows.equalities {
      0 <= equality.from < rows.width and 0 <= equality.to < rows.width
    }
    and every join in rows.left_joins {
      0 <= join.padding.first <= join.padding.marker < rows.width
        and every columns in join.totals { facts.are_within(columns, rows.width) }
    }
}

pub spec fn is_visible(fields: [Field], column: Column) -> Bool {
  any field in fields { field.column == column }
}

// Whether two members belong to one row.
pub spec fn is_same_row(rows: Relation, a: Row, b: Row) -> Bool {
  every unit in rows.units { a.get(unit.column) == b.get(unit.column) }
}

// Whether these units are enough to tell the rows apart.
pub spec fn is_grain(units: [Unit], rows: Relation) -> Bool {
  every unit in units { rows.units.has(unit) } and every a: Row, b: Row {
    if facts.obey(rows.rules.list, a, b)
        and every unit in units { a.get(unit.column) == b.get(unit.column) } {
      is_same_row(rows, a, b)
    }
  }
}

pub spec fn looks_the_same(rows: Relation, a: Row, b: Row) -> Bool {
  every field in rows.fields { a.get(field.column) == b.get(field.column) }
}

// Whether the columns that are said to be equal are so in this member, unless `from` is null.
pub spec fn has_equalities(rows: Relation, member: Row) -> Bool {
  every equality in rows.equalities {
    if member.has(equality.from) { member.get(equality.from) == member.get(equality.to) }
  }
}

// Whether all that's known about the rows is true of these two members, which may be the same one.
pub spec fn allows(rows: Relation, a: Row, b: Row) -> Bool {
  facts.obey(rows.rules.list, a, b)
    and (not is_same_row(rows, a, b) or looks_the_same(rows, a, b))
    and every join in rows.left_joins { join.padding.fits(a) and join.padding.fits(b) }
    and has_equalities(rows, a)
    and has_equalities(rows, b)
}

pub spec fn describes(rows: Relation, members: [Row]) -> Bool {
  every a in members {
    every b in members { allows(rows, a, b) }
  }
}

// Whether each member has null in the mark of each declared test that it passes.
pub spec fn has_true_marks(rows: Relation, members: [Row], constants: Constants) -> Bool {
  every row in members { marks.fit(rows.marks, row, constants) }
}

// Whether the rules know that these columns tell rows apart, wherever they aren't null, once the
// marks of these tests have been cleared.
pub spec fn knows_key(rows: Relation, key: [Column], tests: [Condition<Column>]) -> Bool {
  every a: Row, b: Row {
    if facts.obey(rows.rules.list, a, b)
        and facts.agree(key, a, b)
        and facts.have(key, a, b)
        and every mark in rows.marks {
          not tests.has(mark.test) or a.get(mark.column) == b.get(mark.column)
        } {
      is_same_row(rows, a, b)
    }
  }
}

// Whether the rules know, for each left join, that a row with a value on its right side isn't
// padded.
pub spec fn knows_padding(rows: Relation) -> Bool {
  every join in rows.left_joins {
    every a: Row, b: Row {
      not facts.obey(rows.rules.list, a, b) or join.padding.is_marked(a, b)
    }
  }
}

// Whether the member's group had no match in the left join, in the grouping at `at` and before it.
pub spec fn is_unmatched_through(join: LeftJoin, at: Int, member: Row) -> Bool {
  every earlier, columns in join.totals {
    earlier > at or every column in columns { not member.has(column) }
  }
}

// Whether a later filter will still know of this left join, if it padded the member, and of the
// totals that it left null there.
pub spec fn remembers(rows: Relation, join: LeftJoin, member: Row) -> Bool {
  member.has(join.padding.marker) or any kept in rows.left_joins {
    kept.padding == join.padding
      and kept.totals.size <= join.totals.size
      and kept.totals == join.totals[..kept.totals.size]
      and (kept.totals.size == join.totals.size
        or not is_unmatched_through(join, kept.totals.size, member))
  }
}

// Whether nothing has changed but that more is known. The fields keep their lineage, and keys stay
// keys.
pub spec fn is_narrowed(rows: Relation, before: Relation) -> Bool {
  rows.width == before.width
    and rows.fields == before.fields
    and rows.units == before.units
    and rows.sources == before.sources
    and rows.left_joins == before.left_joins
    and rows.marks == before.marks
    and every a: Row, b: Row {
      not facts.obey(rows.rules.list, a, b) or facts.obey(before.rules.list, a, b)
    }
}

// The columns that tell rows apart.
pub spec fn unit_columns(rows: Relation) -> [Column] { rows.units.map(unit => unit.column) }

// Whether these are the same fields, with the same lineage, once they're renumbered.
pub spec fn are_moved(fields: [Field], before: [Field], by: Int) -> Bool {
  fields.size == before.size and every at, field in fields {
    field.name == before[at].name
      and field.column == before[at].column + by
      and field.lineage.origin.is_moved(before[at].lineage.origin, by)
      and field.lineage.holder.is_moved(before[at].lineage.holder, by)
      and are_strays_moved(field.lineage.strays, before[at].lineage.strays, by)
      and field.lineage.may_be_inflated == before[at].lineage.may_be_inflated
  }
}

// Whether `rows` says just what `before` does, of members whose columns have been moved along.
pub spec fn says_the_same(rows: Relation, before: Relation, by: Int) -> Bool {
  every a: Row, b: Row, moved_a: Row, moved_b: Row {
    if facts.has_part(moved_a, a, by, before.width)
        and facts.has_part(moved_b, b, by, before.width) {
      facts.obey(rows.rules.list, moved_a, moved_b) == facts.obey(before.rules.list, a, b)
        and is_same_row(rows, moved_a, moved_b) == is_same_row(before, a, b)
        and allows(rows, moved_a, moved_b) == allows(before, a, b)
    }
  }
}

// One time that an original value went into a column, in the row that `member` belongs to. The
// original values are numbered, so one that's counted twice has two tallies with one number. After
// a `per`, a value has a number for each row of what was named.
pub spec data Tally { member: Row, number: Int }

// Whether a column's lineage is true to everything that went into it.
pub spec fn accounts_for(rows: Relation, lineage: Lineage, tallies: [Tally]) -> Bool {
  every i, a in tallies {
    every j, b in tallies {
      if a.number == b.number {
        lineage.shares_origin(a.member, b.member)
          and (i == j or lineage.may_be_inflated or not is_same_row(rows, a.member, b.member))
      }
    }
  }
}

// Whether a value has two tallies among those that agree on `by`.
pub spec fn counts_twice(tallies: [Tally], by: [Column]) -> Bool {
  any i, a in tallies {
    any j, b in tallies {
      i != j and a.number == b.number and facts.agree(by, a.member, b.member)
    }
  }
}

pub proof fn extra_columns_are_ignored(rows: Relation, a: Row, b: Row, wide_a: Row, wide_b: Row) {
  require is_well_formed(rows),
    facts.has_part(wide_a, a, 0, rows.width),
    facts.has_part(wide_b, b, 0, rows.width)

  claim allows(rows, wide_a, wide_b) == allows(rows, a, b)
}
