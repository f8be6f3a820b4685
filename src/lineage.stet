// Where a column's values come from, and whether one of them can turn up twice in a group.
import ./facts { Column, Row, Rules, agree }
import ./nouns { Thing }

// Things that each supply one value, such as the rows of a table.
pub data Origin {
  noun: List<Thing>,
  identity: List<Column>,  // These tell the things apart.
  present: List<Column>,   // A row with null in any of these has no such value.
}

// The rows of a table or an earlier report, where a `from` or a join has read them. If a left join
// may have found none, then `rows.present` is that join's marker.
pub data SourceUse { alias: Text, rows: Origin }

// The values from `origin` that a total with `per` may take from rows with no match in `side`. No
// row of that side holds them, so they're still traced to where they came from.
pub data Stray { origin: Origin, side: SourceUse }

// For a table's column, the holder and the origin are both that table's row. For tuition that's
// been added up by course, the holder is the course, and the origin is still the student.
pub data Lineage {
  holder: Origin,
  origin: Origin,
  strays: List<Stray> = [],
  may_be_inflated: Bool = false,  // A single value may already count one origin more than once.
  may_be_merged: Bool = false,    // A grouping may have merged the equal values of several holders.
}

// Whether this is `other`, with its columns renumbered.
pub spec fn Origin.is_moved(self, other: Origin, by: Int) -> Bool {
  @identity == other.identity.map(column => column + by)
    and @present == other.present.map(column => column + by)
}

pub spec fn are_strays_moved(strays: [Stray], before: [Stray], by: Int) -> Bool {
  strays.size == before.size and every at, stray in strays {
    stray.origin.is_moved(before[at].origin, by)
      and stray.side.rows.is_moved(before[at].side.rows, by)
  }
}

pub fn Origin.shifted(self, by: Int) -> Origin {
  claim result.is_moved(self, by)
  claim every width: Int {
    if @is_within(width) and by >= 0 { result.is_within(width + by) }
  }

  Origin {
    noun: @noun.map(thing => thing.shifted(by)),
    identity: facts.shift(@identity, by),
    present: facts.shift(@present, by),
  }
}

pub fn SourceUse.shifted(self, by: Int) -> SourceUse {
  SourceUse { alias: @alias, rows: @rows.shifted(by) }
}

pub fn SourceUse.padded(self, marker: Column) -> SourceUse {
  SourceUse { alias: @alias, rows: Origin { ..@rows, present: [marker] } }
}

fn Stray.shifted(self, by: Int) -> Stray {
  Stray { origin: @origin.shifted(by), side: @side.shifted(by) }
}

pub fn Lineage.shifted(self, by: Int) -> Lineage {
  claim result.holder.is_moved(@holder, by), result.origin.is_moved(@origin, by)
  claim are_strays_moved(result.strays, @strays, by), result.may_be_inflated == @may_be_inflated
  claim every width: Int {
    if @is_within(width) and by >= 0 { result.is_within(width + by) }
  }

  strays = @strays.map(stray => stray.shifted(by))
  Lineage { ..self, holder: @holder.shifted(by), origin: @origin.shifted(by), strays }
}

// Whether this is `before`, once each row of `used` is taken to hold the value in `column`.
pub spec fn Lineage.is_per(self, before: Lineage, used: SourceUse, column: Column) -> Bool {
  @may_be_inflated == before.may_be_inflated
    and @may_be_merged == before.may_be_merged
    and (@may_be_inflated
      or (@origin == @holder and @strays.is_empty() == used.rows.present.is_empty()))
    and every a: Row, b: Row {
      @holder.is_shared(a, b) == (used.rows.is_shared(a, b) and a.has(column) and b.has(column))
    }
}

// The lineage of the values in `column`, if each row of `used` is taken to hold its own. This is
// the part of a `per` that later totals inherit, and `Total.per` has the rest.
pub fn Lineage.per(self, used: SourceUse, column: Column) -> Lineage {
  claim result.is_per(self, used, column)

  // A repeat is only forgotten if it's between two different rows of `used`.
  claim every a: Row, b: Row {
    if @shares_origin(a, b) and a.has(column) and b.has(column) and used.fits(a) and used.fits(b) {
      result.shares_origin(a, b) or used.differs(a, b)
    }
  }

  claim every width: Int {
    if @is_within(width) and used.rows.is_within(width) and 0 <= column < width {
      result.is_within(width)
    }
  }

  holder = Origin { ..used.rows, present: used.rows.present + [column] }

  // A repeat inside one value isn't the one that `per` says is meant.
  if @may_be_inflated { return Lineage { ..self, holder } }

  origins = [@origin] + @strays.map(stray => stray.origin)
  strays = origins.map(origin => Stray { origin, side: used })
  Lineage {
    ..self,
    holder,
    origin: holder,
    strays: if used.rows.present.is_empty() { [] } else { strays },
  }
}

pub spec fn Origin.is_within(self, width: Int) -> Bool {
  facts.are_within(@identity, width) and facts.are_within(@present, width)
}

pub spec fn Lineage.is_within(self, width: Int) -> Bool {
  @holder.is_within(width) and @origin.is_within(width) and every stray in @strays {
    stray.origin.is_within(width) and stray.side.rows.is_within(width)
  }
}

// Whether both rows have a value from one and the same thing.
pub spec fn Origin.is_shared(self, a: Row, b: Row) -> Bool {
  agree(@identity, a, b) and facts.have(@present, a, b)
}

// A row with no match has null in all that tells this side's rows apart.
pub spec fn SourceUse.fits(self, row: Row) -> Bool {
  facts.have(@rows.present, row, row) or every column in @rows.identity { not row.has(column) }
}

// Whether each has a row of this side, and not the same one.
pub spec fn SourceUse.differs(self, a: Row, b: Row) -> Bool {
  facts.have(@rows.present, a, b) and not agree(@rows.identity, a, b)
}

// Whether both rows have the same value, and either just one has a match, or they're both padded.
pub spec fn Stray.is_shared(self, a: Row, b: Row) -> Bool {
  @origin.is_shared(a, b)
    and not facts.have(@side.rows.present, a, b)
    and (not agree(@side.rows.present, a, b) or agree(@side.rows.identity, a, b))
}

pub spec fn Lineage.shares_origin(self, a: Row, b: Row) -> Bool {
  @origin.is_shared(a, b) or any stray in @strays { stray.is_shared(a, b) }
}

// Whether two rows would add the same original value to the same group.
spec fn Origin.adds_twice(self, by: [Column], a: Row, b: Row) -> Bool {
  agree(by, a, b) and @is_shared(a, b)
}

// Returns the columns of `row_identity` in which two rows of one group can differ, though they have
// the same value from this origin. If there are none, those two are the same row.
pub fn Origin.repeats_over(
  self,
  rules: Rules,
  by: [Column],
  row_identity: [Column],
) -> List<Column> {
  // The answer is empty exactly when no rows that obey the rules count a value twice.
  claim result.is_empty() == every a: Row, b: Row {
    if facts.obey(rules.list, a, b) and @adds_twice(by, a, b) { agree(row_identity, a, b) }
  }

  // It blames just the columns that can really differ.
  claim every column: Column {
    result.has(column)
      == (row_identity.has(column) and any a: Row, b: Row {
        facts.obey(rules.list, a, b) and @adds_twice(by, a, b) and a.get(column) != b.get(column)
      })
  }

  given = facts.same(by) + facts.same(@identity) + facts.present(@present)
  prove every a: Row, b: Row { facts.all_hold(given, a, b) == @adds_twice(by, a, b) }
  known = rules.consequences(given)
  row_identity.filter(column => not known.has(:same(column)))
}

// Whether two rows of one group can have the same value, though one or both have no match.
pub fn Stray.repeats(self, rules: Rules, by: [Column], row_identity: [Column]) -> Bool {
  claim result == any a: Row, b: Row {
    facts.obey(rules.list, a, b)
      and agree(by, a, b)
      and @is_shared(a, b)
      and not agree(row_identity, a, b)
  }

  markers = @side.rows.present
  shared = facts.same(by) + facts.same(@origin.identity) + facts.present(@origin.present)
  prove every a: Row, b: Row { facts.all_hold(shared, a, b) == @origin.adds_twice(by, a, b) }

  // If they're of one kind, then both are padded, and have null for that side's row.
  is_one_kind = rules.determines(shared, markers)
  given = if is_one_kind { shared + facts.same(@side.rows.identity) } else { shared }
  prove every a: Row, b: Row {
    facts.all_hold(given, a, b)
      == (@origin.adds_twice(by, a, b) and (not is_one_kind or agree(@side.rows.identity, a, b)))
  }

  known = rules.consequences(given)
  proof facts.has_example(rules.list, given, known, markers + row_identity)
  markers.any(marker => not known.has(:present(marker))) and not known.agrees_on(row_identity)
}
