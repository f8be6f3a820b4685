// Where a column's values come from, and whether one of them can turn up twice in a group.
import ./facts { Column, Row, Rules, agree }

// Things that each supply one value, such as the rows of a table.
pub data Origin {
  noun: Text,
  identity: List<Column>,  // These tell the things apart.
  present: List<Column>,   // A row with null in any of these has no such value.
}

// The rows of a table or an earlier report, where a `from` or a join has read them. If a left join
// may have found none, then `rows.present` is that join's marker.
pub data SourceUse { alias: Text, rows: Origin }

// The values from `origin` that a total with `per` may take from rows with no match in `side`. No
// row of that side holds them, so they're still traced to where they came from.
pub data Stray { origin: Origin, side: SourceUse }

// For a table's column, the holder and the source are both that table's row. For tuition that's
// been added up by course, the holder is the course, and the source is still the student.
pub data Lineage {
  holder: Origin,
  source: Origin,
  strays: List<Stray> = [],
  may_be_inflated: Bool = false,  // A single value may already include a source more than once.
  may_be_merged: Bool = false,    // A grouping may have merged the equal values of several holders.
}

// Whether this is `other`, with its columns renumbered.
pub spec fn Origin.is_moved(self, other: Origin, by: Int) -> Bool {
  @identity == other.identity.map(column => column + by)
    and @present == other.present.map(column => column + by)
}

pub fn Origin.shifted(self, by: Int) -> Origin {
  claim result.is_moved(self, by)
  claim every width: Int {
    if @is_within(width) and by >= 0 { result.is_within(width + by) }
  }

  Origin { noun: @noun, identity: facts.shift(@identity, by), present: facts.shift(@present, by) }
}

pub fn SourceUse.shifted(self, by: Int) -> SourceUse {
  SourceUse { alias: @alias, rows: @rows.shifted(by) }
}

pub fn SourceUse.padded(self, marker: Column) -> SourceUse {
  SourceUse { alias: @alias, rows: Origin { ..@rows, present: [marker] } }
}

fn Stray.shifted(self, by: Int) -> Stray {
  Stray { origin: @origin.shifted(by), side: @side.shifted(by) }
}

pub fn Lineage.shifted(self, by: Int) -> Lineage {
  strays = @strays.map(stray => stray.shifted(by))
  Lineage { ..self, holder: @holder.shifted(by), source: @source.shifted(by), strays }
}

// The lineage of the values in `column`, if each row of `used` is taken to hold its own.
pub fn Lineage.per(self, used: SourceUse, column: Column) -> Lineage {
  holder = Origin { ..used.rows, present: used.rows.present + [column] }

  // A repeat inside one value isn't the one that `per` says is meant.
  if @may_be_inflated { return Lineage { ..self, holder } }

  origins = [@source] + @strays.map(stray => stray.origin)
  strays = origins.map(origin => Stray { origin, side: used })
  Lineage {
    ..self,
    holder,
    source: holder,
    strays: if used.rows.present.is_empty() { [] } else { strays },
  }
}

pub spec fn Origin.is_within(self, width: Int) -> Bool {
  facts.are_within(@identity, width) and facts.are_within(@present, width)
}

// Whether both rows have a value from one and the same thing.
pub spec fn Origin.is_shared(self, a: Row, b: Row) -> Bool {
  agree(@identity, a, b) and facts.have(@present, a, b)
}

// Whether two rows would add the same source value to the same group.
spec fn Origin.adds_twice(self, by: [Column], a: Row, b: Row) -> Bool {
  agree(by, a, b) and @is_shared(a, b)
}

// Returns the columns of `row_identity` in which two rows of one group can differ, though they have
// the same value from this origin. If there are none, those two are the same row.
pub fn Origin.repeats_over(
  self,
  rules: Rules,
  by: [Column],
  row_identity: [Column],
) -> List<Column> {
  // The answer is empty exactly when no rows that obey the rules count a value twice.
  claim result.is_empty() == every a: Row, b: Row {
    if facts.obey(rules.list, a, b) and @adds_twice(by, a, b) { agree(row_identity, a, b) }
  }

  // It blames just the columns that can really differ.
  claim every column: Column {
    result.has(column)
      == (row_identity.has(column) and any a: Row, b: Row {
        facts.obey(rules.list, a, b) and @adds_twice(by, a, b) and a.get(column) != b.get(column)
      })
  }

  given = facts.same(by) + facts.same(@identity) + facts.present(@present)
  prove every a: Row, b: Row { facts.all_hold(given, a, b) == @adds_twice(by, a, b) }
  known = rules.consequences(given)
  row_identity.filter(column => not known.has(:same(column)))
}

// Whether two rows of one group can have the same value, though one or both have no match.
pub fn Stray.repeats(self, rules: Rules, by: [Column], row_identity: [Column]) -> Bool {
  markers = @side.rows.present
  given = facts.same(by) + facts.same(@origin.identity) + facts.present(@origin.present)
  var known = rules.consequences(given)

  // If they're of one kind, then both are padded, and have null for that side's row.
  if known.agrees_on(markers) {
    known = rules.consequences(given + facts.same(@side.rows.identity))
  }

  markers.any(marker => not known.has(:present(marker))) and not known.agrees_on(row_identity)
}
