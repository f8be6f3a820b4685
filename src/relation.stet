// All that's known about the rows that come out of a stage.
//
// A grouping hides columns, but keeps their rules. So once rows have been grouped, the rules are
// about the *members*: each row is imagined once for every row that went into it, with that row's
// hidden columns attached. This is what lets a later sum be traced back through a subtotal.
import ./conditions { Condition, Constants }
import ./copies { Equality }
import ./facts { Column, Row, Rule, Rules }
import ./left_joins { LeftJoin, SureLink }
import ./lineage { Lineage, SourceUse }
import ./marks { Mark }
import ./meaning { is_well_formed }
import ./nouns { Names, Noun, Thing }
import ./syntax
import ./table_uses { TableUse }

part proofs/relation

// A column that the report can name.
pub data Field { qualifier: Text?, name: Text, column: Column, lineage: Lineage }

pub fn Field.label(self) -> Text { syntax.qualified(@qualifier, @name) }

pub fn Field.is_called(self, qualifier: Text?, name: Str) -> Bool {
  @name == name and (qualifier is none or qualifier == @qualifier)
}

pub fn Field.shifted(self, by: Int) -> Field {
  Field { ..self, column: @column + by, lineage: @lineage.shifted(by) }
}

pub fn Field.per(self, used: SourceUse) -> Field {
  Field { ..self, lineage: @lineage.per(used, @column) }
}

pub spec fn Field.is_within(self, width: Int) -> Bool {
  0 <= @column < width and @lineage.is_within(width)
}

// Whether this is one of `fields`, perhaps under another name.
pub spec fn Field.is_among(self, fields: [Field]) -> Bool {
  any other in fields { other.column == @column and other.lineage == @lineage }
}

// Whether this is `other`, but for a note that equal values were merged.
pub spec fn Field.is_merged_from(self, other: Field) -> Bool {
  @name == other.name
    and @column == other.column
    and @lineage == Lineage { ..other.lineage, may_be_merged: @lineage.may_be_merged }
}

// A thing that a row is about, such as a student. `column` tells such things apart.
pub data Unit { column: Column, noun: Noun, line: Int }

// A conditional key has a mark for each test, and `condition` is those tests as they were written.
pub data Key { columns: List<Column>, marks: List<Column> = [], condition: Text = "" }

fn Key.shifted(self, by: Int) -> Key {
  Key { ..self, columns: facts.shift(@columns, by), marks: facts.shift(@marks, by) }
}

pub data Relation {
  width: Int,  // The columns are 0..width. Those that no field names are hidden.
  rules: Rules,
  fields: List<Field>,
  units: List<Unit>,  // No two rows agree on all of these, and a row's members do.
  names: Names = Names.new(),
  // Of its tables and groupings, which may no longer be keys of the whole.
  keys: List<Key> = [],
  tables: List<TableUse>,
  sources: List<SourceUse>,  // What this report has read since its last grouping.
  marks: List<Mark> = [],
  left_joins: List<LeftJoin> = [],
  equalities: List<Equality> = [],
  sure_links: List<SureLink> = [],
}

pub fn Relation.filter(edit self, tests: [Condition<Column>]) {
  proved require is_well_formed(self), conditions.are_within(tests, @width)
  claim is_well_formed(self), meaning.is_narrowed(self, old self)
  claim every a: Row, b: Row, constants: Constants {
    if meaning.allows(old self, a, b)
        and conditions.may_pass_all(a, tests, constants)
        and conditions.may_pass_all(b, tests, constants)
        and marks.are_cleared(@marks, tests, a, b) {
      meaning.allows(self, a, b)
    }
  }

  claim every a: Row, b: Row {
    facts.obey(@rules.list, a, b)
      == (facts.obey((old self).rules.list, a, b)
        and conditions.are_reflected(tests, a, b)
        and marks.are_cleared(@marks, tests, a, b))
  }

  @tables = table_uses.after_filter(self, tests)
  @rules.extend(@rules_of_passing(tests))
  for condition in tests {
    if condition is :equal(a, b) {
      @equalities.extend([Equality { from: a, to: b }, Equality { from: b, to: a }])
    }
  }
}

// What's known about the rows that pass the tests, beyond what's known about them all.
pub fn Relation.rules_of_passing(self, tests: [Condition<Column>]) -> List<Rule> {
  claim every width: Int {
    if conditions.are_within(tests, width) and every mark in @marks { mark.is_within(width) } {
      every rule in result { rule.is_within(width) }
    }
  }

  claim every a: Row, b: Row {
    facts.obey(result, a, b)
      == (conditions.are_reflected(tests, a, b) and marks.are_cleared(@marks, tests, a, b))
  }

  conditions.rules_of_all(tests) + marks.cleared_by(@marks, tests)
}

// Whether the rows that have the key's columns are known to pass its tests. A left join may have
// padded the others.
pub fn Relation.meets_condition(self, key: Key) -> Bool {
  key.marks.is_empty() or @rules.determines(facts.present(key.columns), key.marks)
}

pub fn Relation.field_at(self, column: Column) -> Field? {
  @fields.first_where(field => field.column == column)
}

pub fn Relation.shows(self, column: Column) -> Bool { @fields.any(field => field.column == column) }

pub fn Relation.new_column(edit self) -> Column {
  @width += 1
  @width - 1
}

// Columns that no two rows agree on.
pub fn Relation.identity(self) -> List<Column> { @units.map(unit => unit.column) }

// What one row stands for: the units, without those that the others determine.
pub fn Relation.grain(self) -> List<Unit> {
  claim meaning.is_grain(result, self)

  essential = @rules.essential(@identity())
  @units.filter(unit => essential.has(unit.column))
}

// These units, each with whether a row may lack it.
pub fn Relation.things(self, units: [Unit]) -> List<Thing> {
  certain = @rules.consequences([])
  units.map(unit => Thing { noun: unit.noun, may_be_none: not certain.has(:present(unit.column)) })
}

pub fn noun_for(units: [Unit]) -> List<Thing> { units.map(unit => Thing { noun: unit.noun }) }

// Renumbers the columns to start at `by`, so that they can stand beside another relation's.
pub fn Relation.shifted(self, by: Int) -> Relation {
  proved require is_well_formed(self), by >= 0
  claim is_well_formed(result), result.width == @width + by
  claim meaning.are_moved(result.fields, @fields, by), marks.are_moved(result.marks, @marks, by)
  claim meaning.unit_columns(result) == meaning.unit_columns(self).map(column => column + by)
  claim every join in result.left_joins { join.padding.first >= by }
  claim result.left_joins.size == @left_joins.size and every at, join in result.left_joins {
    join.padding.first == @left_joins[at].padding.first + by
      and join.padding.marker == @left_joins[at].padding.marker + by
      and join.totals == @left_joins[at].totals.map(columns => columns.map(column => column + by))
  }

  claim meaning.says_the_same(result, self, by)
  claim if meaning.knows_padding(self) { meaning.knows_padding(result) } by {
    padding_is_still_known(result, self, by)
  }

  Relation {
    width: @width + by,
    rules: Rules.of(@rules.list.map(rule => rule.shifted(by))),
    fields: @fields.map(field => field.shifted(by)),
    units: @units.map(unit => Unit {
      ..unit,
      column: unit.column + by,
      noun: unit.noun.shifted(by),
    }),
    names: @names.shifted(by),
    keys: @keys.map(key => key.shifted(by)),
    marks: @marks.map(mark => mark.shifted(by)),
    tables: @tables.map(used => used.shifted(by)),
    sources: @sources.map(used => used.shifted(by)),
    left_joins: @left_joins.map(join => join.shifted(by)),
    equalities: @equalities.map(equality => equality.shifted(by)),
    sure_links: @sure_links.map(link => link.shifted(by)),
  }
}
