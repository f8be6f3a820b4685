// All that's known about the rows that come out of a stage.
//
// A grouping hides columns, but keeps their rules. So once rows have been grouped, the rules are
// about the *members*: each row is imagined once for every row that went into it, with that row's
// hidden columns attached. This is what lets a later sum be traced back through a subtotal.
import ./conditions { Condition }
import ./facts { Column, Rule, Rules }
import ./lineage { Lineage, Origin }
import ./padding { Padding }
import ./schema
import ./syntax { Reference, Selected, Source }
import ./tokens { Mistake, Place }

// A column that the report can name.
pub data Field { qualifier: Text?, name: Text, column: Column, lineage: Lineage }

pub fn Field.label(self) -> Text { syntax.qualified(@qualifier, @name) }

// A thing that a row is about, such as a student. `column` tells such things apart.
pub data Unit { column: Column, noun: Text, line: Int }

// One use of a table. Its hidden identity is in `row`, and its declared columns follow that.
pub data TableUse {
  name: Text,
  row: Column,
  size: Int,
  is_complete: Bool = true,  // Each of the table's rows is still part of some row.
}

pub fn TableUse.position(self, column: Column) -> Int? {
  if @row < column <= @row + @size { column - @row - 1 } else { none }
}

pub data LeftJoin { alias: Text, padding: Padding }

pub data Relation {
  width: Int,  // The columns are 0..width. Those that no field names are hidden.
  rules: Rules,
  fields: List<Field>,
  units: List<Unit>,  // No two rows agree on all of these, and a row's members do.
  // Of its tables and groupings, which may no longer be keys of the whole.
  keys: List<List<Column>>,
  tables: List<TableUse>,
  left_joins: List<LeftJoin> = [],
  equalities: List<(Column, Column)> = [],  // These are equal in any row where neither is null.
}

// Column 0 stands for a row's identity, so that even a table without a key has something that
// tells its rows apart. The declared columns follow it.
pub fn Relation.of_table(declared: schema.Table, alias: Str, line: Int) -> Relation {
  row = 0
  noun = declared.noun else "row of {alias}"
  var rules = Rules.new(), fields = List<Field>()
  rules.add(facts.always(:present(row)))
  for position, declared_column in declared.columns {
    column = row + 1 + position
    rules.add(Rule { given: [:same(row)], conclusion: :same(column) })
    if not declared_column.is_nullable { rules.add(facts.always(:present(column))) }

    origin = Origin { noun, identity: [row], present: [column] }
    lineage = Lineage { holder: origin, source: origin }
    fields.push(Field { qualifier: alias, name: declared_column.name, column, lineage })
  }

  keys = declared.keys.map(key => key.map(position => row + 1 + position))
  for key in keys { rules.add(key_rule(key, row)) }

  unit = Unit { column: row, noun, line }
  used = TableUse { name: declared.name, row, size: fields.size }
  Relation { width: 1 + used.size, rules, fields, units: [unit], keys, tables: [used] }
}

// A report's rows, as a later report sees them.
pub fn Relation.of_report(report: Relation, source: Source) -> Relation {
  var names = Set<Text>()
  for field in report.fields {
    if not names.add(field.name) {
      fail source.name.mistake(
        "`{source.name.text}` has two columns called `{field.name}`, so it needs a `select` that renames or omits one"
      )
    }
  }

  Relation {
    ..report,
    fields: report.fields.map(field => Field { ..field, qualifier: source.alias.text }),
    units: report.units.map(unit => Unit { ..unit, line: source.name.place.line }),
  }
}

// As with SQL's UNIQUE, any number of rows may have null in a key.
fn key_rule(key: [Column], row: Column) -> Rule {
  Rule { given: facts.same(key) + facts.present(key), conclusion: :same(row) }
}

pub fn Relation.find(self, reference: Reference) -> Field {
  matches = @fields.filter(field => {
    field.name == reference.name
      and (reference.qualifier is none or reference.qualifier == field.qualifier)
  })

  if matches.size == 1 { return matches[0] }
  problem = if matches.is_empty() {
    "isn't a column at this stage"
  } else {
    "could be {matches.map(field => field.label()).join(" or ")}"
  }

  fail Mistake { place: reference.place, message: "`{reference.text()}` {problem}" }
}

// Returns the fields that a list chooses, under their new names.
pub fn Relation.selection(self, list: [Selected]) -> List<Field> {
  var fields = List<Field>()
  for selected in list {
    field = @find(selected.reference)
    if selected.new_name is some(name) {
      add_field(edit fields, Field { ..field, qualifier: none, name: name.text }, name.place)
    } else {
      add_field(edit fields, field, selected.reference.place)
    }
  }

  fields
}

pub fn add_field(edit fields: List<Field>, take field: Field, place: Place) {
  if fields.any(other => other.name == field.name and other.qualifier == field.qualifier) {
    fail Mistake { place, message: "there's already a column called `{field.label()}`" }
  }

  fields.push(field)
}

pub fn Relation.resolve(self, written: [Condition<Reference>]) -> List<Condition<Column>> {
  written.map(condition => conditions.resolve(condition, reference => @find(reference).column))
}

pub fn Relation.filter(edit self, tests: [Condition<Column>]) {
  for condition in tests {
    for rule in conditions.rules_of(condition) { @rules.add(rule) }
    if condition is :equal(a, b) { @equalities.push((a, b)) }
  }

  for edit used in @tables { used.is_complete = false }
}

pub fn Relation.field_at(self, column: Column) -> Field? {
  @fields.first_where(field => field.column == column)
}

pub fn Relation.new_column(edit self) -> Column {
  @width += 1
  @width - 1
}

// Columns that no two rows agree on.
pub fn Relation.identity(self) -> List<Column> { @units.map(unit => unit.column) }

// What one row stands for: the units, without those that the others determine.
pub fn Relation.grain(self) -> List<Unit> {
  essential = @rules.essential(@identity())
  @units.filter(unit => essential.has(unit.column))
}

// Names a row that's made of these units, in a phrase that can follow "each".
pub fn noun_for(units: [Unit]) -> Text {
  match units {
    [] => "row"
    [unit] => unit.noun
    else => "combination of {units.map(unit => unit.noun).join(" and ")}"
  }
}

// Renumbers the columns to start at `by`, so that they can stand beside another relation's.
pub fn Relation.shifted(self, by: Int) -> Relation {
  Relation {
    width: @width + by,
    rules: Rules.of(@rules.list.map(rule => rule.shifted(by))),
    fields: @fields.map(field => Field {
      ..field,
      column: field.column + by,
      lineage: field.lineage.shifted(by),
    }),
    units: @units.map(unit => Unit { ..unit, column: unit.column + by }),
    keys: @keys.map(key => facts.shift(key, by)),
    tables: @tables.map(used => TableUse { ..used, row: used.row + by }),
    left_joins: @left_joins.map(join => LeftJoin { ..join, padding: join.padding.shifted(by) }),
    equalities: @equalities.map(((a, b)) => (a + by, b + by)),
  }
}
