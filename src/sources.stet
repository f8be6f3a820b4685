// What's known about the rows that a `from` or a join reads: a table's, or an earlier report's.
import ./conditions { Condition, Constants }
import ./facts { Column, Row, Rule, Rules }
import ./lineage { Lineage, Origin, SourceUse }
import ./marks { Mark }
import ./meaning { Tally, describes, is_same_row, is_well_formed }
import ./nouns { Noun, Thing }
import ./relation { Field, Key, Relation, Unit }
import ./schema
import ./syntax { Source }
import ./table_uses { TableUse }

part proofs/sources

// Whether `row` is one of the stored rows, with that row's number in front.
spec fn is_read_from(row: Row, stored: [Row], column_count: Int) -> Bool {
  row.get(0) is some(number)
    and 0 <= number < stored.size
    and every position in 0..column_count { row.get(1 + position) == stored[number].get(position) }
}

// Whether each mark is null if the row passes its test, and is otherwise the row's number.
spec fn is_marked(row: Row, all: [Mark], constants: Constants) -> Bool {
  every mark in all {
    if conditions.may_pass(row, mark.test, constants) {
      not row.has(mark.column)
    } else {
      row.get(mark.column) == row.get(0)
    }
  }
}

spec fn knows_declared_key(rows: Relation, declared: schema.Key) -> Bool {
  every key: List<Column>, tests: List<Condition<Column>> {
    if key == declared.positions.map(position => position + 1)
        and conditions.are_moved(tests, declared.condition.tests, 1) {
      meaning.knows_key(rows, key, tests)
    }
  }
}

// Column 0 stands for a row's identity, so that even a table without a key has something that
// tells its rows apart. The declared columns follow it, and then the marks.
pub fn of_table(declared: schema.Table, alias: Str, line: Int) -> Relation {
  require every relationship in declared.relationships {
    relationship.condition.is_within(declared.columns.size)
  }

  claim is_well_formed(result), result.left_joins.is_empty()

  // What's said of a table is true of all data that fits its declaration.
  claim every stored: List<Row>, members: List<Row>, constants: Constants {
    if declared.may_hold(stored, constants) and every row in members {
      is_read_from(row, stored, declared.columns.size) and is_marked(row, result.marks, constants)
    } {
      describes(result, members) and meaning.has_true_marks(result, members, constants)
    }
  }

  claim every at, mark in result.marks { mark.column == 1 + declared.columns.size + at }

  claim every a: Row, b: Row { is_same_row(result, a, b) == (a.get(0) == b.get(0)) }

  // Each declared column is there, and each stored row is the origin of its own values.
  claim result.fields.size == declared.columns.size
  claim every position, field in result.fields {
    field.name == declared.columns[position].name
      and field.column == 1 + position
      and not field.lineage.may_be_inflated
      and field.lineage.holder == field.lineage.origin
      and field.lineage.origin.identity == [0]
      and field.lineage.origin.present == [field.column]
  }

  claim every field in result.fields {
    every tallies: List<Tally> {
      if every tally in tallies {
        tally.member.get(0) == tally.number and tally.member.has(field.column)
      } and not meaning.counts_twice(tallies, []) {
        meaning.accounts_for(result, field.lineage, tallies)
      }
    }
  }

  // No declared key is forgotten.
  claim every key in declared.keys { knows_declared_key(result, key) }

  row = 0
  noun = Noun.fixed(declared.noun else "row of {alias}")
  var fields = List<Field>()
  for position, declared_column in declared.columns {
    column = row + 1 + position
    origin = Origin { noun: [Thing { noun }], identity: [row], present: [column] }
    lineage = Lineage { holder: origin, origin: origin }
    fields.push(Field { qualifier: alias, name: declared_column.name, column, lineage })
  }

  var rows = Relation {
    width: 1 + fields.size,
    rules: Rules.of(column_rules(declared)),
    fields,
    units: [Unit { column: row, noun, line }],
    tables: [TableUse.whole(declared.name, row, declared.columns.size)],
    sources: [
      SourceUse { alias, rows: Origin { noun: [Thing { noun }], identity: [row], present: [] } },
    ],
  }

  spec bare = rows
  for at, key in declared.keys {
    invariant is_table(rows, bare, declared)
    invariant every done in declared.keys[..at] { knows_declared_key(rows, done) }

    spec before = rows
    add_key(edit rows, key)
    proof key_is_true(rows, before, declared, key)
  }

  for relationship in declared.relationships {
    invariant is_table(rows, bare, declared)

    _ = add_marks(edit rows, relationship.condition)
  }

  rows
}

fn add_key(edit rows: Relation, declared: schema.Key) {
  claim has_added_key(rows, old rows, declared)

  key = Key {
    columns: facts.shift(declared.positions, 1),
    marks: add_marks(edit rows, declared.condition),
    condition: declared.condition.text,
  }

  rows.rules.add(key_rule(key, 0))
  rows.keys.push(key)
}

// Returns the marks' columns.
fn add_marks(edit rows: Relation, condition: schema.Where) -> List<Column> {
  spec was = old rows
  claim identical(rows, Relation { ..was, width: rows.width, marks: rows.marks })
  claim has_added_marks(rows, was, condition.tests)
  claim result.size == condition.tests.size, every at, column in result { column == was.width + at }

  var columns = List<Column>()
  for tested in condition.tests {
    column = rows.new_column()
    rows.marks.push(Mark { test: conditions.shift(tested, 1), column })
    columns.push(column)
  }

  columns
}

// A row's identity determines its columns, and only those that are marked may be null.
fn column_rules(declared: schema.Table) -> List<Rule> {
  claim every rule in result { rule.is_within(1 + declared.columns.size) }
  claim every stored: List<Row>, a: Row, b: Row, constants: Constants {
    if declared.may_hold(stored, constants)
        and is_read_from(a, stored, declared.columns.size)
        and is_read_from(b, stored, declared.columns.size) {
      facts.obey(result, a, b)
    }
  }

  var rules: List<Rule> = [facts.always(:present(0))]
  for position, column in declared.columns {
    rules.push(Rule { given: [:same(0)], conclusion: :same(1 + position) })
    if not column.is_nullable { rules.push(facts.always(:present(1 + position))) }
  }

  rules
}

// As with SQL's UNIQUE, any number of rows may have null in a key.
fn key_rule(key: Key, row: Column) -> Rule {
  claim every width: Int {
    if facts.are_within(key.columns, width)
        and facts.are_within(key.marks, width)
        and 0 <= row < width {
      result.is_within(width)
    }
  }

  claim every a: Row, b: Row {
    result.holds(a, b)
      == (a.get(row) == b.get(row)
        or not (facts.agree(key.columns, a, b)
          and facts.have(key.columns, a, b)
          and facts.agree(key.marks, a, b)))
  }

  given = facts.same(key.columns) + facts.present(key.columns) + facts.same(key.marks)
  Rule { given, conclusion: :same(row) }
}

// A report's rows, as a later report sees them. `noun` is what to call one.
pub fn of_report(report: Relation, noun: [Thing], source: Source) -> Relation {
  proved require is_well_formed(report)
  claim if succeeds { is_well_formed(result) }

  // Only names and line numbers change, so all that's proved of the report carries over.
  claim if succeeds {
    result.width == report.width
      and result.rules.list == report.rules.list
      and result.left_joins == report.left_joins
      and result.marks == report.marks
      and meaning.unit_columns(result) == meaning.unit_columns(report)
      and meaning.are_moved(result.fields, report.fields, 0)
  }

  claim every members: List<Row> {
    if succeeds and describes(report, members) { describes(result, members) }
  }

  var names = Set<Text>()
  for field in report.fields {
    if not names.add(field.name) {
      fail source.name.mistake(
        "`{source.name.text}` has two columns called `{field.name}`, so it needs a `select` that renames or omits one"
      )
    }
  }

  rows = Origin { noun, identity: report.identity(), present: [] }
  fields = report.fields.map(field => Field { ..field, qualifier: source.alias.text })
  Relation {
    ..report,
    names: report.names.among(fields),
    fields,
    units: report.units.map(unit => Unit { ..unit, line: source.name.place.line }),
    sources: [SourceUse { alias: source.alias.text, rows }],
  }
}
