// What the declarations promise about the data.
import graph
import ./conditions { Condition, Constants }
import ./facts { Row }
import ./syntax { Reference }
import ./tokens { Mistake, Name }

pub data TableColumn { name: Text, is_nullable: Bool }

// Tests on a table's own columns, and how they were written. With none, every row passes.
pub data Where { text: Text, tests: List<Condition<Int>> }

pub fn Where.is_within(self, column_count: Int) -> Bool {
  @tests.all(
    condition => conditions.columns_of(condition).all(position => 0 <= position < column_count)
  )
}

// It's unique among the rows that pass the condition.
pub data Key { positions: List<Int>, condition: Where }

// Columns are given by their position in `columns`.
pub data Table {
  name: Text,
  noun: Text?,
  columns: List<TableColumn>,
  keys: List<Key> = [],
  relationships: List<Relationship> = [],
}
  where every key in keys {
    every position in key.positions { 0 <= position < columns.size }
      and key.condition.is_within(columns.size)
  }

// Whether a table could hold these rows, whose values are stored by their columns' positions.
pub spec fn Table.may_hold(self, stored: [Row], constants: Constants) -> Bool {
  every values in stored {
    every position, column in @columns { column.is_nullable or values.has(position) }
  }
    and every key in @keys {
      every i, a in stored {
        every j, b in stored {
          i == j
            or not (facts.agree(key.positions, a, b)
              and facts.have(key.positions, a, b)
              and conditions.may_pass_all(a, key.condition.tests, constants)
              and conditions.may_pass_all(b, key.condition.tests, constants))
        }
      }
    }
}

pub data Columns { table: Text, positions: List<Int> }

// Some columns of a table, in rows that pass the tests.
pub data Passing { columns: Columns, tests: List<Condition<Int>> = [] }

// Each row that passes the condition, and has no null in `from`, matches at least one row of `to`.
// `number` counts the relationships, in the order that they were declared.
pub data Relationship { number: Int, from: List<Int>, condition: Where, to: Passing }

pub type Schema {
  pub readonly tables: Map<Text, Table>,
  pub readonly conditional: List<Relationship> = [],  // Those that have a `where`, in order.
}

pub fn Schema.new(program: syntax.Program) -> Schema {
  var tables = Map<Text, Table>()
  for declared in program.tables {
    name = declared.name
    if tables.has(name.text) { fail name.mistake("`{name.text}` is declared twice") }
    tables[name.text] = Table.new(declared)
  }

  var schema = Schema { tables }
  for number, declared in program.relationships {
    (from, condition) = schema.find(declared.from)
    (to, promised) = schema.find(declared.to)
    if from.positions.size != to.positions.size {
      fail declared.to.table.mistake("both sides of a relationship need the same number of columns")
    }

    relationship = Relationship {
      number,
      from: from.positions,
      condition,
      to: Passing { columns: to, tests: promised.tests },
    }

    schema.tables[from.table].relationships.push(relationship)
    if condition.tests.size + promised.tests.size > 0 { schema.conditional.push(relationship) }
  }

  schema
}

fn Schema.find(self, written: syntax.TableColumns) -> (Columns, Where) {
  name = written.table
  declared = @tables.get(name.text) else fail name.mistake("`{name.text}` isn't a table")
  columns = Columns { table: name.text, positions: declared.positions(written.columns) }
  (columns, declared.condition(written.condition))
}

// Whether the test follows from some relationship's right-hand `where`.
pub spec fn Schema.may_promise(self, wanted: Condition<Int>) -> Bool {
  any relationship in @conditional {
    any known in relationship.to.tests { conditions.follows(wanted, known) }
  }
}

// Returns whether a row's values in `from`, which aren't null, are sure to be found in `to`,
// through any chain of relationships.
// The left-hand `where` of the one whose number is `excused` is ignored.
pub fn Schema.promises_match(self, from: Passing, to: Passing, excused: Int? = none) -> Bool {
  claim if result {
    every wanted in to.tests { @may_promise(wanted) }
  }

  // Only a right-hand `where` promises anything about the match, and a search can be long.
  is_possible = to.tests.is_empty()
    or @conditional.any(relationship => conditions.all_follow(to.tests, relationship.to.tests))
  if not is_possible { return false }

  start = Passing { columns: from.columns }
  found = graph.first_reachable(
    [start],
    reached => reached.columns == to.columns and conditions.all_follow(to.tests, reached.tests),
    reached => @next_links(if reached == start { from } else { reached }, excused),
  )

  found is not none
}

// Returns what each relationship promises these rows.
fn Schema.next_links(self, rows: Passing, excused: Int?) -> List<Passing> {
  declared = @tables[rows.columns.table]
  declared.relationships.filter_map(relationship => {
    has_no_null = relationship.from.all(position => {
      rows.columns.positions.has(position)
        or not declared.columns[position].is_nullable
        or conditions.all_follow([:is_not_null(position)], rows.tests)
    })

    passes = relationship.number == excused
      or conditions.all_follow(relationship.condition.tests, rows.tests)
    if has_no_null and passes { relationship.follow(rows.columns.positions) } else { none }
  })
}

// Returns where these columns lead, if the relationship covers them all.
fn Relationship.follow(self, positions: [Int]) -> Passing? {
  var targets = List<Int>()
  for position in positions {
    targets.push(@to.columns.positions[try @from.find(position)])
  }

  Passing { columns: Columns { table: @to.columns.table, positions: targets }, tests: @to.tests }
}

fn refuse_repeats(names: [Name]) {
  var seen = Set<Text>()
  for name in names {
    if not seen.add(name.text) { fail name.mistake("`{name.text}` is listed twice") }
  }
}

spec fn Table.are_named(self, positions: [Int], names: [Name]) -> Bool {
  positions.size == names.size and every at, position in positions {
    @columns.get(position) is some(column) and column.name == names[at].text
  }
}

fn Table.new(declared: syntax.Table) -> Table {
  // The table has just the columns, nulls and keys that were written.
  claim if succeeds {
    result.columns.size == declared.columns.size and every position, column in result.columns {
      column.name == declared.columns[position].name.text
        and column.is_nullable == declared.columns[position].is_nullable
    }
  }

  claim if succeeds {
    result.keys.size == declared.keys.size and every index, key in result.keys {
      result.are_named(key.positions, declared.keys[index].columns)
        and key.condition.tests.size == declared.keys[index].condition.tests.size
    }
  }

  refuse_repeats(declared.columns.map(column => column.name))
  columns = declared.columns.map(column => TableColumn {
    name: column.name.text,
    is_nullable: column.is_nullable,
  })

  keyless = Table { name: declared.name.text, noun: declared.noun, columns }
  keys = declared.keys.map(key => Key {
    positions: keyless.positions(key.columns),
    condition: keyless.condition(key.condition),
  })

  Table { ..keyless, keys }
}

fn Table.positions(self, names: [Name]) -> List<Int> {
  claim if succeeds { @are_named(result, names) }

  refuse_repeats(names)
  names.map(name => @position(Reference { qualifier: none, name: name.text, place: name.place }))
}

fn Table.position(self, reference: Reference) -> Int {
  is_own = reference.qualifier is none or reference.qualifier == @name
  @columns.find_where(column => is_own and column.name == reference.name) else fail Mistake {
    place: reference.place,
    message: "`{@name}` has no column `{reference.text()}`",
  }
}

fn Table.condition(self, written: syntax.Where) -> Where {
  Where { text: written.text, tests: written.tests.map(condition => @test(condition)) }
}

fn Table.test(self, written: Condition<Reference>) -> Condition<Int> {
  resolved = conditions.resolve(written, reference => @position(reference))
  if written is :equal(first, _) | :compared([first, ..]) {
    fail Mistake { place: first.place, message: "a `where` can't compare two columns" }
  }

  resolved
}
