// What the declarations promise about the data.
import graph
import ./conditions { Condition, Constants }
import ./facts { Row }
import ./syntax { Reference }
import ./tokens { Mistake, Name }

pub data TableColumn { name: Text, is_nullable: Bool }

// Tests on a table's own columns, and how they were written. With none, every row passes.
pub data Where { text: Text, tests: List<Condition<Int>> }

pub fn Where.is_within(self, column_count: Int) -> Bool {
  @tests.all(
    condition => conditions.columns_of(condition).all(position => 0 <= position < column_count)
  )
}

// It's unique among the rows that pass the condition.
pub data Key { positions: List<Int>, condition: Where }

// Columns are given by their position in `columns`.
pub data Table {
  name: Text,
  noun: Text?,
  columns: List<TableColumn>,
  keys: List<Key> = [],
  relationships: List<Relationship> = [],
}
  where every key in keys {
    every position in key.positions { 0 <= position < columns.size }
      and key.condition.is_within(columns.size)
  }

// Whether a table could hold these rows, whose values are stored by their columns' positions.
pub spec fn Table.may_hold(self, stored: [Row], constants: Constants) -> Bool {
  every values in stored {
    every position, column in @columns { column.is_nullable or values.has(position) }
  }
    and every key in @keys {
      every i, a in stored {
        every j, b in stored {
          i == j
            or not (facts.agree(key.positions, a, b)
              and facts.have(key.positions, a, b)
              and conditions.may_pass_all(a, key.condition.tests, constants)
              and conditions.may_pass_all(b, key.condition.tests, constants))
        }
      }
    }
}

pub data Columns { table: Text, positions: List<Int> }

// Says that the column at `position` holds one of a join's values, which are numbered. A search can
// keep millions of these, so they're small.
type Slot { value: u32, position: u32 }

// Rows of a table that hold each of a join's values, and pass the tests.
pub type Passing { table: Text, slots: List<Slot>, pub readonly tests: List<Condition<Int>> }

// `positions` has, for each value, all of the columns that hold it.
pub fn Passing.new(name: Str, positions: [List<Int>], tests: [Condition<Int>]) -> Passing {
  claim result.tests == tests

  var slots = List<Slot>()
  for value, holders in positions {
    for position in holders {
      slots.push(Slot { value: u32(value), position: u32(position) })
    }
  }

  Passing { table: name, slots, tests }
}

// Whether no value is lost if just these of the slots are kept.
fn Passing.is_covered_by(self, kept: [Slot]) -> Bool {
  kept.size == @slots.size or @slots.all(slot => kept.any(other => other.value == slot.value))
}

// Whether these rows have each value in a column where `other` looks for it.
fn Passing.has_values_in(self, other: Passing) -> Bool {
  @table == other.table and @is_covered_by(@slots.filter(slot => other.slots.has(slot)))
}

// Each row that passes the condition, and has no null in `from`, matches at least one row of `to`
// that passes `promised`. `number` counts the relationships, in the order that they were declared.
pub data Relationship {
  number: Int,
  from: List<Int>,
  condition: Where,
  to: Columns,
  promised: List<Condition<Int>>,
}

pub type Schema {
  pub readonly tables: Map<Text, Table>,
  pub readonly conditional: List<Relationship> = [],  // Those that have a `where`, in order.
}

pub fn Schema.new(program: syntax.Program) -> Schema {
  var tables = Map<Text, Table>()
  for declared in program.tables {
    name = declared.name
    if tables.has(name.text) { fail name.mistake("`{name.text}` is declared twice") }
    tables[name.text] = Table.new(declared)
  }

  var schema = Schema { tables }
  for number, declared in program.relationships {
    (from, condition) = schema.find(declared.from)
    (to, promised) = schema.find(declared.to)
    if from.positions.size != to.positions.size {
      fail declared.to.table.mistake("both sides of a relationship need the same number of columns")
    }

    relationship = Relationship {
      number,
      from: from.positions,
      condition,
      to,
      promised: promised.tests,
    }

    schema.tables[from.table].relationships.push(relationship)
    if condition.tests.size + promised.tests.size > 0 { schema.conditional.push(relationship) }
  }

  schema
}

fn Schema.find(self, written: syntax.TableColumns) -> (Columns, Where) {
  name = written.table
  declared = @tables.get(name.text) else fail name.mistake("`{name.text}` isn't a table")
  columns = Columns { table: name.text, positions: declared.positions(written.columns) }
  (columns, declared.condition(written.condition))
}

// Whether the test follows from some relationship's right-hand `where`.
pub spec fn Schema.may_promise(self, wanted: Condition<Int>) -> Bool {
  any relationship in @conditional {
    any known in relationship.promised { conditions.follows(wanted, known) }
  }
}

// Returns whether a row's values in `from`, which aren't null, are sure to be found in `to`,
// through any chain of relationships.
// The left-hand `where` of the one whose number is `excused` is ignored.
pub fn Schema.promises_match(self, from: Passing, to: Passing, excused: Int? = none) -> Bool {
  claim if result {
    every wanted in to.tests { @may_promise(wanted) }
  }

  // Only a right-hand `where` promises anything about the match, and a search can be long.
  is_possible = to.tests.is_empty()
    or @conditional.any(relationship => conditions.all_follow(to.tests, relationship.promised))
  if not is_possible { return false }

  // A row matches itself. But only a right-hand `where` counts towards a match's tests, and
  // `from.tests` are just for the first link's left-hand one.
  if to.tests.is_empty() and from.has_values_in(to) { return true }

  found = graph.first_reachable(
    @next_links(from, excused),
    reached => reached.has_values_in(to) and conditions.all_follow(to.tests, reached.tests),
    reached => @next_links(reached, excused),
  )

  found is not none
}

// Returns what each relationship promises these rows.
fn Schema.next_links(self, rows: Passing, excused: Int?) -> List<Passing> {
  declared = @tables[rows.table]
  declared.relationships.filter_map(relationship => {
    has_no_null = relationship.from.all(position => {
      rows.slots.any(slot => slot.position == position)
        or not declared.columns[position].is_nullable
        or conditions.all_follow([:is_not_null(position)], rows.tests)
    })

    passes = relationship.number == excused
      or conditions.all_follow(relationship.condition.tests, rows.tests)
    if has_no_null and passes { relationship.follow(rows) } else { none }
  })
}

// Returns where these rows' values lead, if the relationship covers them all.
fn Relationship.follow(self, rows: Passing) -> Passing? {
  slots = rows.slots.filter_map(slot => {
    Slot { ..slot, position: u32(@to.positions[try @from.find(slot.position)]) }
  })

  if rows.is_covered_by(slots) {
    Passing { table: @to.table, slots, tests: @promised }
  } else {
    none
  }
}

fn refuse_repeats(names: [Name]) {
  var seen = Set<Text>()
  for name in names {
    if not seen.add(name.text) { fail name.mistake("`{name.text}` is listed twice") }
  }
}

spec fn Table.are_named(self, positions: [Int], names: [Name]) -> Bool {
  positions.size == names.size and every at, position in positions {
    @columns.get(position) is some(column) and column.name == names[at].text
  }
}

fn Table.new(declared: syntax.Table) -> Table {
  // The table has just the columns, nulls and keys that were written.
  claim if succeeds {
    result.columns.size == declared.columns.size and every position, column in result.columns {
      column.name == declared.columns[position].name.text
        and column.is_nullable == declared.columns[position].is_nullable
    }
  }

  claim if succeeds {
    result.keys.size == declared.keys.size and every index, key in result.keys {
      result.are_named(key.positions, declared.keys[index].columns)
        and key.condition.tests.size == declared.keys[index].condition.tests.size
    }
  }

  refuse_repeats(declared.columns.map(column => column.name))
  columns = declared.columns.map(column => TableColumn {
    name: column.name.text,
    is_nullable: column.is_nullable,
  })

  keyless = Table { name: declared.name.text, noun: declared.noun, columns }
  keys = declared.keys.map(key => Key {
    positions: keyless.positions(key.columns),
    condition: keyless.condition(key.condition),
  })

  Table { ..keyless, keys }
}

fn Table.positions(self, names: [Name]) -> List<Int> {
  claim if succeeds { @are_named(result, names) }

  refuse_repeats(names)
  names.map(name => @position(Reference { qualifier: none, name: name.text, place: name.place }))
}

fn Table.position(self, reference: Reference) -> Int {
  is_own = reference.qualifier is none or reference.qualifier == @name
  @columns.find_where(column => is_own and column.name == reference.name) else fail Mistake {
    place: reference.place,
    message: "`{@name}` has no column `{reference.text()}`",
  }
}

fn Table.condition(self, written: syntax.Where) -> Where {
  Where { text: written.text, tests: written.tests.map(condition => @test(condition)) }
}

fn Table.test(self, written: Condition<Reference>) -> Condition<Int> {
  resolved = conditions.resolve(written, reference => @position(reference))
  if written is :equal(first, _) | :compared([first, ..]) {
    fail Mistake { place: first.place, message: "a `where` can't compare two columns" }
  }

  resolved
}
