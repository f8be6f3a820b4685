// Decides whether every row on one side of a join is sure to find a match on the other.
import ./conditions { Condition }
import ./copies { Original }
import ./facts { Column, FactSet, Row }
import ./marks
import ./meaning { is_visible }
import ./relation { Relation, TableUse }
import ./schema { Passing, Schema }
import ./sides { Side, Test, is_link, is_own_test }

// Why a row might match nothing.
pub type Doubt =
  | other_condition  // One that doesn't just equate a column from each side.
  | may_be_null(Text)
  | rows_are_missing
  | no_relationship
  | only_where(Text)  // A relationship's left-hand `where`, which the row may not pass.

// Whether `own` is a column of `from` that's never null, and `other` is one of `into`.
spec fn looks_up(from: Relation, own: Column, into: Relation, other: Column) -> Bool {
  is_visible(from.fields, own)
    and is_visible(into.fields, other)
    and every row: Row { not facts.obey(from.rules.list, row, row) or row.has(own) }
}

// Whether the test is on `into` alone, and follows from some relationship's right-hand `where`.
spec fn may_be_promised(declared: Schema, condition: Condition<Column>, into: Relation) -> Bool {
  is_own_test(condition, into) and any own: Condition<Int>, row: Column {
    conditions.is_moved(own, condition, -row - 1) and declared.may_promise(own)
  }
}

// Whether a relationship could promise each row of `from` a match that passes this test with it.
spec fn may_be_sure_to_pass(
  declared: Schema,
  condition: Condition<Column>,
  from: Relation,
  into: Relation,
) -> Bool {
  may_be_promised(declared, condition, into)
    or (condition is :equal(a, b) and (looks_up(from, a, into, b) or looks_up(from, b, into, a)))
}

// Returns none if each row of the side matches some row of the other.
pub fn doubt(declared: Schema, side: Side) -> Doubt? {
  // Null matches nothing, and a relationship only promises equal values, in a row that passes some
  // tests. That one does promise these is only tested.
  claim if result is none {
    every condition in side.on {
      may_be_sure_to_pass(declared, condition, side.rows, side.other)
    }
  }

  first = side.tests.filter_map(test => doubt_about(side, test)).first()
  if not side.is_lookup() or can_rule_itself_out(side) { return first else :other_condition }

  search = Search.new(side, side.rows, side.certain, side.other.tables, side.other_tests())
  if search.is_sure(declared) { return none }
  first else if search.may_be_lost(declared) { :rows_are_missing } else { :no_relationship }
}

// Whether a row may fail a test on its own side, or have a null link.
fn can_rule_itself_out(side: Side) -> Bool {
  side.tests.any(
    test => test.role is :own_test or (test.role is :link(link) and side.may_be_null(link))
  )
}

// What's wrong with a test, unless it's a link that can't be null.
fn doubt_about(side: Side, test: Test) -> Doubt? {
  :link(link) = test.role else return :other_condition
  if not side.may_be_null(link) { return none }
  :may_be_null((side.rows.field_at(link.own) else panic("it's a link")).label())
}

// The tables' rows that a lookup's values come from, and the tables that it looks in.
type Search { starts: List<Passing>, goals: List<Trace> }

// `certain` is what's known about the rows of `from`, and `tables` is what's left of the other
// side's.
fn Search.new(
  side: Side,
  from: Relation,
  certain: FactSet,
  tables: [TableUse],
  tests: [Condition<Column>],
) -> Search {
  known = side.other.rules.consequences([])
  goals = traces(tables, side.links().map(link => copies.originals(side.other, link.other, known)))
  Search {
    starts: suppliers(from, side.links().map(link => link.own), certain),
    goals: goals.map(goal => {
      // Null matches nothing, so an earlier `is not null` on a link took no match away.
      used = goal.used.where_present(position => goal.positions.has([position]))
      Trace { ..goal, used: used.filtered(tests) }
    }),
  }
}

fn Search.reaches(self, declared: Schema, goal: Passing, excused: Int? = none) -> Bool {
  @starts.any(start => declared.promises_match(start, goal, excused))
}

// Whether there's promised to be a match that gets through every test since its table was read.
fn Search.is_sure(self, declared: Schema, excused: Int? = none) -> Bool {
  @goals.any(goal => {
    goal.used.kept is some(tests) and @reaches(declared, goal.passing(tests), excused)
  })
}

// Whether there's promised to be a match in a table that may have lost rows.
fn Search.may_be_lost(self, declared: Schema) -> Bool {
  @goals.any(goal => goal.used.kept != [] and @reaches(declared, goal.passing([])))
}

// The doubt about a report's own rows. Null matches nothing anyway, so `is not null` on a link of
// the joined side takes no match from them.
pub fn own_doubt(declared: Schema, side: Side) -> Doubt? {
  claim if result is none {
    every condition in side.on {
      may_be_sure_to_pass(declared, condition, side.rows, side.other)
        or (condition is :is_not_null(column)
          and any other in side.on { is_link(column, other, side.other, side.rows) })
    }
  }

  links = side.links().map(link => link.other)
  on = side.on.filter(condition => not (condition is :is_not_null(column) and links.has(column)))
  needed = Side.new(side.rows, side.other, on)
  usual = try doubt(declared, needed)
  sole_doubt(declared, needed) else usual
}

// For a match that isn't sure, finds the one thing that keeps a conditional relationship from
// promising it: a null link, or else a left-hand `where`.
fn sole_doubt(declared: Schema, side: Side) -> Doubt? {
  if declared.conditional.is_empty() or not side.is_lookup() or not side.own_tests().is_empty() {
    return none
  }

  linked = side.rows.rules.consequences(facts.present(side.links().map(link => link.own)))
  search = Search.new(side, side.rows, linked, side.other.tables, side.other_tests())
  doubts = side.tests.filter_map(test => doubt_about(side, test))
  if doubts.first_where(found => found is :may_be_null(_)) is some(null_link) {
    return if search.is_sure(declared) { null_link } else { none }
  }

  unmet = try declared.conditional.first_where(relationship => {
    not relationship.condition.tests.is_empty() and search.is_sure(declared, relationship.number)
  })

  :only_where(unmet.condition.text)
}

// For a side that `doubt` isn't sure of. A row can only match if it passes the tests on that side
// alone, and has no null link. If each such row is sure to, this returns those rows' tables.
pub fn matched_tables(declared: Schema, side: Side) -> List<TableUse>? {
  proved require meaning.is_well_formed(side.rows)

  if not side.is_lookup() { return none }

  // A search can be long, so the one that `doubt` made isn't made again.
  is_filtered = side.other.tables.any(used => used.kept is some([_, ..]))
  if not can_rule_itself_out(side) and side.other_tests().is_empty() and not is_filtered {
    return none
  }

  var passing = side.after_own_tests()
  passing.filter(side.tests_for_null_links())

  // `is not null` on a column that's declared to have none has only removed padding.
  searched = copies.filtered_tables(side.other, side.other_tests()).map(used => {
    used.where_present(position => not declared.tables[used.name].columns[position].is_nullable)
  })

  search = Search.new(side, passing, passing.rules.consequences([]), searched, [])
  if search.is_sure(declared) { passing.tables } else { none }
}

// For each of some columns of a relation, all of those in one use of a table that hold its value.
type Trace { used: TableUse, positions: List<List<Int>> }

fn Trace.passing(self, tests: [Condition<Int>]) -> Passing {
  Passing.new(@used.name, @positions, tests)
}

// `choices` has the originals of each column.
fn traces(tables: [TableUse], choices: [List<Original>]) -> List<Trace> {
  tables.filter_map(used => trace_into(used, choices))
}

fn trace_into(used: TableUse, choices: [List<Original>]) -> Trace? {
  var positions = List<List<Int>>(), tests = List<Condition<Column>>()
  for originals in choices {
    var own = List<Int>()
    for original in originals {
      own.push(used.position(original.column) else continue)
      tests.extend(original.tests)
    }

    if own.is_empty() { return none }
    positions.push(own.sorted())
  }

  Trace { used: used.filtered(tests), positions }
}

// Returns the tables' rows that supply these columns, with what they're known to pass. The columns
// aren't null, so those rows aren't padding.
fn suppliers(rows: Relation, columns: [Column], certain: FactSet) -> List<Passing> {
  passed = marks.passed(rows.marks, certain)
  choices = columns.map(column => {
    copies.originals(rows, column, certain).filter(original => {
      original.tests.is_empty() and certain.has(:present(original.column))
    })
  })

  traces(rows.tables, choices).map(found => {
    used = found.used
    var tests = passed.filter_map(condition => used.own_test(condition))
    for position in 0..used.size {
      if certain.has(:present(used.row + 1 + position)) { tests.push(:is_not_null(position)) }
    }

    found.passing(tests)
  })
}
