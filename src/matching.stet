// Decides whether every row on one side of a join is sure to find a match on the other.
import ./conditions { Condition }
import ./copies { Original, PromisedLink }
import ./facts { Column, FactSet, Row }
import ./marks
import ./meaning { is_visible }
import ./relation { Relation, TableUse }
import ./schema { Passing, Schema }

// Why a row might match nothing.
pub type Doubt =
  | other_condition  // One that doesn't just equate a column from each side.
  | may_be_null(Text)
  | rows_are_missing
  | no_relationship
  | only_where(Text)  // A relationship's left-hand `where`, which the row may not pass.

// Whether `own` is a column of `from` that's never null, and `other` is one of `into`.
spec fn looks_up(from: Relation, own: Column, into: Relation, other: Column) -> Bool {
  is_visible(from.fields, own)
    and is_visible(into.fields, other)
    and every row: Row { not facts.obey(from.rules.list, row, row) or row.has(own) }
}

// Whether the test is on `into` alone, and follows from some relationship's right-hand `where`.
spec fn may_be_promised(declared: Schema, condition: Condition<Column>, into: Relation) -> Bool {
  is_own_test(condition, into) and any own: Condition<Int>, row: Column {
    conditions.is_moved(own, condition, -row - 1) and declared.may_promise(own)
  }
}

// Returns none if each row of `from` matches some row of `into`.
pub fn doubt(declared: Schema, from: Relation, into: Relation, on: [Condition<Column>]) -> Doubt? {
  // Null matches nothing, and a relationship only promises equal values, in a row that passes some
  // tests. That one does promise these is only tested.
  claim if result is none {
    every condition in on {
      may_be_promised(declared, condition, into)
        or (condition is :equal(a, b)
          and (looks_up(from, a, into, b) or looks_up(from, b, into, a)))
    }
  }

  certain = from.rules.consequences([])
  first = on.filter_map(condition => doubt_about(condition, from, into, certain)).first()
  lookup = Lookup.of(from, into, on) else return first else :other_condition
  if not lookup.sought.all(column => certain.has(:present(column))) {
    return first else panic("a link may be null")
  }

  search = lookup.search(from, certain, into, into.tables)
  if search.is_sure(declared) { return none }
  first else if search.may_be_lost(declared) { :rows_are_missing } else { :no_relationship }
}

// What's wrong with a test, unless it equates a column that can't be null with one of `into`.
fn doubt_about(
  condition: Condition<Column>,
  from: Relation,
  into: Relation,
  certain: FactSet,
) -> Doubt? {
  own = link_from(from, into, condition) else return :other_condition
  if certain.has(:present(own)) { return none }
  :may_be_null((from.field_at(own) else panic("it's a link")).label())
}

// A join that looks for one side's columns among the other's, in rows that pass `tests`.
type Lookup { sought: List<Column>, searched: List<Column>, tests: List<Condition<Column>> }

// Returns none if the join asks anything else, or equates nothing.
fn Lookup.of(from: Relation, into: Relation, on: [Condition<Column>]) -> Lookup? {
  tests = on.filter(condition => link_from(from, into, condition) is none)
  if tests.size == on.size or not tests.all(condition => names_only(into, condition)) {
    return none
  }

  Lookup {
    sought: on.filter_map(condition => link_from(from, into, condition)),
    searched: on.filter_map(condition => link_from(into, from, condition)),
    tests,
  }
}

// The tables' rows that a lookup's values come from, and the tables that it looks in.
type Search { starts: List<Passing>, goals: List<Trace> }

// `certain` is what's known about the rows of `from`, and `tables` is what's left of `into`'s.
fn Lookup.search(
  self,
  from: Relation,
  certain: FactSet,
  into: Relation,
  tables: [TableUse],
) -> Search {
  known = into.rules.consequences([])
  goals = traces(tables, @searched.map(column => copies.originals(into, column, known)))
  Search {
    starts: suppliers(from, @sought, certain),
    goals: goals.map(goal => {
      // Null matches nothing, so an earlier `is not null` on a link took no match away.
      used = goal.used.where_present(position => goal.positions.has([position]))
      Trace { ..goal, used: used.filtered(@tests) }
    }),
  }
}

fn Search.reaches(self, declared: Schema, goal: Passing, excused: Int? = none) -> Bool {
  @starts.any(start => declared.promises_match(start, goal, excused))
}

// Whether there's promised to be a match that gets through every test since its table was read.
fn Search.is_sure(self, declared: Schema, excused: Int? = none) -> Bool {
  @goals.any(goal => {
    goal.used.kept is some(tests) and @reaches(declared, goal.passing(tests), excused)
  })
}

// Whether there's promised to be a match in a table that may have lost rows.
fn Search.may_be_lost(self, declared: Schema) -> Bool {
  @goals.any(goal => goal.used.kept != [] and @reaches(declared, goal.passing([])))
}

// Whether the test equates `column`, of `side`, with a column of `other`.
spec fn is_link(
  column: Column,
  condition: Condition<Column>,
  side: Relation,
  other: Relation,
) -> Bool {
  condition is :equal(a, b)
    and is_visible(side.fields, column)
    and ((a == column and is_visible(other.fields, b))
      or (b == column and is_visible(other.fields, a)))
}

spec fn is_own_test(condition: Condition<Column>, side: Relation) -> Bool {
  every column: Column {
    not conditions.reads(condition, column) or is_visible(side.fields, column)
  }
}

// Whether the rules allow no null in this column, among the rows that pass their own side's tests.
spec fn is_never_null(column: Column, side: Relation, on: [Condition<Column>]) -> Bool {
  every a: Row, b: Row {
    if facts.obey(side.rules.list, a, b) and every condition in on {
      not is_own_test(condition, side) or conditions.is_reflected(condition, a, b)
    } {
      a.has(column) and b.has(column)
    }
  }
}

pub spec fn may_have_null_link(side: Relation, other: Relation, on: [Condition<Column>]) -> Bool {
  any condition in on {
    any column: Column {
      is_link(column, condition, side, other) and not is_never_null(column, side, on)
    }
  }
}

// A link is a column of one side that's equated with a column of the other.
fn link_from(side: Relation, other: Relation, condition: Condition<Column>) -> Column? {
  claim if result is some(column) { is_link(column, condition, side, other) }

  :equal(a, b) = condition else return none
  if side.field_at(a) is not none and other.field_at(b) is not none { return a }
  if side.field_at(b) is not none and other.field_at(a) is not none { b } else { none }
}

// The doubt about a report's own rows. Null matches nothing anyway, so `is not null` on a link of
// the joined side takes no match from them.
pub fn own_doubt(
  declared: Schema,
  rows: Relation,
  joined: Relation,
  on: [Condition<Column>],
) -> Doubt? {
  claim if result is none {
    every condition in on {
      may_be_promised(declared, condition, joined)
        or (condition is :is_not_null(column)
          and any other in on { is_link(column, other, joined, rows) })
        or (condition is :equal(a, b)
          and (looks_up(rows, a, joined, b) or looks_up(rows, b, joined, a)))
    }
  }

  links = on.filter_map(condition => link_from(joined, rows, condition))
  needed = on.filter(condition => not (condition is :is_not_null(column) and links.has(column)))
  usual = try doubt(declared, rows, joined, needed)
  sole_doubt(declared, rows, joined, needed) else usual
}

// For a match that isn't sure, finds the one thing that keeps a conditional relationship from
// promising it: a null link, or else a left-hand `where`.
fn sole_doubt(declared: Schema, from: Relation, into: Relation, on: [Condition<Column>]) -> Doubt? {
  if declared.conditional.is_empty() { return none }
  lookup = try Lookup.of(from, into, on)
  search =
    lookup.search(from, from.rules.consequences(facts.present(lookup.sought)), into, into.tables)
  certain = from.rules.consequences([])
  null_links = on
    .filter_map(condition => doubt_about(condition, from, into, certain))
    .filter(found => found is :may_be_null(_))
  if null_links.first() is some(null_link) {
    return if search.is_sure(declared) { null_link } else { none }
  }

  unmet = try declared.conditional.first_where(relationship => {
    not relationship.condition.tests.is_empty() and search.is_sure(declared, relationship.number)
  })

  :only_where(unmet.condition.text)
}

// For a side that `doubt` isn't sure of. A row can only match if it passes the tests on that side
// alone, and has no null link. If each such row is sure to, this returns those rows' tables.
pub fn matched_tables(
  declared: Schema,
  from: Relation,
  into: Relation,
  on: [Condition<Column>],
) -> List<TableUse>? {
  proved require meaning.is_well_formed(from)

  link_tests = tests_for_null_links(from, into, on)
  between =
    on.filter(condition => not names_only(from, condition) and not names_only(into, condition))

  // A search can be long, so the one that `doubt` made isn't made again.
  is_filtered = into.tables.any(used => used.kept is some([_, ..]))
  if link_tests.is_empty() and between.size == on.size and not is_filtered { return none }

  lookup = try Lookup.of(from, into, between)
  var passing = after_own_tests(from, on)
  passing.filter(link_tests)

  // `is not null` on a column that's declared to have none has only removed padding.
  other_tests = on.filter(condition => names_only(into, condition))
  searched = copies.filtered_tables(into, other_tests).map(used => {
    used.where_present(position => not declared.tables[used.name].columns[position].is_nullable)
  })

  search = lookup.search(passing, passing.rules.consequences([]), into, searched)
  if search.is_sure(declared) { passing.tables } else { none }
}

// Returns the links of a left join, if only a null link or its own tests can make a row miss.
pub fn promised_links(
  declared: Schema,
  rows: Relation,
  joined: Relation,
  on: [Condition<Column>],
) -> List<PromisedLink> {
  proved require meaning.is_well_formed(rows)

  if matched_tables(declared, rows, joined, on) is none { return [] }
  tests =
    on.filter(condition => names_only(rows, condition)) + tests_for_null_links(rows, joined, on)
  pairs = on.filter_map(condition => {
    (try link_from(rows, joined, condition), try link_from(joined, rows, condition))
  })

  // They're sorted so that the order of the tests can't decide which is followed first.
  pairs.sorted().map(((own, other)) => PromisedLink {
    own,
    joined: other,
    tests: tests.filter(condition => condition != :is_not_null(own)),
  })
}

// An `is not null` for each link of `from` that may be null.
fn tests_for_null_links(
  from: Relation,
  into: Relation,
  on: [Condition<Column>],
) -> List<Condition<Column>> {
  certain = from.rules.consequences([])
  links = on.filter_map(condition => link_from(from, into, condition))
  links
    .filter(column => not certain.has(:present(column)))
    .map(column => Condition.is_not_null(column))
}

fn after_own_tests(side: Relation, on: [Condition<Column>]) -> Relation {
  proved require meaning.is_well_formed(side)

  var passing = copy side
  passing.filter(on.filter(condition => names_only(side, condition)))
  passing
}

// Returns the position in `on` of the first link of `from` that may be null, in the rows that pass
// the tests on that side alone.
pub fn find_null_link(from: Relation, into: Relation, on: [Condition<Column>]) -> Int? {
  proved require meaning.is_well_formed(from)
  claim result is none or may_have_null_link(from, into, on)

  certain = after_own_tests(from, on).rules.consequences([])
  prove every column: Column {
    certain.has(:present(column)) or not is_never_null(column, from, on)
  }

  on.find_where(condition => {
    link_from(from, into, condition) is some(column) and not certain.has(:present(column))
  })
}

fn names_only(side: Relation, condition: Condition<Column>) -> Bool {
  claim result == is_own_test(condition, side)

  conditions.columns_of(condition).all(column => side.field_at(column) is not none)
}

// For each of some columns of a relation, all of those in one use of a table that hold its value.
type Trace { used: TableUse, positions: List<List<Int>> }

fn Trace.passing(self, tests: [Condition<Int>]) -> Passing {
  Passing.new(@used.name, @positions, tests)
}

// `choices` has the originals of each column.
fn traces(tables: [TableUse], choices: [List<Original>]) -> List<Trace> {
  tables.filter_map(used => trace_into(used, choices))
}

fn trace_into(used: TableUse, choices: [List<Original>]) -> Trace? {
  var positions = List<List<Int>>(), tests = List<Condition<Column>>()
  for originals in choices {
    var own = List<Int>()
    for original in originals {
      own.push(used.position(original.column) else continue)
      tests.extend(original.tests)
    }

    if own.is_empty() { return none }
    positions.push(own.sorted())
  }

  Trace { used: used.filtered(tests), positions }
}

// Returns the tables' rows that supply these columns, with what they're known to pass. The columns
// aren't null, so those rows aren't padding.
fn suppliers(rows: Relation, columns: [Column], certain: FactSet) -> List<Passing> {
  passed = marks.passed(rows.marks, certain)
  choices = columns.map(column => {
    copies.originals(rows, column, certain).filter(original => {
      original.tests.is_empty() and certain.has(:present(original.column))
    })
  })

  traces(rows.tables, choices).map(found => {
    used = found.used
    var tests = passed.filter_map(condition => used.own_test(condition))
    for position in 0..used.size {
      if certain.has(:present(used.row + 1 + position)) { tests.push(:is_not_null(position)) }
    }

    found.passing(tests)
  })
}
