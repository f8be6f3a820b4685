// Asks the relationships whether a side's links are sure to be found on the other side. They speak
// of tables, so each link is first traced to the tables that hold its value.
import ./conditions { Condition }
import ./copies { Copied }
import ./facts { Column, FactSet }
import ./marks
import ./relation { Relation }
import ./schema { Passing, Schema }
import ./sides { Side }
import ./table_uses { TableUse }

// An `is not null` on the other side may remove no match. On a link it can't, as null matches
// nothing anyway, and on a column that's declared to have no null, it only removes a left join's
// padding. This says which of those tests a search overlooks. The rest have to be promised like any
// other test, so giving a search another case changes what's said of some joins.
pub type Overlooked =
  | earlier_on_links      // Those on a link, from an earlier stage.
  | on_links              // Those on a link, from this join's `on` too.
  | on_links_and_padding  // Both kinds, with `on` taken as one more filter.

// The tables' rows that a side's links come from, and the tables that they're looked for in.
pub type Search { starts: List<Passing>, goals: List<Trace> }

// Whether a match has to pass this test, in any table where it may be found.
pub spec fn Search.asks_for(self, condition: Condition<Column>) -> Bool {
  every goal in @goals { goal.used.allows_for(condition) }
}

// Whether the test follows from some relationship's right-hand `where`, for some use of its table.
pub spec fn may_promise(declared: Schema, condition: Condition<Column>) -> Bool {
  any own: Condition<Int>, row: Column {
    conditions.is_moved(own, condition, -row - 1) and declared.may_promise(own)
  }
}

// The search is for the side's rows as they are in `rows`, of which `certain` is known.
pub fn Search.new(
  declared: Schema,
  side: Side,
  rows: Relation,
  certain: FactSet,
  overlooked: Overlooked,
) -> Search {
  claim every test in side.tests {
    if test.role is :other_test {
      match overlooked {
        :earlier_on_links => result.asks_for(test.condition)
        :on_links => result.asks_for(test.condition) or side.is_not_null_on_link(test.condition)
        :on_links_and_padding => true
      }
    }
  }

  Search {
    starts: suppliers(rows, side.links().map(link => link.own), certain),
    goals: goals_of(declared, side, overlooked),
  }
}

fn goals_of(declared: Schema, side: Side, overlooked: Overlooked) -> List<Trace> {
  tests = side.other_tests()
  match overlooked {
    :earlier_on_links => trace_links(side, side.other.tables, tests)
    :on_links => {
      needed = tests.filter(condition => not side.is_implied_by_link(condition))
      trace_links(side, side.other.tables, needed)
    }
    :on_links_and_padding => {
      tables = table_uses.after_filter(side.other, tests).map(used => {
        used.overlooking_not_null(
          position => not declared.tables[used.name].columns[position].is_nullable
        )
      })

      trace_links(side, tables, [])
    }
  }
}

// Finds the other side's links in its `tables`, where a match has to pass `tests` as well. An
// earlier `is not null` on a link is overlooked.
fn trace_links(side: Side, tables: [TableUse], tests: [Condition<Column>]) -> List<Trace> {
  claim every goal in result {
    every condition in tests { goal.used.allows_for(condition) }
  }

  known = side.other.rules.consequences([])
  choices = side.links().map(link => copies.copied_into(side.other, link.other, known))
  traces(tables, choices).map(found => {
    used = found.used.overlooking_not_null(position => found.is_sole_holder(position))
    Trace { ..found, used: used.filtered(tests) }
  })
}

fn Search.reaches(self, declared: Schema, goal: Passing, excused: Int? = none) -> Bool {
  @starts.any(start => declared.promises_match(start, goal, excused))
}

// Whether there's promised to be a match that gets through every test since its table was read.
// The left-hand `where` of the relationship whose number is `excused` is ignored.
pub fn Search.is_sure(self, declared: Schema, excused: Int? = none) -> Bool {
  claim every condition: Condition<Column> {
    if result and @asks_for(condition) { may_promise(declared, condition) }
  }

  @goals.any(goal => {
    goal.used.remaining is :all_that_pass(tests)
      and @reaches(declared, goal.passing(tests), excused)
  })
}

// Whether there's promised to be a match in a table that may have lost rows.
pub fn Search.may_be_lost(self, declared: Schema) -> Bool {
  @goals.any(goal => not goal.used.is_whole() and @reaches(declared, goal.passing([])))
}

// For each of some columns of a relation, all of those in one use of a table that hold its value.
type Trace { used: TableUse, positions: List<List<Int>> }

// If two columns hold a value, the match need only be promised to have it in one, and may have null
// in the other. So it's only sure to have no null in a column that holds a value alone.
fn Trace.is_sole_holder(self, position: Int) -> Bool { @positions.has([position]) }

fn Trace.passing(self, tests: [Condition<Int>]) -> Passing {
  Passing.new(@used.name, @positions, tests)
}

// `choices` has, for each column, those that are copied into it.
fn traces(tables: [TableUse], choices: [List<Copied>]) -> List<Trace> {
  tables.filter_map(used => trace_into(used, choices))
}

fn trace_into(used: TableUse, choices: [List<Copied>]) -> Trace? {
  var positions = List<List<Int>>(), tests = List<Condition<Column>>()
  for choice in choices {
    var own = List<Int>()
    for copied in choice {
      own.push(used.position(copied.column) else continue)
      tests.extend(copied.tests)
    }

    if own.is_empty() { return none }
    positions.push(own.sorted())
  }

  Trace { used: used.filtered(tests), positions }
}

// Returns the tables' rows that supply these columns, with what they're known to pass. The columns
// aren't null, so those rows aren't padding.
fn suppliers(rows: Relation, columns: [Column], certain: FactSet) -> List<Passing> {
  passed = marks.passed(rows.marks, certain)
  choices = columns.map(column => {
    copies.copied_into(rows, column, certain).filter(copied => {
      copied.tests.is_empty() and certain.has(:present(copied.column))
    })
  })

  traces(rows.tables, choices).map(found => {
    used = found.used
    var tests = passed.filter_map(condition => used.own_test(condition))
    for position in 0..used.size {
      if certain.has(:present(used.row + 1 + position)) { tests.push(:is_not_null(position)) }
    }

    found.passing(tests)
  })
}
