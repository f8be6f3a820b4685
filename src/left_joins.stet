// What later stages remember of a left join that may have padded rows: which columns it leaves
// null, and which rows it's sure to have matched.
import ./conditions { Condition }
import ./facts { Column, FactSet, Row, Rule }
import ./padding { Padding }

pub data LeftJoin {
  alias: Text,
  padding: Padding,
  // For each later grouping, its totals that are null in a group of nothing but padded rows.
  totals: List<List<Column>> = [],
}

// Whether this column is null in a row that found no match.
pub fn LeftJoin.leaves_null(self, column: Column) -> Bool {
  @padding.is_right(column) or @totals.any(columns => columns.has(column))
}

// Returns the first grouping in which, by `known`, each group has a match. Later ones then do too.
pub fn LeftJoin.first_matched(self, known: FactSet) -> Int? {
  @totals.find_where(columns => columns.any(column => known.has(:present(column))))
}

// What a later filter could still undo, if only rows of which `known` is true go on.
pub fn LeftJoin.remainder(self, known: FactSet) -> LeftJoin? {
  if known.has(:present(@padding.marker)) { return none }
  at = @first_matched(known) else return self
  LeftJoin { ..self, totals: @totals[..at] }
}

pub fn LeftJoin.shifted(self, by: Int) -> LeftJoin {
  totals = @totals.map(columns => facts.shift(columns, by))
  LeftJoin { alias: @alias, padding: @padding.shifted(by), totals }
}

// Two columns that a left join equates. A row is sure to have found a match there if it has a value
// in `own`, and passes the tests.
pub data SureLink { own: Column, joined: Column, tests: List<Condition<Column>> }

pub fn SureLink.shifted(self, by: Int) -> SureLink {
  tests = @tests.map(condition => conditions.shift(condition, by))
  SureLink { own: @own + by, joined: @joined + by, tests }
}

// Whether two rows with no null in `own`, or in what's tested with `is not null`, found a match.
// The rules can't tell which rows pass any other test.
spec fn SureLink.holds(self, a: Row, b: Row) -> Bool {
  if a.has(@own) and b.has(@own) and every condition in @tests {
    condition is :is_not_null(column) and a.has(column) and b.has(column)
  } {
    a.has(@joined) and b.has(@joined)
  }
}

pub spec fn all_hold(links: [SureLink], a: Row, b: Row) -> Bool {
  every link in links { link.holds(a, b) }
}

fn SureLink.rules(self) -> List<Rule> {
  claim every a: Row, b: Row { facts.obey(result, a, b) == @holds(a, b) }

  if @tests.any(condition => condition is not :is_not_null(_)) { return [] }
  [
    Rule {
      given: facts.present(conditions.columns_of_all(@tests) + [@own]),
      conclusion: :present(@joined),
    },
  ]
}

pub fn rules_of(links: [SureLink]) -> List<Rule> {
  claim every a: Row, b: Row { facts.obey(result, a, b) == all_hold(links, a, b) }

  links.flat_map(link => link.rules())
}
