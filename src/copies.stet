// Finds the columns whose values a column is a copy of. A left join may only make it go one way:
// each program's `college_id` is beside the same `colleges.id`, but a college may have no program.
import graph
import ./conditions { Condition }
import ./facts { Column, FactSet, Row, Rule }
import ./relation { Relation }
import ./table_uses

// Two columns that a left join equates. A row is sure to have found a match there if it has a value
// in `own`, and passes the tests.
pub data PromisedLink { own: Column, joined: Column, tests: List<Condition<Column>> }

pub fn PromisedLink.shifted(self, by: Int) -> PromisedLink {
  tests = @tests.map(condition => conditions.shift(condition, by))
  PromisedLink { own: @own + by, joined: @joined + by, tests }
}

// Whether two rows with no null in `own`, or in what's tested with `is not null`, found a match.
// The rules can't tell which rows pass any other test.
spec fn PromisedLink.is_kept(self, a: Row, b: Row) -> Bool {
  if a.has(@own) and b.has(@own) and every condition in @tests {
    condition is :is_not_null(column) and a.has(column) and b.has(column)
  } {
    a.has(@joined) and b.has(@joined)
  }
}

pub spec fn are_kept(links: [PromisedLink], a: Row, b: Row) -> Bool {
  every link in links { link.is_kept(a, b) }
}

fn PromisedLink.rules(self) -> List<Rule> {
  claim every a: Row, b: Row { facts.obey(result, a, b) == @is_kept(a, b) }

  if @tests.any(condition => condition is not :is_not_null(_)) { return [] }
  [
    Rule {
      given: facts.present(conditions.columns_of_all(@tests) + [@own]),
      conclusion: :present(@joined),
    },
  ]
}

pub fn rules_of(links: [PromisedLink]) -> List<Rule> {
  claim every a: Row, b: Row { facts.obey(result, a, b) == are_kept(links, a, b) }

  links.flat_map(link => link.rules())
}

// The copy equals this column in each row that has a value here, and passes the tests.
pub data Original { column: Column, tests: List<Condition<Column>> = [] }

// A column is its own first original. `certain` is what's known about all of the rows.
pub fn originals(rows: Relation, column: Column, certain: FactSet) -> List<Original> {
  turned = rows.equalities.filter(((a, _)) => certain.has(:present(a))).map(((a, b)) => (b, a))
  equalities = rows.equalities + turned
  var found = Map<Column, Original>(), start = Original { column }
  loop {
    equal = graph.reachable([start.column], reached => {
      equalities.filter_map(((a, b)) => if b == reached and not found.has(a) { a } else { none })
    })

    for reached in equal {
      found[reached] = Original { column: reached, tests: start.tests }
    }

    link = rows.promised.first_where(link => found.has(link.joined) and not found.has(link.own))
      else return found.values()
    start = Original { column: link.own, tests: found[link.joined].tests + link.tests }
  }
}
