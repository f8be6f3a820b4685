// Finds the columns whose values a column is a copy of. A left join may only make it go one way:
// each program's `college_id` is beside the same `colleges.id`, but a college may have no program.
import graph
import ./conditions { Condition }
import ./facts { Column, FactSet }
import ./relation { Relation }

// Wherever `from` has a value, `to` has a copy of it. Where `from` is null, `to` may be anything.
pub data Equality { from: Column, to: Column }

pub fn Equality.shifted(self, by: Int) -> Equality { Equality { from: @from + by, to: @to + by } }

fn Equality.reversed(self) -> Equality { Equality { from: @to, to: @from } }

// The copy equals this column in each row that has a value here, and passes the tests.
pub data Copied { column: Column, tests: List<Condition<Column>> = [] }

// The columns whose values `column` has a copy of, starting with itself. `certain` is what's known
// about all of the rows.
pub fn copied_into(rows: Relation, column: Column, certain: FactSet) -> List<Copied> {
  two_way = rows.equalities.filter(equality => certain.has(:present(equality.from)))
  equalities = rows.equalities + two_way.map(equality => equality.reversed())
  var found = Map<Column, Copied>(), start = Copied { column }
  loop {
    equal = graph.reachable([start.column], reached => {
      equalities.filter_map(equality => {
        if equality.to == reached and not found.has(equality.from) { equality.from } else { none }
      })
    })

    for reached in equal {
      found[reached] = Copied { column: reached, tests: start.tests }
    }

    link = rows.sure_links.first_where(link => found.has(link.joined) and not found.has(link.own))
      else return found.values()
    start = Copied { column: link.own, tests: found[link.joined].tests + link.tests }
  }
}
