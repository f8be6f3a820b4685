// A summary, for people, of which columns determine which others. Listing every dependency could
// take exponential space, so this starts from no column, each single column and each key. Verdicts
// don't rely on it.
import ./facts { Column, FactSet }
import ./relation { Relation }

// Rows that agree on the columns in `from` also agree on those in `to`, where null agrees with
// null.
pub data Dependency {
  from: List<Text>,
  to: List<Text>,
  is_key: Bool,  // No two rows agree on `from`.
}

pub fn summarize(rows: Relation) -> List<Dependency> {
  var labels = Map<Column, Text>()
  for field in rows.fields { _ = labels.get_or_insert(field.column, field.label()) }

  constants = rows.rules.consequences([])
  var summary = List<Dependency>()
  for start in starting_points(rows, labels.keys(), constants) {
    known = rows.rules.consequences(facts.same(start))
    from = start.map(column => labels[column])
    determined = rows.fields.filter(field => {
      known.has(:same(field.column))
        and (start.is_empty() or not constants.has(:same(field.column)))
    })

    to = determined.map(field => field.label()).filter(label => not from.has(label))
    is_key = rows.units.all(unit => known.has(:same(unit.column)))
    if is_key or not to.is_empty() { summary.push(Dependency { from, to, is_key }) }
  }

  summary
}

fn starting_points(rows: Relation, visible: [Column], constants: FactSet) -> Set<List<Column>> {
  // Most columns of a wide table determine nothing, and trying each would take most of the time.
  var used = Set.of(facts.same(rows.identity()))
  for rule in rows.rules.list { used.extend(rule.given) }
  useful = visible.filter(column => used.has(:same(column)) and not constants.has(:same(column)))

  var starts = Set<List<Column>>()
  starts.put([])
  for column in useful { starts.put([column]) }
  for key in rows.keys {
    if key.columns.all(column => visible.has(column)) and rows.meets_condition(key) {
      starts.put(rows.rules.essential(key.columns))
    }
  }

  if rows.rules.determines(facts.same(useful), rows.identity()) {
    starts.put(rows.rules.essential(useful))
  }

  starts
}
