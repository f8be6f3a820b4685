// What a join does to the rows: which rules survive it, and whether it can multiply them.
import ./conditions { Condition }
import ./facts { Column }
import ./padding { Padding }
import ./relation { Relation, Unit }
import ./remarks { Remark }
import ./syntax { Join }

// `source` is what the join names, with its columns numbered from 0.
pub fn join(edit rows: Relation, source: Relation, written: Join) -> List<Remark> {
  alias = written.source.alias
  if rows.fields.any(field => field.qualifier == alias.text) {
    fail alias.mistake(
      "`{alias.text}` is already in this report, so give it another name with `as`"
    )
  }

  right = source.shifted(rows.width)
  var joined = product(rows, right, alias.text)
  on = joined.resolve(written.on)
  joined.filter(on)
  if written.kind == :left { keep_unmatched(edit joined, rows, right, on) }

  remark = multiplicity(rows, right, joined, alias.text)
  rows = joined
  [remark]
}

// Pairs each left row with each right row.
fn product(left: Relation, right: Relation, alias: Str) -> Relation {
  right_units = right.units.map(unit => {
    is_taken = left.units.any(other => other.noun == unit.noun)
    if is_taken { Unit { ..unit, noun: "{unit.noun} as {alias}" } } else { unit }
  })

  Relation {
    width: right.width,
    rules: facts.Rules.of(left.rules.list + right.rules.list),
    fields: left.fields + right.fields,
    units: left.units + right_units,
    keys: left.keys + right.keys,
  }
}

// Turns an inner join's rows into a left join's.
fn keep_unmatched(edit joined: Relation, left: Relation, right: Relation, on: [Condition<Column>]) {
  padding = Padding { first: left.width, marker: joined.new_column() }
  certain = joined.rules.consequences([])
  of_matches = right.rules.list + on.flat_map(conditions.rules_of)
  joined.rules = facts.Rules.of(
    left.rules.list
      + of_matches.map(rule => padding.weaken(rule, certain))
      + padding.marker_rules(on.flat_map(conditions.columns_of), certain)
  )
}

fn multiplicity(left: Relation, right: Relation, joined: Relation, alias: Str) -> Remark {
  noun = relation.noun_for(left.grain())
  if joined.rules.determines(facts.same(left.identity()), joined.identity()) {
    return Remark {
      verdict: :matches_once,
      message: "each {noun} matches at most one row of {alias}",
    }
  }

  reason = if missing_from_key(left, right, joined) is some(names) {
    "a key of {alias} also needs {names.join(" and ")}"
  } else {
    "the join covers no key of {alias}"
  }

  Remark { verdict: :may_repeat, message: "may repeat each {noun}, since {reason}" }
}

// Of the keys that the join covers in part, finds the one that's nearest to complete.
fn missing_from_key(left: Relation, right: Relation, joined: Relation) -> List<Text>? {
  known = joined.rules.consequences(facts.same(left.identity()))
  gaps = right.keys.filter_map(key => {
    fields = key.filter_map(column => right.fields.first_where(field => field.column == column))
    missing = fields.filter(field => not known.has(:same(field.column)))
    is_usable = fields.size == key.size
      and right.rules.determines(facts.same(key) + facts.present(key), right.identity())
    if is_usable and 0 < missing.size < key.size { missing.map(field => field.name) } else { none }
  })

  gaps.min_by(names => names.size)
}
