// What a join does to the rows: which rules survive it, and whether it can multiply or drop
// them.
import ./conditions { Condition, Constants, may_pass_all }
import ./facts { Column, Fact, Row, has_part }
import ./left_joins { LeftJoin }
import ./lineage { are_strays_moved }
import ./marks
import ./matching { Doubt, Matched }
import ./meaning {
  Tally, accounts_for, allows, describes, has_true_marks, is_same_row, is_visible, is_well_formed,
  knows_padding, unit_columns,
}
import ./padding { Padding }
import ./references
import ./relation { Field, Relation, Unit }
import ./remarks { Remark, Verdict }
import ./schema { Schema }
import ./sides { Side }
import ./syntax { Join, Reference }
import ./tokens { Name }

part proofs/joins

// Whether the tests only read columns that the report can name.
spec fn are_visible(on: [Condition<Column>], left: Relation, source: Relation) -> Bool {
  every column: Column {
    if conditions.is_tested(on, column) {
      is_visible(left.fields, column) or is_visible(source.fields, column - left.width)
    }
  }
}

// The members of a join's two sides, and the values of the constants.
spec data Inputs { lefts: List<Row>, rights: List<Row>, constants: Constants }

// Whether `row` is a left member with a right one beside it, and may pass the tests.
spec fn Inputs.has_match(self, row: Row, layout: Padding, on: [Condition<Column>]) -> Bool {
  may_pass_all(row, on, @constants) and any part in @rights {
    has_part(row, part, layout.first, layout.marker - layout.first)
  }
}

spec fn Inputs.are_described(self, left: Relation, source: Relation) -> Bool {
  describes(left, @lefts)
    and describes(source, @rights)
    and has_true_marks(left, @lefts, @constants)
    and has_true_marks(source, @rights, @constants)
}

// Whether a join could give these members. `layout` says where the right side's columns go.
spec fn Inputs.may_give(
  self,
  members: [Row],
  layout: Padding,
  on: [Condition<Column>],
  pads: Bool,
) -> Bool {
  every row in members {
    any part in @lefts { has_part(row, part, 0, layout.first) }
      and ((pads and not row.has(layout.marker)) or @has_match(row, layout, on))
  }
    and (not pads or every a in members {
      every b in members { layout.fits_both(on, a, b) }
    })
}

spec fn multiplies_none(members: [Row], left: Relation, joined: Relation) -> Bool {
  every a in members {
    every b in members { not is_same_row(left, a, b) or is_same_row(joined, a, b) }
  }
}

// Whether `joined` has copies of one side's tallies, with at most one copy of each in a row. Tally
// `i` is a copy of `before[origins[i]]`, and that side's `width` columns start at `at`.
spec fn are_copied(
  tallies: [Tally],
  origins: [Int],
  before: [Tally],
  at: Int,
  width: Int,
  joined: Relation,
) -> Bool {
  origins.size == tallies.size and every i, a in tallies {
    before.get(origins[i]) is some(original)
      and a.number == original.number
      and has_part(a.member, original.member, at, width)
      and every j, b in tallies {
        i == j or origins[i] != origins[j] or not is_same_row(joined, a.member, b.member)
      }
  }
}

// Whether a side's field, which is `moved` in the join, is still true to what went into it.
spec fn is_still_traced(
  field: Field,
  side: Relation,
  at: Int,
  moved: Field,
  joined: Relation,
) -> Bool {
  every tallies: List<Tally>, origins: List<Int>, before: List<Tally> {
    if accounts_for(side, field.lineage, before)
        and are_copied(tallies, origins, before, at, side.width, joined) {
      accounts_for(joined, moved.lineage, tallies)
    }
  }
}

// Whether `joined` remembers each of the right side's left joins that padded a row with a match.
spec fn remembers_nested(
  joined: Relation,
  left: Relation,
  right: Relation,
  on: [Condition<Column>],
) -> Bool {
  every nested in right.left_joins {
    every row: Row, constants: Constants {
      if allows(left, row, row) and allows(right, row, row) and may_pass_all(row, on, constants) {
        meaning.remembers(joined, nested, row)
      }
    }
  }
}

// Whether the tests equate each column of the source's key with a left column or a constant.
spec fn covers(on: [Condition<Column>], key: [Column], left: Relation, source: Relation) -> Bool {
  facts.are_within(key, source.width) and every column in key {
    any condition in on { conditions.pins(condition, left.width + column, left.width) }
  }
}

// Whether `on` has each test of a `where` on the source, whose columns start at `first`.
spec fn has_tests(on: [Condition<Column>], tests: [Condition<Column>], first: Column) -> Bool {
  every tested in tests {
    tested is not :equal(_, _) | :compared(_)
      and any condition in on { conditions.is_moved(condition, tested, first) }
  }
}

// Looks up the tests between `rows` and `source`, whose columns are put after those of `rows`.
pub fn resolve(
  rows: Relation,
  source: Relation,
  alias: Name,
  written: [Condition<Reference>],
) -> List<Condition<Column>> {
  claim if succeeds { are_visible(result, rows, source) }

  if rows.fields.any(field => field.qualifier == alias.text) {
    fail alias.mistake(
      "`{alias.text}` is already in this report, so give it another name with `as`"
    )
  }

  written.map(
    condition => conditions.resolve(condition, reference => find(rows, source, reference))
  )
}

// Only the fields with the right name are copied, since wide tables have many.
fn find(rows: Relation, source: Relation, reference: Reference) -> Column {
  claim if succeeds {
    is_visible(rows.fields, result) or is_visible(source.fields, result - rows.width)
  }

  on_the_left = rows.fields.filter(field => field.name == reference.name)
  on_the_right = source.fields.filter(field => field.name == reference.name)
  references.find_field(
    on_the_left + on_the_right.map(field => field.shifted(rows.width)),
    reference,
  ).column
}

// `source` is what the join names, with its columns numbered from 0.
pub fn join(
  declared: Schema,
  edit rows: Relation,
  source: Relation,
  on: [Condition<Column>],
  written: Join,
) -> List<Remark> {
  proved require is_well_formed(rows), is_well_formed(source), are_visible(on, rows, source)
  claim is_well_formed(rows)
  claim if knows_padding(old rows) and knows_padding(source) { knows_padding(rows) }

  // Both sides keep their fields and their lineage, and a row is a left row with a right one.
  spec left = old rows
  claim rows.fields.size >= left.fields.size and rows.fields[..left.fields.size] == left.fields
  claim meaning.are_moved(rows.fields[left.fields.size..], source.fields, left.width)
  claim unit_columns(rows)
    == unit_columns(left) + unit_columns(source).map(column => column + left.width)

  // So no repeat of a value is hidden from a later sum.
  claim every index, field in left.fields {
    is_still_traced(field, left, 0, rows.fields[index], rows)
  } by {
    tracing_survives(field, left, 0, rows.fields[index], rows)
  }

  claim every index, field in source.fields {
    is_still_traced(field, source, left.width, rows.fields[left.fields.size + index], rows)
  } by {
    tracing_survives(field, source, left.width, rows.fields[left.fields.size + index], rows)
  }

  // What's said is true of the join's rows, and "matches at most one row" means that none
  // multiplies.
  // - A left join whose rows are all sure to match is taken to pad nothing, which is only tested.
  spec layout = Padding { first: left.width, marker: left.width + source.width }
  spec may_lose_rows =
    matching.of_report(declared, Side.new(left, source.shifted(left.width), on)) is not :all
  spec pads = written.kind == :left and may_lose_rows
  claim result.size >= 1
  claim every inputs: Inputs, members: List<Row> {
    if inputs.are_described(left, source) and inputs.may_give(members, layout, on, pads) {
      describes(rows, members)
        and has_true_marks(rows, members, inputs.constants)
        and (result[0].verdict == :may_repeat or multiplies_none(members, left, rows))
    }
  }

  // A later filter knows of each left join that may have padded a row: this one, and either side's.
  claim if pads {
    any noted in rows.left_joins { noted.padding == layout }
  }

  claim every earlier in left.left_joins { rows.left_joins.has(earlier) }
  claim remembers_nested(rows, left, source.shifted(left.width), on)

  // A join on a whole key, of any kind, is never said to multiply rows, if any tests of the key's
  // are in `on`.
  claim every key: List<Column>, tests: List<Condition<Column>> {
    if meaning.knows_key(source, key, tests)
        and covers(on, key, left, source)
        and has_tests(on, tests, left.width) {
      result[0].verdict == :matches_once
    }
  }

  claim every remark in result[1..] { remark.verdict != :may_repeat }

  // Its own rows are flagged just when there's a doubt, and they were neither kept nor given up.
  claim result.any(remark => remark.verdict == :may_drop)
    == (written.kind == :inner and may_lose_rows)

  // The joined side is never flagged if its equated columns can't be null.
  claim if result.any(remark => remark.verdict == :may_drop_joined) {
    sides.may_have_null_link(source.shifted(left.width), left, on)
  }

  alias = written.source.alias
  right = source.shifted(rows.width)
  var joined = matches(rows, right, on, alias.text)
  noun = joined.names.phrase(relation.noun_for(rows.grain()))
  repeats = multiplicity(rows, right, joined, noun, alias.text)
  spec inner = joined
  prove every key: List<Column>, tests: List<Condition<Column>> {
    if meaning.knows_key(source, key, tests)
        and covers(on, key, rows, source)
        and has_tests(on, tests, rows.width) {
      knows_one_match(rows, joined)
    }
  } by {
    whole_key_matches_once(key, tests, joined, rows, source, right, on)
  }

  left_side = Side.new(rows, right, on)
  right_side = Side.new(right, rows, on)
  left_matched = matching.of_report(declared, left_side)
  right_matched = matching.of_joined(declared, right_side)
  may_pad = written.kind == :left and left_matched is not :all
  if may_pad {
    keep_unmatched(edit joined, rows, right, on, alias.text)
    if left_matched is :eligible(_) { joined.sure_links.append(left_side.sure_links()) }
  }

  prove every inputs: Inputs, members: List<Row> {
    if inputs.are_described(rows, source) and inputs.may_give(members, layout, on, pads) {
      describes(joined, members)
        and has_true_marks(joined, members, inputs.constants)
        and (repeats.verdict == :may_repeat or multiplies_none(members, rows, joined))
    }
  } by {
    marks_stay_true(inputs, members, rows, source, right, on, pads)
    sides_are_described(inputs, members, rows, source, right, on, pads)
    if repeats.verdict != :may_repeat {
      none_multiplies(members, inner, rows, right, on, inputs.constants, pads)
    }
  }

  left_tables = if may_pad { copy rows.tables } else { left_matched.tables(left_side) }
  joined.tables = left_tables + right_matched.tables(right_side)

  var said: List<Remark> = [
    repeats,
    report_losses(declared, left_side, left_matched, written, noun),
  ]
  if joined_losses(right_side, right_matched, written) is some(remark) { said.push(remark) }
  rows = joined
  said
}

// What the join does to the report's own rows.
fn report_losses(
  declared: Schema,
  side: Side,
  matched: Matched,
  written: Join,
  noun: Str,
) -> Remark {
  keeps_all = Remark { verdict: :keeps_all, message: "keeps every {noun}" }
  if matched is :all { return keeps_all }

  alias = written.source.alias.text
  unmatched = "any {noun} with no match in {alias}"
  match written.kind {
    :left => keeps_all
    :dropping => Remark { verdict: :leaves_out, message: "drops {unmatched}, as intended" }
    :inner => Remark {
      verdict: :may_drop,
      message: "silently drops {unmatched}: {describe(matching.why_unmatched(declared, side), alias)}",
      help: "use `left join` to keep them, or add `dropping unmatched` if that's intended",
    }
  }
}

fn describe(doubt: Doubt, alias: Str) -> Text {
  match doubt {
    :other_condition => "the join does more than equate a column from each side"
    :may_be_null(label) => "{label} may be null"
    :rows_are_missing => "{alias} may have lost the row that would match"
    :no_relationship => "no relationship promises one"
    :only_where(condition) => "a relationship only promises one where {condition}"
  }
}

// What's said if the joined side may lose rows. That's usual in a lookup, so it's only flagged if
// null is the whole cause.
fn joined_losses(side: Side, matched: Matched, written: Join) -> Remark? {
  proved require is_well_formed(side.rows)
  claim if result is some(remark) {
    remark.verdict == :leaves_out
      or (remark.verdict == :may_drop_joined
        and sides.may_have_null_link(side.rows, side.other, side.on))
  }

  if matched is :all { return none }

  alias = written.source.alias.text
  unmatched = "any row of {alias} that matches nothing"
  note = Remark { verdict: :leaves_out, message: "leaves out {unmatched}" }
  if matched is :unknown { return note }
  at = side.find_null_link() else return note

  // A report can give one column several names, so this takes the one that the test uses.
  (:equal(column, _), :equal(first, second)) =
    (side.on[at], written.on[at]) else panic("it's a link")
  name = if side.rows.shows(column) { first.name } else { second.name }
  Remark {
    verdict: :may_drop_joined,
    message: "silently drops {unmatched}: {alias}.{name} may be null",
    help: "start the report from that side, or add an `is not null` test to the `on` if that's intended",
  }
}

// Pairs each left row with each right row that passes the tests with it.
fn matches(left: Relation, right: Relation, on: [Condition<Column>], alias: Str) -> Relation {
  proved require are_side_by_side(left, right, on)
  claim is_inner_join(result, left, right, on)

  var joined = product(left, right, alias)
  joined.filter(on)
  joined
}

fn product(left: Relation, right: Relation, alias: Str) -> Relation {
  proved require is_well_formed(left), is_well_formed(right), left.width <= right.width
  claim is_well_formed(result), result.width == right.width, has_both_sides(result, left, right)
  claim result.left_joins == left.left_joins + right.left_joins
  claim result.rules.list == left.rules.list + right.rules.list
  claim every a: Row, b: Row {
    if allows(left, a, b) and allows(right, a, b) { allows(result, a, b) }
  }

  fields = left.fields + right.fields
  names = left.names.beside(right.names).among(fields)
  taken = Set.of(left.units.map(unit => names.text(unit.noun)))
  right_units = right.units.map(unit => {
    is_taken = taken.has(names.text(unit.noun))
    if is_taken { Unit { ..unit, noun: names.with_alias(unit.noun, alias) } } else { unit }
  })

  Relation {
    width: right.width,
    rules: facts.Rules.of(left.rules.list + right.rules.list),
    fields,
    units: left.units + right_units,
    names,
    keys: left.keys + right.keys,
    marks: left.marks + right.marks,
    tables: left.tables + right.tables,
    sources: left.sources + right.sources,
    left_joins: left.left_joins + right.left_joins,
    equalities: left.equalities + right.equalities,
    sure_links: left.sure_links + right.sure_links,
  }
}

// Turns an inner join's rows into a left join's.
fn keep_unmatched(
  edit joined: Relation,
  left: Relation,
  right: Relation,
  on: [Condition<Column>],
  alias: Str,
) {
  proved require are_side_by_side(left, right, on), is_inner_join(joined, left, right, on)
  claim is_well_formed(joined), joined.width == right.width + 1, has_both_sides(joined, left, right)

  claim if knows_padding(left) and knows_padding(right) { knows_padding(joined) }
  claim any noted in joined.left_joins {
    noted.padding == Padding { first: left.width, marker: right.width }
  }

  claim every earlier in left.left_joins { joined.left_joins.has(earlier) }
  claim remembers_nested(joined, left, right, on)

  // What's said is true of matched rows and padded ones together.
  claim every members: List<Row>, constants: Constants {
    if are_left_joined(members, left, right, on, constants) { describes(joined, members) }
  }

  certain = joined.rules.consequences([])
  prove every row: Row, constants: Constants {
    if allows(left, row, row) and allows(right, row, row) and may_pass_all(row, on, constants) {
      certain.holds(row, row)
    }
  } by {
    // Without this, `remembers_nested` takes a long search.
    prove marks.are_cleared(joined.marks, on, row, row)
  }

  of_matches = right.rules.list + joined.rules_of_passing(on)
  prove every members: List<Row>, constants: Constants {
    if are_left_joined(members, left, right, on, constants) {
      every a in members {
        every b in members {
          if a.has(right.width) and b.has(right.width) {
            allows(joined, a, b) and facts.obey(of_matches, a, b) and certain.holds(a, b)
          }
        }
      }
    }
  }

  padding = Padding { first: left.width, marker: joined.new_column() }
  of_right = padding.rules(of_matches, on, certain)
  prove every members: List<Row>, constants: Constants {
    if are_left_joined(members, left, right, on, constants) {
      every a in members {
        every b in members { facts.obey(of_right, a, b) }
      }
    }
  }

  // The new padding has null in the right side's markers too, which isn't their own joins' doing.
  nested = right.left_joins.filter_map(join => join.remainder(certain))
  joined.left_joins = left.left_joins + nested + [LeftJoin { alias, padding }]
  joined.rules = facts.Rules.of(left.rules.list + of_right)
  joined.sources = left.sources + right.sources.map(used => used.padded(padding.marker))

  // A padded row keeps its left side's values, and needn't pass any test on them.
  joined.equalities.retain(equality => padding.is_right(equality.from))
  joined.equalities.extend(left.equalities)
  prove every members: List<Row>, constants: Constants {
    if are_left_joined(members, left, right, on, constants) { describes(joined, members) }
  } by {
    padding_keeps_shape(members, joined, left, right, on, constants)
  }
}

// `joined` is the matches alone, since a left join pads a row at most once.
fn multiplicity(
  left: Relation,
  right: Relation,
  joined: Relation,
  noun: Str,
  alias: Str,
) -> Remark {
  claim result.verdict
    == if knows_one_match(left, joined) { Verdict.matches_once } else { Verdict.may_repeat }

  same_left_row = facts.same(left.identity()) + facts.same(left.fields.map(field => field.column))
  prove every a: Row, b: Row {
    facts.all_hold(same_left_row, a, b)
      == (is_same_row(left, a, b) and meaning.looks_the_same(left, a, b))
  }

  if joined.rules.determines(same_left_row, joined.identity()) {
    return Remark {
      verdict: :matches_once,
      message: "each {noun} matches at most one row of {alias}",
    }
  }

  reason = if unmet_condition(right, joined, same_left_row) is some(condition) {
    "a key of {alias} only holds where {condition}"
  } else if missing_from_key(left, right, joined) is some(names) {
    "a key of {alias} also needs {names.join(" and ")}"
  } else {
    "the join covers no key of {alias}"
  }

  Remark { verdict: :may_repeat, message: "may repeat each {noun}, since {reason}" }
}

// Finds the first key that would make the join safe if it had no condition.
fn unmet_condition(right: Relation, joined: Relation, same_left_row: [Fact]) -> Text? {
  conditional = right.keys.filter(key => not key.marks.is_empty())
  if conditional.is_empty() { return none }

  // A report can have very many keys, so the quick tests come first.
  known = joined.rules.consequences(same_left_row)
  conditional.first_where(key => {
    known.agrees_on(key.columns)
      and not known.agrees_on(key.marks)
      and joined.rules.determines(same_left_row + facts.same(key.marks), joined.identity())
  })?.condition
}

// Of the keys that hold and that the join covers in part, finds the one that's nearest to complete.
fn missing_from_key(left: Relation, right: Relation, joined: Relation) -> List<Text>? {
  known = joined.rules.consequences(facts.same(left.identity()))
  cleared = facts.same(right.marks.map(mark => mark.column)).filter(fact => known.has(fact))
  gaps = right.keys.filter_map(key => {
    fields = key.columns.filter_map(column => right.field_at(column))
    missing = fields.filter(field => not known.has(:same(field.column)))
    if fields.size < key.columns.size or not 0 < missing.size < fields.size { return none }
    given = facts.same(key.columns) + facts.present(key.columns) + copy cleared
    is_usable = joined.meets_condition(key) and right.rules.determines(given, right.identity())
    if is_usable { missing.map(field => field.name) } else { none }
  })

  gaps.min_by(names => names.size)
}
