// Decides whether every row on one side of a join is sure to find a match on the other.
import ./conditions { Condition }
import ./facts { Column, Row }
import ./meaning { is_visible }
import ./relation { Relation, TableUse }
import ./schema { Schema }
import ./searches { Overlooked, Search }
import ./sides { Side, Test, is_link, is_own_test }

// Why a row might match nothing.
pub type Doubt =
  | other_condition  // One that doesn't just equate a column from each side.
  | may_be_null(Text)
  | rows_are_missing
  | no_relationship
  | only_where(Text)  // A relationship's left-hand `where`, which the row may not pass.

// Whether `own` is a column of `from` that's never null, and `other` is one of `into`.
spec fn looks_up(from: Relation, own: Column, into: Relation, other: Column) -> Bool {
  is_visible(from.fields, own)
    and is_visible(into.fields, other)
    and every row: Row { not facts.obey(from.rules.list, row, row) or row.has(own) }
}

// Whether the test is on `into` alone, and follows from some relationship's right-hand `where`.
spec fn may_be_promised(declared: Schema, condition: Condition<Column>, into: Relation) -> Bool {
  is_own_test(condition, into) and any own: Condition<Int>, row: Column {
    conditions.is_moved(own, condition, -row - 1) and declared.may_promise(own)
  }
}

// Whether a relationship could promise each row of `from` a match that passes this test with it.
spec fn may_be_sure_to_pass(
  declared: Schema,
  condition: Condition<Column>,
  from: Relation,
  into: Relation,
) -> Bool {
  may_be_promised(declared, condition, into)
    or (condition is :equal(a, b) and (looks_up(from, a, into, b) or looks_up(from, b, into, a)))
}

// Whether the test is `is not null` on a column of the other side that `on` equates with this side.
spec fn is_not_null_on_link(condition: Condition<Column>, side: Side) -> Bool {
  condition is :is_not_null(column)
    and any other in side.on { is_link(column, other, side.other, side.rows) }
}

// Returns none if each row of the side matches some row of the other.
pub fn doubt(declared: Schema, side: Side, overlooked: Overlooked) -> Doubt? {
  // Null matches nothing, and a relationship only promises equal values, in a row that passes some
  // tests. That one does promise these is only tested.
  claim if result is none and overlooked != :on_links_and_padding {
    every condition in side.on {
      may_be_sure_to_pass(declared, condition, side.rows, side.other)
        or (overlooked == :on_links and is_not_null_on_link(condition, side))
    }
  }

  first = side.tests.filter_map(test => doubt_about(side, test)).first()
  if not side.is_lookup() or can_rule_itself_out(side) { return first else :other_condition }

  search = Search.new(declared, side, side.rows, side.certain, overlooked)
  if search.is_sure(declared) { return none }
  first else if search.may_be_lost(declared) { :rows_are_missing } else { :no_relationship }
}

// Whether a row may fail a test on its own side, or have a null link.
fn can_rule_itself_out(side: Side) -> Bool {
  side.tests.any(
    test => test.role is :own_test or (test.role is :link(link) and side.may_be_null(link))
  )
}

// What's wrong with a test, unless it's a link that can't be null, or follows from a link.
fn doubt_about(side: Side, test: Test) -> Doubt? {
  if side.is_implied_by_link(test.condition) { return none }
  :link(link) = test.role else return :other_condition
  if not side.may_be_null(link) { return none }
  :may_be_null((side.rows.field_at(link.own) else panic("it's a link")).label())
}

// The doubt about a report's own rows.
pub fn own_doubt(declared: Schema, side: Side) -> Doubt? {
  claim if result is none {
    every condition in side.on {
      may_be_sure_to_pass(declared, condition, side.rows, side.other)
        or is_not_null_on_link(condition, side)
    }
  }

  usual = try doubt(declared, side, :on_links)
  sole_doubt(declared, side) else usual
}

// For a match that isn't sure, finds the one thing that keeps a conditional relationship from
// promising it: a null link, or else a left-hand `where`.
fn sole_doubt(declared: Schema, side: Side) -> Doubt? {
  if declared.conditional.is_empty() or not side.is_lookup() or not side.own_tests().is_empty() {
    return none
  }

  linked = side.rows.rules.consequences(facts.present(side.links().map(link => link.own)))
  search = Search.new(declared, side, side.rows, linked, :on_links)
  doubts = side.tests.filter_map(test => doubt_about(side, test))
  if doubts.first_where(found => found is :may_be_null(_)) is some(null_link) {
    return if search.is_sure(declared) { null_link } else { none }
  }

  unmet = try declared.conditional.first_where(relationship => {
    not relationship.condition.tests.is_empty() and search.is_sure(declared, relationship.number)
  })

  :only_where(unmet.condition.text)
}

// For a side that `doubt` isn't sure of. A row can only match if it passes the tests on that side
// alone, and has no null link. If each such row is sure to, this returns those rows' tables.
pub fn matched_tables(declared: Schema, side: Side) -> List<TableUse>? {
  proved require meaning.is_well_formed(side.rows)

  if not side.is_lookup() { return none }

  // A search can be long, so the one that `doubt` made isn't made again.
  is_filtered = side.other.tables.any(used => used.kept is some([_, ..]))
  if not can_rule_itself_out(side) and side.other_tests().is_empty() and not is_filtered {
    return none
  }

  var passing = side.after_own_tests()
  passing.filter(side.tests_for_null_links())
  search =
    Search.new(declared, side, passing, passing.rules.consequences([]), :on_links_and_padding)
  if search.is_sure(declared) { passing.tables } else { none }
}
