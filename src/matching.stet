// Decides which rows on one side of a join are sure to find a match on the other, and why the rest
// may not.
import ./conditions { Condition }
import ./facts { Column, Row }
import ./meaning { is_visible, is_well_formed }
import ./relation { Relation }
import ./schema { Schema }
import ./searches { Overlooked, Search }
import ./sides { Link, Side, Test, is_own_test }
import ./table_uses { TableUse }

// Which of a side's rows are sure to find a match. A row is *eligible* if it passes the tests on
// its own side and has no null link, as no other row can match.
pub type Matched =
  | all
  | eligible(List<TableUse>)  // This is what those rows have left of the side's tables.
  | unknown

// What's left of the side's tables, once its rows with no match have gone.
pub fn Matched.tables(self, side: Side) -> List<TableUse> {
  match self {
    :all => side.rows.tables
    :eligible(tables) => tables
    :unknown => table_uses.after_any_loss(side.rows)
  }
}

// Why a row might match nothing.
pub type Doubt =
  | other_condition  // One that doesn't just equate a column from each side.
  | may_be_null(Text)
  | rows_are_missing
  | no_relationship
  | only_where(Text)  // A relationship's left-hand `where`, which the row may not pass.

// Whether `own` is a column of `from` that's never null, and `other` is one of `into`.
spec fn looks_up(from: Relation, own: Column, into: Relation, other: Column) -> Bool {
  is_visible(from.fields, own)
    and is_visible(into.fields, other)
    and every row: Row { not facts.obey(from.rules.list, row, row) or row.has(own) }
}

// Whether the test is on `into` alone, and follows from some relationship's right-hand `where`.
spec fn may_be_promised(declared: Schema, condition: Condition<Column>, into: Relation) -> Bool {
  is_own_test(condition, into) and searches.may_promise(declared, condition)
}

// Whether a relationship could promise each row of `from` a match that passes this test with it.
spec fn may_be_sure_to_pass(
  declared: Schema,
  condition: Condition<Column>,
  from: Relation,
  into: Relation,
) -> Bool {
  may_be_promised(declared, condition, into)
    or (condition is :equal(a, b) and (looks_up(from, a, into, b) or looks_up(from, b, into, a)))
}

// For the side that has the report's own rows.
pub fn of_report(declared: Schema, side: Side) -> Matched {
  proved require is_well_formed(side.rows)

  // Null matches nothing, and a relationship only promises equal values, in a row that passes some
  // tests. That one does promise these is only tested.
  claim if result is :all {
    every condition in side.on {
      may_be_sure_to_pass(declared, condition, side.rows, side.other)
        or side.is_not_null_on_link(condition)
    }
  }

  if all_match(declared, side, :on_links) { :all } else { of_eligible(declared, side) }
}

// For the side that's being joined.
pub fn of_joined(declared: Schema, side: Side) -> Matched {
  proved require is_well_formed(side.rows)
  claim if result is :all {
    every condition in side.on {
      may_be_sure_to_pass(declared, condition, side.rows, side.other)
    }
  }

  if all_match(declared, side, :earlier_on_links) { :all } else { of_eligible(declared, side) }
}

fn all_match(declared: Schema, side: Side, overlooked: Overlooked) -> Bool {
  side.is_lookup()
    and are_all_eligible(side)
    and Search.new(declared, side, side.rows, side.certain, overlooked).is_sure(declared)
}

fn are_all_eligible(side: Side) -> Bool {
  side.tests.all(test => match test.role {
    :own_test => false
    :link(link) => not side.may_be_null(link)
    :other_test | :comparison => true
  })
}

// For a side whose rows aren't all sure to match.
fn of_eligible(declared: Schema, side: Side) -> Matched {
  proved require is_well_formed(side.rows)

  if not side.is_lookup() { return :unknown }

  // A search can be long, and with no test on either side, this would be the one that just failed.
  is_other_tested = side.has(:other_test) or side.other.tables.any(used => used.is_filtered())
  if are_all_eligible(side) and not is_other_tested { return :unknown }

  var eligible = side.after_own_tests()
  eligible.filter(side.tests_for_null_links())
  certain = eligible.rules.consequences([])
  search = Search.new(declared, side, eligible, certain, :on_links_and_padding)
  if search.is_sure(declared) { :eligible(eligible.tables) } else { :unknown }
}

// The reason to give when `of_report` isn't sure of every row.
pub fn why_unmatched(declared: Schema, side: Side) -> Doubt {
  in_on = side.tests.filter_map(test => doubt_about(side, test)).first()
  if not side.is_lookup() or side.has(:own_test) { return in_on else :other_condition }

  if_linked = side.rows.rules.consequences(facts.present(side.links().map(link => link.own)))
  search = Search.new(declared, side, side.rows, if_linked, :on_links)
  if only_obstacle(declared, side, search) is some(doubt) { return doubt }
  in_on else if search.may_be_lost(declared) { :rows_are_missing } else { :no_relationship }
}

// What's wrong with a test, unless it's a link that can't be null, or follows from a link.
fn doubt_about(side: Side, test: Test) -> Doubt? {
  match test.role {
    :link(link) => if side.may_be_null(link) { null_doubt(side, link) } else { none }
    :other_test if side.is_implied_by_link(test.condition) => none
    :own_test | :other_test | :comparison => :other_condition
  }
}

fn null_doubt(side: Side, link: Link) -> Doubt {
  :may_be_null((side.rows.field_at(link.own) else panic("it's a link")).label())
}

// Finds the one thing that keeps a conditional relationship from promising the match: a null link,
// or else a left-hand `where`. `search` is for the rows that have no null link.
fn only_obstacle(declared: Schema, side: Side, search: Search) -> Doubt? {
  if declared.conditional.is_empty() { return none }
  if side.null_links().first() is some(link) {
    return if search.is_sure(declared) { null_doubt(side, link) } else { none }
  }

  unmet = try declared.conditional.first_where(relationship => {
    not relationship.condition.tests.is_empty() and search.is_sure(declared, relationship.number)
  })

  :only_where(unmet.condition.text)
}
