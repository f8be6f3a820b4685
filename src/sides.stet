// A join as one of its sides sees it. The tests in `on` are sorted here, by whose columns they
// name.
import ./conditions { Condition }
import ./facts { Column, FactSet, Row }
import ./left_joins { SureLink }
import ./meaning { is_visible }
import ./relation { Relation }

// Two columns that `on` equates, one from each side.
pub data Link { own: Column, other: Column }

pub type Role =
  | own_test    // It names only this side's columns.
  | other_test  // It names only the other side's.
  | link(Link)
  | comparison  // It names a column from each side, and isn't `=`.

pub data Test { condition: read Condition<Column>, role: Role }

pub type Side {
  pub readonly rows: read Relation,
  pub readonly other: read Relation,
  pub readonly on: [Condition<Column>],
  pub readonly tests: List<Test>,
  pub readonly certain: FactSet,  // What's known about all of `rows`.
}
  claim are_sorted(@tests, @on, @rows, @other)
  claim every row: Row {
    if facts.obey(@rows.rules.list, row, row) { @certain.holds(row, row) }
  }

// Whether these are the tests of `on`, in its order, and each has the role that it's given.
spec fn are_sorted(
  tests: [Test],
  on: [Condition<Column>],
  side: Relation,
  other: Relation,
) -> Bool {
  tests.size == on.size and every at, test in tests {
    test.condition == on[at] and test.role.fits(test.condition, side, other)
  }
}

spec fn Role.fits(self, condition: Condition<Column>, side: Relation, other: Relation) -> Bool {
  (self is :own_test) == is_own_test(condition, side) and match self {
    :other_test => is_own_test(condition, other)
    :link(link) =>
      is_link(link.own, condition, side, other) and is_link(link.other, condition, other, side)
    :own_test | :comparison => true
  }
}

// Whether the test equates `column`, of `side`, with a column of `other`.
spec fn is_link(
  column: Column,
  condition: Condition<Column>,
  side: Relation,
  other: Relation,
) -> Bool {
  condition is :equal(a, b)
    and is_visible(side.fields, column)
    and ((a == column and is_visible(other.fields, b))
      or (b == column and is_visible(other.fields, a)))
}

pub spec fn is_own_test(condition: Condition<Column>, side: Relation) -> Bool {
  every column: Column {
    not conditions.reads(condition, column) or is_visible(side.fields, column)
  }
}

// Whether the rules allow these two among the rows that pass their own side's tests.
spec fn may_pass_own_tests(side: Relation, on: [Condition<Column>], a: Row, b: Row) -> Bool {
  facts.obey(side.rules.list, a, b) and every condition in on {
    not is_own_test(condition, side) or conditions.is_reflected(condition, a, b)
  }
}

spec fn is_never_null(column: Column, side: Relation, on: [Condition<Column>]) -> Bool {
  every a: Row, b: Row {
    if may_pass_own_tests(side, on, a, b) { a.has(column) and b.has(column) }
  }
}

pub spec fn may_have_null_link(side: Relation, other: Relation, on: [Condition<Column>]) -> Bool {
  any condition in on {
    any column: Column {
      is_link(column, condition, side, other) and not is_never_null(column, side, on)
    }
  }
}

pub fn Side.new(rows: Relation, other: Relation, on: [Condition<Column>]) -> Side {
  claim identical(result.rows, rows), identical(result.other, other), result.on == on

  tests = on.map(condition => Test { condition, role: role_of(condition, rows, other) })
  Side { rows, other, on, tests, certain: rows.rules.consequences([]) }
}

fn role_of(condition: Condition<Column>, side: Relation, other: Relation) -> Role {
  claim result.fits(condition, side, other)

  if names_only(side, condition) { return :own_test }
  if names_only(other, condition) { return :other_test }
  match condition {
    :equal(a, b) if side.shows(a) and other.shows(b) => :link(Link { own: a, other: b })
    :equal(a, b) if side.shows(b) and other.shows(a) => :link(Link { own: b, other: a })
    else => :comparison
  }
}

fn names_only(side: Relation, condition: Condition<Column>) -> Bool {
  claim result == is_own_test(condition, side)

  conditions.columns_of(condition).all(column => side.shows(column))
}

pub fn Side.has(self, role: Role) -> Bool { @tests.any(test => test.role == role) }

pub fn Side.links(self) -> List<Link> {
  @tests.filter_map(test => if test.role is :link(link) { link } else { none })
}

pub fn Side.own_tests(self) -> List<Condition<Column>> {
  claim every condition in result { is_own_test(condition, @rows) }
  claim every condition in @on { result.has(condition) or not is_own_test(condition, @rows) }

  @tests.filter_map(test => if test.role is :own_test { test.condition } else { none })
}

pub fn Side.other_tests(self) -> List<Condition<Column>> {
  @tests.filter_map(test => if test.role is :other_test { test.condition } else { none })
}

// Whether the sides are linked, and compared in no other way. A relationship can promise no more.
pub fn Side.is_lookup(self) -> Bool {
  @tests.any(test => test.role is :link(_)) and not @has(:comparison)
}

pub spec fn Side.is_not_null_on_link(self, condition: Condition<Column>) -> Bool {
  condition is :is_not_null(column) and any other in @on { is_link(column, other, @other, @rows) }
}

// Whether the test is `is not null` on the other side's column of a link, which any match passes.
pub fn Side.is_implied_by_link(self, condition: Condition<Column>) -> Bool {
  claim if result { @is_not_null_on_link(condition) }

  condition is :is_not_null(column) and @links().any(link => link.other == column)
}

pub fn Side.may_be_null(self, link: Link) -> Bool { not @certain.has(:present(link.own)) }

// The links that may be null on this side.
pub fn Side.null_links(self) -> List<Link> { @links().filter(link => @may_be_null(link)) }

pub fn Side.tests_for_null_links(self) -> List<Condition<Column>> {
  claim every condition in result { is_own_test(condition, @rows) }

  @null_links().map(link => Condition.is_not_null(link.own))
}

pub fn Side.after_own_tests(self) -> Relation {
  proved require meaning.is_well_formed(@rows)
  claim meaning.is_well_formed(result), result.width == @rows.width
  claim every a: Row, b: Row {
    if facts.obey(result.rules.list, a, b) { may_pass_own_tests(@rows, @on, a, b) }
  }

  var passing = copy @rows
  passing.filter(@own_tests())
  passing
}

// Returns the position in `on` of the first link that may be null, in the rows that pass this
// side's own tests.
pub fn Side.find_null_link(self) -> Int? {
  proved require meaning.is_well_formed(@rows)
  claim result is none or may_have_null_link(@rows, @other, @on)

  certain = @after_own_tests().rules.consequences([])
  prove every column: Column {
    certain.has(:present(column)) or not is_never_null(column, @rows, @on)
  }

  @tests.find_where(test => test.role is :link(link) and not certain.has(:present(link.own)))
}

// The links of a left join, given that only a null link or this side's own tests can make a row
// miss.
pub fn Side.sure_links(self) -> List<SureLink> {
  tests = @own_tests() + @tests_for_null_links()

  // They're sorted so that the order of the tests can't decide which is followed first.
  @links().sorted_by(link => (link.own, link.other)).map(link => SureLink {
    own: link.own,
    joined: link.other,
    tests: tests.filter(condition => condition != :is_not_null(link.own)),
  })
}
