// A left join keeps a row that matches nothing, and pads it with nulls. Padded rows obey neither
// the join's conditions nor the right side's rules, so those rules have to be weakened.
import ./conditions { Condition }
import ./facts { Column, Fact, FactSet, Row, Rule }

// The right side's columns are first..marker. `marker` is a hidden column that's null in a padded
// row, and has one fixed value in all the others.
pub data Padding { first: Column, marker: Column }

pub fn Padding.is_right(self, column: Column) -> Bool { @first <= column < @marker }

pub fn Padding.shifted(self, by: Int) -> Padding {
  Padding { first: @first + by, marker: @marker + by }
}

// A padded row has null in the whole right side.
pub spec fn Padding.fits(self, row: Row) -> Bool {
  row.has(@marker) or every column in @first..@marker { not row.has(column) }
}

// If both rows have a value in some column of the right side, then both have the marker.
pub spec fn Padding.is_marked(self, a: Row, b: Row) -> Bool {
  every column in @first..@marker {
    not (a.has(column) and b.has(column)) or (a.has(@marker) and b.has(@marker))
  }
}

// Whether both could be rows of a left join on these tests. Rows that agree on the left columns
// that are tested pass with the same right rows, so it can't be that just one of them is padded.
pub spec fn Padding.fits_both(self, on: [Condition<Column>], a: Row, b: Row) -> Bool {
  differ_on_the_left = any column: Column {
    conditions.is_tested(on, column) and not @is_right(column) and a.get(column) != b.get(column)
  }

  @fits(a)
    and @fits(b)
    and (a.get(@marker) == b.get(@marker)
      or (a.has(@marker) != b.has(@marker) and differ_on_the_left))
}

// Returns the rules about a left join's right side, given those about its matched rows.
pub fn Padding.rules(
  self,
  of_matches: [Rule],
  on: [Condition<Column>],
  certain: FactSet,
) -> List<Rule> {
  claim if 0 <= @first <= @marker
      and conditions.are_within(on, @marker)
      and every rule in of_matches { rule.is_within(@marker) } {
    every rule in result { rule.is_within(@marker + 1) }
  }

  claim every a: Row, b: Row {
    if @fits_both(on, a, b)
        and (not a.has(@marker) or certain.holds(a, a))
        and (not b.has(@marker) or certain.holds(b, b))
        and (not (a.has(@marker) and b.has(@marker))
          or (facts.obey(of_matches, a, b) and certain.holds(a, b))) {
      facts.obey(result, a, b)
    }
  }

  // Nothing that's known about matched rows is lost.
  claim every a: Row, b: Row {
    if facts.obey(result, a, b) {
      @is_marked(a, b) and (not (a.has(@marker) and b.has(@marker)) or facts.obey(of_matches, a, b))
    }
  }

  of_matches.map(rule => @weaken(rule, certain)) + @marker_rules(on, certain)
}

// Turns a rule about matched rows into one about all rows. `certain` holds for all matched rows.
fn Padding.weaken(self, rule: Rule, certain: FactSet) -> Rule {
  claim every a: Row, b: Row {
    if @fits(a)
        and @fits(b)
        and (not (a.has(@marker) and b.has(@marker))
          or (rule.holds(a, b) and certain.holds(a, b))) {
      result.holds(a, b)
    }
  }

  claim every width: Int {
    if rule.is_within(width) and 0 <= @marker < width { result.is_within(width) }
  }

  claim every a: Row, b: Row {
    if result.holds(a, b) and a.has(@marker) and a.get(@marker) == b.get(@marker) {
      rule.holds(a, b)
    }
  }

  // Two padded rows agree on the whole right side, so such a conclusion only needs both rows to be
  // of one kind. Leaving out what's certain lets a key that may be null count as complete.
  is_about_right = rule.conclusion is :same(column) and @is_right(column)
  guard = if is_about_right { Fact.same(@marker) } else { Fact.present(@marker) }
  var given = rule.given.filter(fact => not certain.has(fact))
  given.push(guard)
  Rule { given, conclusion: rule.conclusion }
}

// The rules that tell whether rows are padded.
fn Padding.marker_rules(self, on: [Condition<Column>], certain: FactSet) -> List<Rule> {
  claim if 0 <= @first <= @marker and conditions.are_within(on, @marker) {
    every rule in result { rule.is_within(@marker + 1) }
  }

  claim every a: Row, b: Row {
    if @fits_both(on, a, b)
        and (not a.has(@marker) or certain.holds(a, a))
        and (not b.has(@marker) or certain.holds(b, b)) {
      facts.obey(result, a, b)
    }
  }

  claim every a: Row, b: Row {
    if facts.obey(result, a, b) {
      @is_marked(a, b)
        and (not (a.has(@marker) and b.has(@marker)) or a.get(@marker) == b.get(@marker))
    }
  }

  tested = conditions.columns_of_all(on)
  var rules: List<Rule> = [
    Rule { given: [:present(@marker)], conclusion: :same(@marker) },
    Rule {
      given: facts.same(tested.filter(column => not @is_right(column))),
      conclusion: :same(@marker),
    },
  ]

  for column in @first..@marker {
    invariant every a: Row, b: Row {
      if facts.obey(rules, a, b) and not (a.has(@marker) and b.has(@marker)) {
        every done in @first..column { not (a.has(done) and b.has(done)) }
      }
    }

    rules.push(Rule { given: [:present(column)], conclusion: :present(@marker) })
    if certain.has(:present(column)) {
      rules.push(Rule { given: [:same(column)], conclusion: :same(@marker) })
    }
  }

  rules
}

// Padded rows agree on the whole right side.
pub fn Padding.rules_if_all_padded(self) -> List<Rule> {
  claim if @first >= 0 {
    every rule in result { rule.is_within(@marker + 1) }
  }

  claim every a: Row, b: Row {
    if @fits(a) and @fits(b) and not a.has(@marker) and not b.has(@marker) {
      facts.obey(result, a, b)
    }
  }

  var rules = List<Rule>()
  for column in @first..@marker + 1 { rules.push(facts.always(:same(column))) }
  rules
}
