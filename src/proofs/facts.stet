part of facts

// One of two rows of which, in the columns that `listed` names, just the known facts are true.
spec fn example_row(known: FactSet, listed: [Fact], is_second: Bool) -> Row {
  claim every fact in listed {
    result.get(fact.column()) == example_value(known, fact.column(), is_second)
  }

  last = listed.last() else return SpecMap<Column, Int>()
  rest = example_row(known, listed[..listed.size - 1], is_second)
  if example_value(known, last.column(), is_second) is some(value) {
    rest.with_entry(last.column(), value)
  } else {
    rest.without(last.column())
  }
}

spec fn example_value(known: FactSet, column: Column, is_second: Bool) -> Int? {
  if is_second and not known.has(:same(column)) { return 1 }
  if known.has(:present(column)) { 0 } else { none }
}

spec fn mentioned(rules: [Rule]) -> [Fact] {
  claim every rule in rules {
    result.has(rule.conclusion) and every fact in rule.given { result.has(fact) }
  }

  last = rules.last() else return []
  mentioned(rules[..rules.size - 1]) + last.given + [last.conclusion]
}

// If no rule adds to what's known, then some rows that obey the rules break any other fact.
proof fn has_counterexample(rules: [Rule], given: [Fact], known: FactSet, missing: Fact) {
  require every fact in given { known.has(fact) }
  require every rule in rules {
    if rule.given.all(fact => known.has(fact)) { known.has(rule.conclusion) }
  }

  require not known.has(missing)

  claim may_be_false(missing, rules, given)

  has_example(rules, given, known, [missing.column()])
}

// One pair of rows can break all the other facts about these columns at once.
pub proof fn has_example(rules: [Rule], given: [Fact], known: FactSet, columns: [Column]) {
  require every fact in given { known.has(fact) }
  require every rule in rules {
    if rule.given.all(fact => known.has(fact)) { known.has(rule.conclusion) }
  }

  claim any a: Row, b: Row {
    obey(rules, a, b) and all_hold(given, a, b) and every column in columns {
      (a.get(column) == b.get(column)) == known.has(:same(column))
        and (a.has(column) and b.has(column)) == known.has(:present(column))
    }
  }

  facts = mentioned(rules) + given + columns.map(column => Fact.same(column))
  a = example_row(known, facts, false)
  b = example_row(known, facts, true)
  prove every fact in facts { fact.holds(a, b) == known.has(fact) }
  prove every column in columns { facts.has(:same(column)) }
  prove obey(rules, a, b)
}
