// The logic that every verdict rests on. A fact is about a pair of rows, and a rule says that some
// facts imply another, for every pair of rows in a stage's output. That one form covers keys,
// constants, columns that can't be null, and keys that only hold where they aren't null.

import bitset { BitSet }

part proofs/facts

// Columns are numbered. Some are hidden, such as the one that tells a table's rows apart.
pub type Column = Int

pub type Fact =
  | same(Column)     // The two rows have equal values here, or both have null.
  | present(Column)  // Neither row has null here.

pub data Rule { given: List<Fact>, conclusion: Fact }

pub fn always(fact: Fact) -> Rule { Rule { given: [], conclusion: fact } }

// The values of one row, for claims. A column that's missing is null.
pub type Row = SpecMap<Column, Int>

pub spec fn Fact.column(self) -> Column {
  match self {
    :same(column) | :present(column) => column
  }
}

pub spec fn Fact.holds(self, a: Row, b: Row) -> Bool {
  match self {
    :same(column) => a.get(column) == b.get(column)
    :present(column) => a.has(column) and b.has(column)
  }
}

pub spec fn all_hold(facts: [Fact], a: Row, b: Row) -> Bool {
  every fact in facts { fact.holds(a, b) }
}

pub spec fn Rule.holds(self, a: Row, b: Row) -> Bool {
  if all_hold(@given, a, b) { @conclusion.holds(a, b) }
}

pub spec fn obey(rules: [Rule], a: Row, b: Row) -> Bool {
  every rule in rules { rule.holds(a, b) }
}

pub spec fn agree(columns: [Column], a: Row, b: Row) -> Bool {
  every column in columns { a.get(column) == b.get(column) }
}

// Whether neither row has null in any of these columns.
pub spec fn have(columns: [Column], a: Row, b: Row) -> Bool {
  every column in columns { a.has(column) and b.has(column) }
}

// Whether `row` has the first `width` columns of `part`, starting at its own column `at`.
pub spec fn has_part(row: Row, part: Row, at: Int, width: Int) -> Bool {
  every column in 0..width { row.get(at + column) == part.get(column) }
}

// The `width` columns of `row` that start at `at`.
pub spec fn part_of(row: Row, at: Int, width: Int) -> Row {
  require width <= Int.max_value()
  claim has_part(row, result, at, width)

  if width <= 0 { return SpecMap<Column, Int>() }
  rest = part_of(row, at, width - 1)
  if row.get(at + width - 1) is some(value) {
    rest.with_entry(width - 1, value)
  } else {
    rest.without(width - 1)
  }
}

pub spec fn are_within(columns: [Column], width: Int) -> Bool {
  every column in columns { 0 <= column < width }
}

pub spec fn Rule.is_within(self, width: Int) -> Bool {
  0 <= @conclusion.column() < width and every fact in @given { 0 <= fact.column() < width }
}

pub fn same(columns: [Column]) -> List<Fact> { columns.map(column => Fact.same(column)) }

pub fn present(columns: [Column]) -> List<Fact> { columns.map(column => Fact.present(column)) }

pub fn shift(columns: [Column], by: Int) -> List<Column> { columns.map(column => column + by) }

fn Fact.shifted(self, by: Int) -> Fact {
  match self {
    :same(column) => :same(column + by)
    :present(column) => :present(column + by)
  }
}

pub fn Rule.shifted(self, by: Int) -> Rule {
  claim every width: Int {
    if @is_within(width) and by >= 0 { result.is_within(width + by) }
  }

  claim every a: Row, b: Row, moved_a: Row, moved_b: Row, width: Int {
    if @is_within(width) and has_part(moved_a, a, by, width) and has_part(moved_b, b, by, width) {
      result.holds(moved_a, moved_b) == @holds(a, b)
    }
  }

  Rule { given: @given.map(fact => fact.shifted(by)), conclusion: @conclusion.shifted(by) }
}

pub type FactSet { same: BitSet = BitSet.new(), present: BitSet = BitSet.new() }

pub fn FactSet.has(self, fact: Fact) -> Bool {
  match fact {
    :same(column) => @same.has(column)
    :present(column) => @present.has(column)
  }
}

pub fn FactSet.agrees_on(self, columns: [Column]) -> Bool {
  columns.all(column => @has(:same(column)))
}

fn FactSet.add(edit self, fact: Fact) {
  claim every other: Fact { @has(other) == (other == fact or (old self).has(other)) }

  match fact {
    :same(column) => _ = @same.add(column)
    :present(column) => _ = @present.add(column)
  }
}

pub spec fn FactSet.holds(self, a: Row, b: Row) -> Bool {
  every fact: Fact {
    if @has(fact) { fact.holds(a, b) }
  }
}

spec fn may_be_false(fact: Fact, rules: [Rule], given: [Fact]) -> Bool {
  any a: Row, b: Row {
    obey(rules, a, b) and all_hold(given, a, b) and not fact.holds(a, b)
  }
}

pub type Rules { pub readonly list: List<Rule> = [] }

pub fn Rules.new() -> Rules { Rules {} }

pub fn Rules.of(list: [Rule]) -> Rules {
  claim result.list == list

  var rules = Rules.new()
  for rule in list { rules.add(rule) }
  rules
}

pub fn Rules.add(edit self, take rule: Rule) { @list.push(rule) }

pub fn Rules.extend(edit self, take rules: List<Rule>) { @list.append(rules) }

// Returns everything that follows from `given`.
pub fn Rules.consequences(self, given: [Fact]) -> FactSet {
  // Nothing false is derived.
  claim every a: Row, b: Row {
    if obey(@list, a, b) and all_hold(given, a, b) { result.holds(a, b) }
  }

  // Nothing is missed.
  claim every fact in given { result.has(fact) }
  claim every rule in @list {
    if rule.given.all(fact => result.has(fact)) { result.has(rule.conclusion) }
  }

  // Each fact that's left out is false of some pair of rows that obey the rules.
  claim every fact: Fact { result.has(fact) or may_be_false(fact, @list, given) }

  var known = FactSet {}
  for fact in given { known.add(fact) }
  loop {
    // The prover can find the loops' invariants, but only by a long search.
    invariant every fact in given { known.has(fact) }

    var has_grown = false
    for at, rule in @list {
      invariant every fact in given { known.has(fact) }

      // A pass that adds nothing has seen that every rule is satisfied.
      invariant has_grown or every done in @list[..at] {
        if done.given.all(fact => known.has(fact)) { known.has(done.conclusion) }
      }

      if not known.has(rule.conclusion) and rule.given.all(fact => known.has(fact)) {
        known.add(rule.conclusion)
        has_grown = true
      }
    }

    if not has_grown {
      prove every fact: Fact { known.has(fact) or may_be_false(fact, @list, given) } by {
        has_counterexample(@list, given, known, fact)
      }

      return known
    }
  }
}

// Returns whether any two rows for which `given` holds also agree on all of `columns`.
pub fn Rules.determines(self, given: [Fact], columns: [Column]) -> Bool {
  claim result == every a: Row, b: Row {
    if obey(@list, a, b) and all_hold(given, a, b) { agree(columns, a, b) }
  }

  @consequences(given).agrees_on(columns)
}

// Returns just enough of `columns` to determine them all, preferring earlier ones.
pub fn Rules.essential(self, columns: [Column]) -> List<Column> {
  // Rows that agree on what's kept agree on the rest, so a shortened key still tells rows apart.
  claim every a: Row, b: Row {
    if obey(@list, a, b) and agree(result, a, b) { agree(columns, a, b) }
  }

  claim every column in result { columns.has(column) }

  // The columns are tried from last to first. Most are usually needless, so they're tried in runs,
  // which grow while they can be left out and shrink when they can't.
  var kept = Set.of(columns).into_list()
  var untried = kept.size, run = 1
  while untried > 0 {
    // A column is only left out once the others are seen to determine them all.
    invariant every a: Row, b: Row {
      if obey(@list, a, b) and agree(kept, a, b) { agree(columns, a, b) }
    }

    run = min(run, untried)
    others = kept[..untried - run] + kept[untried..]
    if @determines(same(others), columns) {
      kept = others
      untried -= run
      run *= 2
    } else if run > 1 {
      run /= 2
    } else {
      untried -= 1
    }
  }

  kept
}
