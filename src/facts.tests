import random

test "a whole key determines the row, and a part of it doesn't" {
  rules = Rules.of([Rule { given: same([1, 2]), conclusion: :same(0) }])
  expect rules.determines(same([2, 1]), [0])
  expect not rules.determines(same([1]), [0])
}

test "rules chain in any order, and a constant needs nothing" {
  rules = Rules.of([
    Rule { given: same([2, 3]), conclusion: :same(4) },
    Rule { given: same([1]), conclusion: :same(2) },
    Rule { given: [], conclusion: :same(3) },
  ])

  expect rules.consequences(same([1])).same.list() == [1, 2, 3, 4]
  expect rules.consequences([]).same.list() == [3]
  expect rules.consequences(same([1])).present.is_empty()
}

test "a key that may be null only counts where it's present" {
  rules = Rules.of([Rule { given: [:same(1), :present(1)], conclusion: :same(0) }])
  expect not rules.determines(same([1]), [0])
  expect rules.determines([:same(1), :present(1)], [0])
}

test "of columns that determine each other, the first is kept" {
  rules = Rules.of([
    Rule { given: same([1]), conclusion: :same(2) },
    Rule { given: same([2]), conclusion: :same(1) },
  ])

  expect rules.essential([2, 3, 1, 3]) == [2, 3]
}

// The plain way to find the essential columns.
fn left_out_singly(rules: Rules, columns: [Column]) -> List<Column> {
  var kept = Set.of(columns).into_list()
  for index in reverse 0..kept.size {
    others = kept[..index] + kept[index + 1..]
    if rules.determines(same(others), columns) { kept = others }
  }

  kept
}

test "the essential columns are those that are left by trying each, from last to first" {
  for seed in 0..2_000 {
    var rng = random.new(seed)
    rules = Rules.of(List.filled_by(rng.below(30), _ => Rule {
      given: same(List.filled_by(rng.between(1, 3), _ => rng.below(16))),
      conclusion: :same(rng.below(16)),
    }))

    columns = List.filled_by(rng.below(20), _ => rng.below(16))
    expect rules.essential(columns) == left_out_singly(rules, columns)
  }
}
