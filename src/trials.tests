// Makes up tables, data and reports, and records what really happens at each stage.
import random
import ./engine { Frame, Function, Test, Total }

// Few columns and few values, so that rows often collide.
const columns: List<Text> = ["a", "b", "c"]

type Table { name: Text, keys: List<List<Int>>, rows: List<List<Int?>> }

pub data Observed {
  text: Text,
  frame: Frame,
  repeats: Bool = false,
  drops_silently: Bool = false,
  drops_joined_rows: Bool = false,
  covers_key: Bool = false,
  counts_twice: List<Bool> = [],  // For each aggregate that gets a verdict.
}

pub type Trial {
  rng: random.Rng,
  tables: List<Table> = [],
  names_used: Int = 0,
  pub readonly text: Text = "",
  pub readonly reports: List<List<Observed>> = [],
}

pub fn Trial.new(seed: Int) -> Trial {
  var trial = Trial { rng: random.new(seed) }
  for _ in 0..2 { trial.add_table() }
  for _ in 0..10 { trial.try_relationship() }
  _ = trial.add_report(depth: 2)
  trial
}

fn Trial.fresh_name(edit self) -> Text {
  @names_used += 1
  "n{@names_used}"
}

fn Trial.pick<T: Copy>(edit self, items: [T]) -> T { items[@rng.below(items.size)] }

fn Trial.some_positions(edit self, count: Size) -> List<Int> { @rng.sample([0, 1, 2], count) }

fn listed(positions: [Int]) -> Text {
  "({positions.map(position => columns[position]).join(", ")})"
}

fn values_at(row: [Int?], positions: [Int]) -> List<Int?> {
  positions.map(position => row[position])
}

fn has_match(row: [Int?], from: [Int], rows: [List<Int?>], to: [Int]) -> Bool {
  rows.any(other => values_at(other, to) == values_at(row, from))
}

fn Trial.add_table(edit self) {
  name = @fresh_name()
  is_nullable = columns.map(_ => @rng.chance(0.3))
  keys = List.filled_by(@pick([0, 1, 1, 1, 2]), _ => @some_positions(@pick([1, 1, 2])))
  var rows = List<List<Int?>>()
  for _ in 0..@rng.below(9) {
    row = is_nullable.map(may_be_null => if may_be_null and @rng.chance(0.4) {
      none
    } else {
      some(@rng.below(3))
    })

    if keys.all(key => values_at(row, key).has(none) or not has_match(row, key, rows, key)) {
      rows.push(row)
    }
  }

  declared = List.filled_by(3, at => if is_nullable[at] { "{columns[at]}?" } else { columns[at] })
  @text.add(
    "table {name} ({declared.join(", ")}){keys.map(key => " key {listed(key)}").join("")}\n"
  )
  @tables.push(Table { name, keys, rows })
}

// Declares a random relationship, if the data happens to obey it.
fn Trial.try_relationship(edit self) {
  count = @pick([1, 1, 2])
  (child, parent) = (@pick(@tables), @pick(@tables))
  (from, to) = (@some_positions(count), @some_positions(count))
  if child.rows.all(
    row => values_at(row, from).has(none) or has_match(row, from, parent.rows, to)
  ) {
    @text.add("relationship {child.name} {listed(from)} -> {parent.name} {listed(to)}\n")
  }
}

// `keys` is those that are plain to see: a table's, or a report's last grouping.
type Source { text: Text, frame: Frame, keys: List<List<Text>> }

fn Trial.source(edit self, depth: Int) -> Source {
  if depth > 0 and @rng.chance(0.3) { return @add_report(depth - 1) }
  alias = @fresh_name()
  chosen = @pick(@tables)
  frame = engine.scan(alias, columns, chosen.rows)
  keys = chosen.keys.map(key => key.map(position => frame.labels[position]))
  Source { text: "{chosen.name} as {alias}", frame, keys }
}

fn Trial.add_report(edit self, depth: Int) -> Source {
  start = @source(depth)
  var stages: List<Observed> = [Observed { text: "from {start.text}", frame: start.frame }]
  var keys = start.keys
  for _ in 0..@rng.below(depth + 4) {
    frame = stages[stages.size - 1].frame
    if frame.lines.size > 30 { break }
    match @rng.below(6) {
      0 => stages.push(@filter(frame, depth))
      1 | 2 => {
        by = @rng.sample(frame.labels, @rng.below(3))
        stages.push(@group(frame, by))
        keys = [by]
      }
      else => {
        stages.push(@join(frame, depth))
        keys = []
      }
    }
  }

  name = @fresh_name()
  last = stages[stages.size - 1].frame
  names = last.labels.map(label => (label, @fresh_name()))
  selected = names.map(((old_name, new_name)) => "{old_name} as {new_name}")
  stages.push(Observed { text: "select {selected.join(", ")}", frame: last.renamed(names) })
  @text.add("report {name}\n{stages.map(stage => "  {stage.text}\n").join("")}")
  @reports.push(stages)

  outside = Map.of(names, pair => (pair.0, "{name}.{pair.1}"))
  frame = last.renamed(last.labels.map(label => (label, outside[label])))
  Source { text: name, frame, keys: keys.map(key => key.map(label => outside[label])) }
}

fn Trial.any_test(edit self, labels: [Text]) -> Test {
  label = @pick(labels)
  match @rng.below(6) {
    0 => :equal(label, @pick(labels))
    1 => :less(label, @pick(labels))
    2 => :null(label)
    3 => :not_null(label)
    else => :constant(label, @rng.below(3))
  }
}

fn Trial.join_tests(edit self, left: Frame, right: Frame) -> List<Test> {
  List.filled_by(@pick([1, 1, 2]), _ => {
    if @rng.chance(0.2) {
      @any_test(left.labels + right.labels)
    } else {
      Test.equal(@pick(right.labels), @pick(left.labels))
    }
  })
}

fn all_of(tests: [Test]) -> Text { tests.map(test => test.text()).join(" and ") }

fn Trial.filter(edit self, frame: Frame, depth: Int) -> Observed {
  if @rng.chance(0.2) {
    right = @source(depth)
    on = @join_tests(frame, right.frame)
    lines = frame.lines.filter(line => not line.matches(right.frame, on).is_empty())
    return Observed {
      text: "filter exists {right.text} on {all_of(on)}",
      frame: Frame { ..frame, lines },
    }
  }

  test = @any_test(frame.labels)
  compared: List<Text> = match test {
    :equal(a, b) | :less(a, b) => [a, b]
    :constant(a, _) => [a]
    :null(_) | :not_null(_) => []
  }

  Observed {
    text: "filter {test.text()}",
    frame: frame.filtered([test]),
    drops_silently: frame.lines.any(line => compared.any(label => line.cells[label].is_padding)),
  }
}

fn Trial.join(edit self, frame: Frame, depth: Int) -> Observed {
  right = @source(depth)
  on = @join_tests(frame, right.frame)
  is_left = @rng.chance(0.5)
  counts = frame.lines.map(line => line.matches(right.frame, on).size)
  equated = on.filter_map(test => match test {
    :equal(a, b) if frame.labels.has(b) => some(a)
    :constant(a, _) => some(a)
    else => none
  })

  Observed {
    text: "{if is_left { "left join" } else { "join" }} {right.text} on {all_of(on)}",
    frame: frame.joined(right.frame, on, is_left),
    repeats: counts.any(count => count > 1),
    drops_silently: not is_left and counts.has(0),
    drops_joined_rows: right.frame.lines.any(line => line.matches(frame, on).is_empty()),
    covers_key: right.keys.any(key => key.all(label => equated.has(label))),
  }
}

fn Trial.group(edit self, frame: Frame, by: [Text]) -> Observed {
  totals = List.filled_by(2, _ => Total {
    function: if @rng.chance(0.4) { :sum } else { @pick(Function.all) },
    input: @pick(frame.labels),
    name: @fresh_name(),
  })

  groups = frame.groups(by)
  judged = totals.filter(total => total.function is not :max | :distinct)
  opening = if by.is_empty() { "group all" } else { "group by {by.join(", ")}" }
  Observed {
    text: "{opening} with {totals.map(total => total.text()).join(", ")}",
    frame: frame.grouped(by, totals),
    counts_twice: judged.map(total => groups.any(group => total.counts_twice(group))),
  }
}
