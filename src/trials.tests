// Makes up reports over a catalog. They don't depend on any data, so each can be run on many sets.
import random { Rng }
import ./catalogs { Catalog, column_names, value_count }
import ./engine { Function, Operator, Test, Total }

// A position among the catalog's tables, or among the trial's reports.
pub type Stored = declared(Int) | report(Int)

// `keys` is those that are plain to see: a table's, or a report's last grouping.
pub data Source { stored: Stored, alias: Text, labels: List<Text>, keys: List<List<Text>> }

pub type JoinKind = inner | dropping | left

// A column's old label, and its new one.
pub type Renaming = (Text, Text)

pub type Step =
  | from(Source)
  | select(List<Renaming>)
  | filter(List<Test>)
  | exists(Source, List<Test>)
  | join(JoinKind, Source, List<Test>)
  | group(List<Renaming>, List<Total>)

pub data Stage { text: Text, step: Step, covers_key: Bool = false }

// A report's stages so far, and the columns and plain keys that come out of the last.
pub data Draft { stages: List<Stage>, labels: List<Text>, keys: List<List<Text>> }

pub type Trial {
  rng: Rng,
  names_used: Int = 0,
  pub readonly catalog: Catalog,
  pub readonly reports: List<Draft> = [],
}

pub fn Trial.new(seed: Int) -> Trial {
  var rng = random.new(seed)
  catalog = Catalog.draw(edit rng)
  var trial = Trial { rng, catalog }
  _ = trial.add_report(depth: 2)
  trial
}

pub fn Trial.text(self) -> Text {
  var text = @catalog.text()
  for index, report in @reports {
    text.add("report r{index}\n{report.stages.map(stage => "  {stage.text}\n").join("")}")
  }

  text
}

fn Trial.fresh_name(edit self) -> Text {
  @names_used += 1
  "n{@names_used}"
}

fn Trial.pick<T: Copy>(edit self, items: [T]) -> T { catalogs.pick(edit @rng, items) }

fn Trial.source(edit self, depth: Int) -> Source {
  alias = @fresh_name()
  if depth > 0 and @rng.chance(0.3) {
    is_reused = not @reports.is_empty() and @rng.chance(0.4)
    index = if is_reused { @rng.below(@reports.size) } else { @add_report(depth - 1) }
    report = @reports[index]
    return Source {
      stored: :report(index),
      alias,
      labels: report.labels.map(name => "{alias}.{name}"),
      keys: report.keys.map(key => key.map(name => "{alias}.{name}")),
    }
  }

  index = @rng.below(@catalog.tables.size)
  labels = column_names.map(name => "{alias}.{name}")
  keys = @catalog.tables[index].keys.map(key => key.map(position => labels[position]))
  Source { stored: :declared(index), alias, labels, keys }
}

fn Source.text(self) -> Text {
  match @stored {
    :declared(index) => "t{index} as {@alias}"
    :report(index) => "r{index} as {@alias}"
  }
}

// Returns the new report's position.
fn Trial.add_report(edit self, depth: Int) -> Int {
  start = @source(depth)
  var draft = Draft {
    stages: [Stage { text: "from {start.text()}", step: :from(start) }],
    labels: start.labels,
    keys: start.keys,
  }

  for _ in 0..@rng.below(depth + 4) {
    match @rng.below(14) {
      0 => @select(edit draft, share_renamed: 0.3)
      1..=3 => @filter(edit draft, depth)
      4..=7 => @group(edit draft)
      else => @join(edit draft, depth)
    }
  }

  // A later report can only use this one if its columns have different names.
  @select(edit draft, share_renamed: 1.0)
  @reports.push(draft)
  @reports.size - 1
}

fn Trial.rename_some(edit self, labels: [Text], share: F64) -> List<Renaming> {
  labels.map(label => (label, if @rng.chance(share) { @fresh_name() } else { label }))
}

fn listed(names: [Renaming]) -> Text {
  names.map(name => if name.0 == name.1 { name.0 } else { "{name.0} as {name.1}" }).join(", ")
}

fn Trial.select(edit self, edit draft: Draft, share_renamed: F64) {
  count = if @rng.chance(0.6) { draft.labels.size } else { @rng.between(1, draft.labels.size) }
  names = @rename_some(@rng.sample(draft.labels, count), share_renamed)
  draft.stages.push(Stage { text: "select {listed(names)}", step: :select(names) })
  new_names = Map.of_pairs(names)
  draft.labels = new_names.values()
  draft.keys.retain(key => key.all(label => new_names.has(label)))
  draft.keys = draft.keys.map(key => key.map(label => new_names[label]))
}

fn Trial.any_test(edit self, labels: [Text]) -> Test {
  label = @pick(labels)
  match @rng.below(10) {
    0 => :equal(label, @pick(labels))
    1 => :columns(label, @pick(Operator.all), @pick(labels))
    2 => :bound(label, @pick(Operator.all), @rng.below(value_count))
    3 => :among(label, List.filled_by(@rng.between(1, 3), _ => @rng.below(value_count)))
    4 | 5 => :null(label)
    6 => :not_null(label)
    else => :constant(label, @rng.below(value_count))
  }
}

fn Trial.join_tests(edit self, left: [Text], right: [Text]) -> List<Test> {
  List.filled_by(@pick([1, 1, 1, 1, 2, 2, 3]), _ => {
    match @rng.below(5) {
      0 => @any_test(left + right)
      1 | 2 => Test.equal(@pick(left), @pick(right))
      else => Test.equal(@pick(right), @pick(left))
    }
  })
}

fn all_of(tests: [Test]) -> Text { tests.map(test => test.text()).join(" and ") }

fn Trial.filter(edit self, edit draft: Draft, depth: Int) {
  if @rng.chance(0.3) {
    right = @source(depth)
    on = @join_tests(draft.labels, right.labels)
    text = "filter exists {right.text()} on {all_of(on)}"
    draft.stages.push(Stage { text, step: :exists(right, on) })
  } else {
    tests = List.filled_by(@pick([1, 1, 1, 2, 2, 3]), _ => @any_test(draft.labels))
    draft.stages.push(Stage { text: "filter {all_of(tests)}", step: :filter(tests) })
  }
}

fn Trial.join(edit self, edit draft: Draft, depth: Int) {
  right = @source(depth)
  on = @join_tests(draft.labels, right.labels)
  kind = @pick([JoinKind.inner, :inner, :dropping, :left, :left, :left])
  equated = on.filter_map(test => match test {
    :equal(a, b) if draft.labels.has(b) => some(a)
    :equal(a, b) if draft.labels.has(a) => some(b)
    :constant(a, _) => some(a)
    else => none
  })

  text = "join {right.text()} on {all_of(on)}"
  draft.stages.push(Stage {
    text: match kind {
      :inner => text
      :dropping => "{text} dropping unmatched"
      :left => "left {text}"
    },
    step: :join(kind, right, on),
    covers_key: right.keys.any(key => key.all(label => equated.has(label))),
  })

  draft.labels.extend(right.labels)
  draft.keys = []
}

fn Trial.group(edit self, edit draft: Draft) {
  by = @rename_some(@rng.sample(draft.labels, min(@rng.below(3), draft.labels.size)), share: 0.2)
  count = if by.is_empty() { @pick([1, 2, 2]) } else { @pick([0, 1, 2, 2, 2]) }
  totals = List.filled_by(count, _ => Total {
    function: if @rng.chance(0.4) { :sum } else { @pick(Function.all) },
    input: @pick(draft.labels),
    name: @fresh_name(),
  })

  var text = if by.is_empty() { "group all" } else { "group by {listed(by)}" }
  if count > 0 {
    text.add(" with {totals.map(total => total.text()).join(", ")}")
  }

  draft.stages.push(Stage { text, step: :group(by, totals) })
  key = by.map(name => name.1)
  draft.labels = key + totals.map(total => total.name)
  draft.keys = [key]
}
