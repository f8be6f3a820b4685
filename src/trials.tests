// Makes up reports over a catalog. They don't depend on any data, so each can be run on many sets.
import random { Rng }
import ./catalogs { Catalog, column_names, value_count }
import ./engine { Function, Test, Total }

// A position among the catalog's tables, or among the trial's reports.
pub type Stored = declared(Int) | report(Int)

// `keys` is those that are plain to see: a table's, or a report's last grouping.
pub data Source { stored: Stored, alias: Text, labels: List<Text>, keys: List<List<Text>> }

pub type Step =
  | from(Source)
  | select(List<(Text, Text)>)  // Each pair is an old label and a new one.
  | filter(List<Test>)
  | exists(Source, List<Test>)
  | join(Source, List<Test>, is_left: Bool)
  | group(List<Text>, List<Total>)

pub data Stage { text: Text, step: Step, covers_key: Bool = false }

// A report's stages so far, and the columns and plain keys that come out of the last.
pub data Draft { stages: List<Stage>, labels: List<Text>, keys: List<List<Text>> }

pub type Trial {
  rng: Rng,
  names_used: Int = 0,
  pub readonly catalog: Catalog,
  pub readonly reports: List<Draft> = [],
}

pub fn Trial.new(seed: Int) -> Trial {
  var rng = random.new(seed)
  catalog = Catalog.draw(edit rng)
  var trial = Trial { rng, catalog }
  _ = trial.add_report(depth: 2)
  trial
}

pub fn Trial.text(self) -> Text {
  var text = @catalog.text()
  for index, report in @reports {
    text.add("report r{index}\n{report.stages.map(stage => "  {stage.text}\n").join("")}")
  }

  text
}

fn Trial.fresh_name(edit self) -> Text {
  @names_used += 1
  "n{@names_used}"
}

fn Trial.pick<T: Copy>(edit self, items: [T]) -> T { catalogs.pick(edit @rng, items) }

fn Trial.source(edit self, depth: Int) -> Source {
  alias = @fresh_name()
  if depth > 0 and @rng.chance(0.3) {
    index = @add_report(depth - 1)
    report = @reports[index]
    return Source {
      stored: :report(index),
      alias,
      labels: report.labels.map(name => "{alias}.{name}"),
      keys: report.keys.map(key => key.map(name => "{alias}.{name}")),
    }
  }

  index = @rng.below(@catalog.tables.size)
  labels = column_names.map(name => "{alias}.{name}")
  keys = @catalog.tables[index].keys.map(key => key.map(position => labels[position]))
  Source { stored: :declared(index), alias, labels, keys }
}

fn Source.text(self) -> Text {
  match @stored {
    :declared(index) => "t{index} as {@alias}"
    :report(index) => "r{index} as {@alias}"
  }
}

// Returns the new report's position.
fn Trial.add_report(edit self, depth: Int) -> Int {
  start = @source(depth)
  var draft = Draft {
    stages: [Stage { text: "from {start.text()}", step: :from(start) }],
    labels: start.labels,
    keys: start.keys,
  }

  for _ in 0..@rng.below(depth + 4) {
    match @rng.below(6) {
      0 => @filter(edit draft, depth)
      1 | 2 => @group(edit draft)
      else => @join(edit draft, depth)
    }
  }

  // A later report can only use this one if its columns have different names.
  @select(edit draft)
  @reports.push(draft)
  @reports.size - 1
}

fn Trial.select(edit self, edit draft: Draft) {
  names = draft.labels.map(label => (label, @fresh_name()))
  selected = names.map(((old_name, new_name)) => "{old_name} as {new_name}")
  draft.stages.push(Stage { text: "select {selected.join(", ")}", step: :select(names) })
  new_names = Map.of_pairs(names)
  draft.labels = new_names.values()
  draft.keys = draft.keys.map(key => key.map(label => new_names[label]))
}

fn Trial.any_test(edit self, labels: [Text]) -> Test {
  label = @pick(labels)
  match @rng.below(6) {
    0 => :equal(label, @pick(labels))
    1 => :less(label, @pick(labels))
    2 => :null(label)
    3 => :not_null(label)
    else => :constant(label, @rng.below(value_count))
  }
}

fn Trial.join_tests(edit self, left: [Text], right: [Text]) -> List<Test> {
  List.filled_by(@pick([1, 1, 2]), _ => {
    if @rng.chance(0.2) { @any_test(left + right) } else { Test.equal(@pick(right), @pick(left)) }
  })
}

fn all_of(tests: [Test]) -> Text { tests.map(test => test.text()).join(" and ") }

fn Trial.filter(edit self, edit draft: Draft, depth: Int) {
  if @rng.chance(0.2) {
    right = @source(depth)
    on = @join_tests(draft.labels, right.labels)
    text = "filter exists {right.text()} on {all_of(on)}"
    draft.stages.push(Stage { text, step: :exists(right, on) })
  } else {
    tests: List<Test> = [@any_test(draft.labels)]
    draft.stages.push(Stage { text: "filter {all_of(tests)}", step: :filter(tests) })
  }
}

fn Trial.join(edit self, edit draft: Draft, depth: Int) {
  right = @source(depth)
  on = @join_tests(draft.labels, right.labels)
  is_left = @rng.chance(0.5)
  equated = on.filter_map(test => match test {
    :equal(a, b) if draft.labels.has(b) => some(a)
    :constant(a, _) => some(a)
    else => none
  })

  draft.stages.push(Stage {
    text: "{if is_left { "left join" } else { "join" }} {right.text()} on {all_of(on)}",
    step: :join(right, on, is_left),
    covers_key: right.keys.any(key => key.all(label => equated.has(label))),
  })

  draft.labels.extend(right.labels)
  draft.keys = []
}

fn Trial.group(edit self, edit draft: Draft) {
  by = @rng.sample(draft.labels, min(@rng.below(3), draft.labels.size))
  totals = List.filled_by(2, _ => Total {
    function: if @rng.chance(0.4) { :sum } else { @pick(Function.all) },
    input: @pick(draft.labels),
    name: @fresh_name(),
  })

  opening = if by.is_empty() { "group all" } else { "group by {by.join(", ")}" }
  text = "{opening} with {totals.map(total => total.text()).join(", ")}"
  draft.stages.push(Stage { text, step: :group(by, totals) })
  draft.labels = by + totals.map(total => total.name)
  draft.keys = [by]
}
