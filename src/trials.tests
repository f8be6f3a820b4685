// Makes up reports over a catalog. They don't depend on any data, so each can be run on many sets.
import random { Rng }
import ./catalogs { Catalog, Relationship, column_names, value_count }
import ./engine { Function, Operator, Test, Total, all_of }

// A position among the catalog's tables, or among the trial's reports.
pub type Stored = declared(Int) | report(Int)

// What's plain to see about a column, without any of the checker's reasoning.
pub data Column {
  label: Text,
  origin: (Int, Int)? = none,  // The table and the position that its values come from.
  table_use: Text = "",        // Tells apart the uses of that table.
  passed: List<Test> = [],     // What that table's row has passed, under the table's own names.
  may_be_null: Bool = true,
  may_be_padding: Bool = false,  // It, or what it totals, was on a left join's right side.
  is_unrepeated: Bool = false,   // It has only been on the left of joins, each on a whole key.
  // Its table has met no filter, and only been on the left of left joins.
  is_complete: Bool = false,
}

fn labels(columns: [Column]) -> List<Text> { columns.map(column => column.label) }

fn find(columns: [Column], label: Str) -> Column? {
  columns.first_where(column => column.label == label)
}

// `keys` is those that are plain to see: a table's, or a report's last grouping.
pub data Source { stored: Stored, alias: Text, columns: List<Column>, keys: List<List<Text>> }

pub type JoinKind = inner | dropping | left

// A column's old label, and its new one.
pub type Renaming = (Text, Text)

pub type Step =
  | from(Source)
  | select(List<Renaming>)
  | filter(List<Test>)
  | exists(Source, List<Test>)
  | join(JoinKind, Source, List<Test>)
  | group(List<Renaming>, List<Total>)

// The flags say what the checker has to see, whatever the data.
pub data Stage {
  text: Text,
  step: Step,
  covers_key: Bool = false,
  loses_nothing_silently: Bool = false,
  // Of the joined rows that pass their own tests, each one with no null link has a match.
  is_match_promised: Bool = false,
  may_have_null_link: Bool = false,
  is_total_safe: List<Bool> = [],  // For each aggregate that gets a verdict.
}

// A report's stages so far, and the columns and plain keys that come out of the last.
pub data Draft { stages: List<Stage>, columns: List<Column>, keys: List<List<Text>> }

// Returns the columns that are named, under their new labels.
fn Draft.renamed(self, names: [Renaming]) -> List<Column> {
  names.map(name => Column { ..find(@columns, name.0) else panic("it was drawn"), label: name.1 })
}

fn Draft.may_compare_padding(self, tests: [Test]) -> Bool {
  compared = tests.flat_map(test => test.compared())
  @columns.any(column => column.may_be_padding and compared.has(column.label))
}

// The names that `per` may take, each with whether it's plain that none of its rows is repeated.
fn Draft.sources(self) -> List<(Text, Bool)> {
  var sources = List<(Text, Bool)>()
  for stage in @stages {
    match stage.step {
      :from(source) => sources.push((source.alias, true))
      :join(_, source, _) => {
        for edit earlier in sources { earlier.1 = earlier.1 and stage.covers_key }
        sources.push((source.alias, false))
      }
      :group(_, _) => sources.clear()
      else => {}
    }
  }

  sources
}

// Notes that the rows have passed these tests.
fn Draft.pass(edit self, tests: [Test]) {
  for tested in copy @columns {
    (_, position) = tested.origin else continue
    own = tests.filter(test => test.names_only([tested.label]))
    for edit column in @columns {
      if column.table_use != tested.table_use { continue }
      column.passed.append(own.map(test => test.relabeled(_ => column_names[position])))
    }
  }
}

pub type Trial {
  rng: Rng,
  has_conditions: Bool,
  has_per: Bool,
  names_used: Int = 0,
  pub readonly catalog: Catalog,
  pub readonly reports: List<Draft> = [],
}

pub fn Trial.new(seed: Int, has_conditions: Bool, has_per: Bool) -> Trial {
  var rng = random.new(seed)
  var catalog = Catalog.draw(edit rng)
  if has_conditions { catalog.add_conditions(edit rng) }
  var trial = Trial { rng, has_conditions, has_per, catalog }
  _ = trial.add_report(depth: 2)
  trial
}

pub fn Trial.text(self) -> Text {
  var text = @catalog.text()
  for index, report in @reports {
    text.add("report r{index}\n{report.stages.map(stage => "  {stage.text}\n").join("")}")
  }

  text
}

fn Trial.fresh_name(edit self) -> Text {
  @names_used += 1
  "n{@names_used}"
}

fn Trial.pick<T: Copy>(edit self, items: [T]) -> T { catalogs.pick(edit @rng, items) }

fn Trial.source(edit self, depth: Int) -> Source {
  alias = @fresh_name()
  if depth > 0 and @rng.chance(0.3) {
    is_reused = not @reports.is_empty() and @rng.chance(0.4)
    index = if is_reused { @rng.below(@reports.size) } else { @add_report(depth - 1) }
    report = @reports[index]
    return Source {
      stored: :report(index),
      alias,
      columns: report.columns.map(column => Column {
        ..column,
        label: "{alias}.{column.label}",
        table_use: "{alias}.{column.table_use}",
      }),
      keys: report.keys.map(key => key.map(name => "{alias}.{name}")),
    }
  }

  index = @rng.below(@catalog.tables.size)
  declared = @catalog.tables[index]
  columns = List.filled_by(column_names.size, position => Column {
    label: "{alias}.{column_names[position]}",
    origin: (index, position),
    table_use: alias,
    may_be_null: declared.is_nullable[position],
    is_unrepeated: true,
    is_complete: true,
  })

  plain = declared.keys.filter(key => key.condition.is_empty())
  keys = plain.map(key => key.positions.map(position => columns[position].label))
  Source { stored: :declared(index), alias, columns, keys }
}

fn Source.text(self) -> Text {
  match @stored {
    :declared(index) => "t{index} as {@alias}"
    :report(index) => "r{index} as {@alias}"
  }
}

// Returns the new report's position.
fn Trial.add_report(edit self, depth: Int) -> Int {
  start = @source(depth)
  var draft = Draft {
    stages: [Stage { text: "from {start.text()}", step: :from(start) }],
    columns: start.columns,
    keys: start.keys,
  }

  for _ in 0..@rng.below(depth + 4) {
    match @rng.below(14) {
      0 => @select(edit draft, share_renamed: 0.3)
      1..=3 => @filter(edit draft, depth)
      4..=7 => @group(edit draft)
      else => @join(edit draft, depth)
    }
  }

  // A later report can only use this one if its columns have different names.
  @select(edit draft, share_renamed: 1.0)
  @reports.push(draft)
  @reports.size - 1
}

fn Trial.rename_some(edit self, chosen: [Column], share: F64) -> List<Renaming> {
  labels(chosen).map(label => (label, if @rng.chance(share) { @fresh_name() } else { label }))
}

fn listed(names: [Renaming]) -> Text {
  names.map(name => if name.0 == name.1 { name.0 } else { "{name.0} as {name.1}" }).join(", ")
}

fn Trial.select(edit self, edit draft: Draft, share_renamed: F64) {
  count = if @rng.chance(0.6) { draft.columns.size } else { @rng.between(1, draft.columns.size) }
  names = @rename_some(@rng.sample(draft.columns, count), share_renamed)
  draft.stages.push(Stage { text: "select {listed(names)}", step: :select(names) })
  new_names = Map.of_pairs(names)
  draft.columns = draft.renamed(names)
  draft.keys.retain(key => key.all(label => new_names.has(label)))
  draft.keys = draft.keys.map(key => key.map(label => new_names[label]))
}

fn Trial.any_test(edit self, columns: [Column]) -> Test {
  label = @pick(columns).label
  match @rng.below(10) {
    0 => :equal(label, @pick(columns).label)
    1 => :columns(label, @pick(Operator.all), @pick(columns).label)
    2 => :bound(label, @pick(Operator.all), @rng.below(value_count))
    3 => :among(label, List.filled_by(@rng.between(1, 3), _ => @rng.below(value_count)))
    4 | 5 => :null(label)
    6 => :not_null(label)
    else => :constant(label, @rng.below(value_count))
  }
}

// Returns a `where` of the table at `index` as tests on these columns, if they have what it reads.
fn as_tests(condition: [Test], index: Int, columns: [Column]) -> List<Test>? {
  var labels_by_name = Map<Text, Text>()
  for column in columns {
    if column.origin is some((own, position)) and own == index {
      labels_by_name[column_names[position]] = column.label
    }
  }

  if not condition.all(test => test.names_only(labels_by_name.keys())) { return none }
  condition.map(test => test.relabeled(name => labels_by_name[name]))
}

// Tests that are drawn freely seldom meet a `where`, so this often gives one's tests, or nearly.
fn Trial.declared_tests(edit self, columns: [Column]) -> List<Test> {
  var choices = List<List<Test>>()
  for index in 0..@catalog.tables.size {
    for condition in @catalog.conditions_on(index) {
      if as_tests(condition, index, @rng.sample(columns, columns.size)) is some(tests) {
        choices.push(tests)
      }
    }
  }

  if choices.is_empty() or @rng.chance(0.4) { return [] }
  chosen = @pick(choices)
  chosen.filter_map(test => match (@rng.below(10), test) {
    (0, _) => none
    (1 | 2, :among(label, values)) => some(Test.constant(label, values[0]))
    (1, :constant(label, value)) => some(Test.among(label, [value, @rng.below(value_count)]))
    (1, :bound(label, _, value)) => some(Test.bound(label, @pick(Operator.all), value))
    else => some(test)
  })
}

fn Trial.join_tests(edit self, left: [Column], right: [Column]) -> List<Test> {
  List.filled_by(@pick([1, 1, 1, 1, 2, 2, 3]), _ => {
    match @rng.below(5) {
      0 => @any_test(left + right)
      1 | 2 => Test.equal(@pick(left).label, @pick(right).label)
      else => Test.equal(@pick(right).label, @pick(left).label)
    }
  })
}

// Equates both sides of the relationship, if its columns are there.
fn along(link: Relationship, children: [Column], parents: [Column]) -> List<Test>? {
  var tests = List<Test>()
  for at, position in link.from {
    child = try children.first_where(column => column.origin == (link.child, position))
    parent = try parents.first_where(column => column.origin == (link.parent, link.to[at]))
    tests.push(:equal(child.label, parent.label))
  }

  tests
}

// Returns the tests for each relationship that links the two sides, in either direction.
fn Trial.ways_to_relate(self, left: [Column], right: [Column]) -> List<List<Test>> {
  @catalog.relationships.filter_map(link => along(link, left, right) else along(link, right, left))
}

// Whether the join looks up, in a whole table, a column that's promised to be found there.
fn Trial.is_lookup(self, left: [Column], right: Source, on: [Test]) -> Bool {
  :declared(index) = right.stored else return false
  links = on.filter(test => not test.names_only(labels(right.columns)))
  [equated] = links else return false
  sought = left.first_where(column => equated.compared().has(column.label)) else return false
  not sought.may_be_null and @catalog.relationships.any(link => {
    along(link, left, right.columns) == links
      and link.condition.all(test => sought.passed.has(test))
      and as_tests(link.promised, index, right.columns) is some(promised)
      and on.all(test => test == equated or promised.has(test))
  })
}

// Whether a relationship leads from the joined side into a whole table, and the join asks no more.
fn Trial.is_match_promised(self, left: [Column], right: Source, on: [Test]) -> Bool {
  links = on.filter(test => not test.names_only(labels(right.columns)))
  complete = left.filter(column => column.is_complete)

  // Two columns of a report may come from different uses of one table.
  (right.stored is :declared(_) or links.size == 1) and @catalog.relationships.any(link => {
    along(link, right.columns, complete) == links
      and (link.condition.is_empty() or right.is_tested_for(link.condition, on))
  })
}

// Whether this is a table, and `on` has each test of one of its conditions.
fn Source.is_tested_for(self, condition: [Test], on: [Test]) -> Bool {
  @stored is :declared(index)
    and as_tests(condition, index, @columns) is some(tests)
    and tests.all(test => on.has(test))
}

// The keys of a joined table whose own tests are all in `on`.
fn Trial.conditional_keys_met(self, right: Source, on: [Test]) -> List<List<Text>> {
  :declared(index) = right.stored else return []
  met = @catalog.tables[index].keys.filter(key => right.is_tested_for(key.condition, on))
  met.map(key => key.positions.map(position => right.columns[position].label))
}

fn Source.may_have_null_link(self, on: [Test]) -> Bool {
  own_tests = on.filter(test => test.names_only(labels(@columns)))
  links = on.filter_map(test => test.link_from(labels(@columns)))
  @columns.any(column => {
    column.may_be_null
      and links.has(column.label)
      and not own_tests.any(
        test => test.compared().has(column.label) or test == :not_null(column.label)
      )
  })
}

fn Trial.filter(edit self, edit draft: Draft, depth: Int) {
  for edit column in draft.columns { column.is_complete = false }
  if @rng.chance(0.3) {
    right = @source(depth)
    on = @join_tests(draft.columns, right.columns) + @declared_tests(draft.columns)
    draft.stages.push(Stage {
      text: "filter exists {right.text()} on {all_of(on)}",
      step: :exists(right, on),
      loses_nothing_silently: not draft.may_compare_padding(on),
    })

    draft.pass(on)
  } else {
    var tests = @declared_tests(draft.columns)
    if tests.is_empty() or @rng.chance(0.2) {
      tests.append(List.filled_by(@pick([1, 1, 1, 2, 2, 3]), _ => @any_test(draft.columns)))
    }

    draft.stages.push(Stage {
      text: "filter {all_of(tests)}",
      step: :filter(tests),
      loses_nothing_silently: not draft.may_compare_padding(tests),
    })

    draft.pass(tests)
  }
}

fn Trial.join(edit self, edit draft: Draft, depth: Int) {
  right = @source(depth)
  related = @ways_to_relate(draft.columns, right.columns)

  // Conditions make a sure match rarer, so it gets more tries.
  is_related = not related.is_empty() and @rng.chance(if @has_conditions { 0.8 } else { 0.5 })
  var on = if is_related { @pick(related) } else { @join_tests(draft.columns, right.columns) }
  if is_related and @rng.chance(0.25) {
    on.insert(@rng.below(on.size + 1), @any_test(right.columns))
  }

  for test in @declared_tests(right.columns) { on.insert(@rng.below(on.size + 1), test) }
  if @declared_tests(draft.columns).first() is some(test) and @rng.chance(0.3) { on.push(test) }

  kind = @pick([JoinKind.inner, :inner, :dropping, :left, :left, :left])
  equated = on.filter_map(test => match test {
    :equal(a, b) if labels(draft.columns).has(b) => some(a)
    :equal(a, b) if labels(draft.columns).has(a) => some(b)
    :constant(a, _) => some(a)
    :among(a, values) if Set.of(values).size == 1 => some(a)
    else => none
  })

  keys = right.keys + @conditional_keys_met(right, on)
  covers_key = keys.any(key => key.all(label => equated.has(label)))
  text = "join {right.text()} on {all_of(on)}"
  draft.stages.push(Stage {
    text: match kind {
      :inner => text
      :dropping => "{text} dropping unmatched"
      :left => "left {text}"
    },
    step: :join(kind, right, on),
    covers_key,
    loses_nothing_silently: kind != :inner or @is_lookup(draft.columns, right, on),
    is_match_promised: @is_match_promised(draft.columns, right, on),
    may_have_null_link: right.may_have_null_link(on),
  })

  for edit column in draft.columns {
    column.is_unrepeated = column.is_unrepeated and covers_key
    column.is_complete = column.is_complete and kind == :left
  }

  for column in right.columns {
    draft.columns.push(Column {
      ..column,
      may_be_null: column.may_be_null or kind == :left,
      may_be_padding: column.may_be_padding or kind == :left,
      is_unrepeated: false,
      is_complete: false,
    })
  }

  if kind != :left { draft.pass(on) }
  if not covers_key { draft.keys = [] }
}

fn Trial.group(edit self, edit draft: Draft) {
  by = @rename_some(@rng.sample(draft.columns, min(@rng.below(3), draft.columns.size)), share: 0.2)
  count = if by.is_empty() { @pick([1, 2, 2]) } else { @pick([0, 1, 2, 2, 2]) }
  var columns = draft.renamed(by), totals = List<Total>(), is_total_safe = List<Bool>()
  for _ in 0..count {
    function: Function = if @rng.chance(0.4) { :sum } else { @pick(Function.all) }
    input = @pick(draft.columns)
    name = @fresh_name()
    var total = Total { function, input: input.label, name }
    var is_safe = input.is_unrepeated or function == :rows
    if @has_per
        and function is :sum | :avg
        and not draft.sources().is_empty()
        and @rng.chance(0.7) {
      (alias, is_unrepeated) = @pick(draft.sources())
      total.per = alias

      // Only a total's value can be inflated already.
      is_safe = is_unrepeated and (input.is_unrepeated or input.origin is not none)
    }

    totals.push(total)
    if function.gets_verdict() { is_total_safe.push(is_safe) }
    columns.push(Column {
      label: name,
      may_be_padding: input.may_be_padding and function is :sum | :avg | :min | :max,
      is_unrepeated: is_safe and function != :distinct,
    })
  }

  var text = if by.is_empty() { "group all" } else { "group by {listed(by)}" }
  if count > 0 {
    text.add(" with {totals.map(total => total.text()).join(", ")}")
  }

  draft.stages.push(Stage { text, step: :group(by, totals), is_total_safe })
  draft.columns = columns
  draft.keys = [by.map(name => name.1)]
}
