// A slow query engine that runs pipelines on real rows, and remembers where each value came from.
// It uses none of the checker's code, so that it can judge the checker's verdicts.

// Of the rows that a cell stands for, how many have null there because a left join found no match.
pub type Unmatched = no_rows | some_rows | all_rows

pub data Cell {
  value: Int? = none,
  holder: Text = "",         // The table row or the group that this value belongs to.
  sources: List<Text> = [],  // Each value that went into it, as often as it went in.
  excused: List<Text> = [],  // The values that `per` has put a row's own in place of.
  is_merged: Bool = false,   // A grouping made it stand for the equal values of several holders.
  unmatched: Unmatched = :no_rows,
}

// `units` says which table rows and which groups the row is about. One that's missing is null.
// `parts` says which row it has of each `from` and join since the last grouping.
pub data Line { cells: Map<Text, Cell>, units: Map<Text, Int>, parts: Map<Text, Int> = Map() }

pub fn Line.value(self, label: Str) -> Int? { @cells[label].value }

pub fn Line.values(self, labels: [Text]) -> List<Int?> { labels.map(label => @value(label)) }

pub data Frame { labels: List<Text>, units: List<Text>, lines: List<Line> }

pub table Operator | symbol: Str {
  unequal          | "!="
  differs          | "<>"
  less             | "<"
  at_most          | "<="
  greater          | ">"
  at_least         | ">="
}

fn Operator.passes(self, x: Int, y: Int) -> Bool {
  match self {
    :unequal | :differs => x != y
    :less => x < y
    :at_most => x <= y
    :greater => x > y
    :at_least => x >= y
  }
}

pub type Test =
  | equal(Text, Text)
  | constant(Text, Int)
  | columns(Text, Operator, Text)
  | bound(Text, Operator, Int)
  | among(Text, List<Int>)
  | null(Text)
  | not_null(Text)

pub fn Test.text(self) -> Text {
  match self {
    :equal(a, b) => "{a} = {b}"
    :constant(a, n) => "{a} = {n}"
    :columns(a, operator, b) => "{a} {operator.symbol} {b}"
    :bound(a, operator, n) => "{a} {operator.symbol} {n}"
    :among(a, values) => "{a} in ({values.map(value => "{value}").join(", ")})"
    :null(a) => "{a} is null"
    :not_null(a) => "{a} is not null"
  }
}

// The columns that fail the test if they're null, though it doesn't say so.
pub fn Test.compared(self) -> List<Text> {
  match self {
    :equal(a, b) | :columns(a, _, b) => [a, b]
    :constant(a, _) | :bound(a, _, _) | :among(a, _) => [a]
    :null(_) | :not_null(_) => []
  }
}

pub fn Test.names_only(self, labels: [Text]) -> Bool {
  match self {
    :null(a) | :not_null(a) => labels.has(a)
    else => @compared().all(label => labels.has(label))
  }
}

// A link is a column of one side of a join that's equated with a column of the other.
pub fn Test.link_from(self, side: [Text]) -> Text? {
  :equal(a, b) = self else return none
  if side.has(a) == side.has(b) { none } else if side.has(a) { a } else { b }
}

pub fn Test.relabeled(self, new_label: fn(Str) -> Text) -> Test {
  match self {
    :equal(a, b) => :equal(new_label(a), new_label(b))
    :constant(a, n) => :constant(new_label(a), n)
    :columns(a, operator, b) => :columns(new_label(a), operator, new_label(b))
    :bound(a, operator, n) => :bound(new_label(a), operator, n)
    :among(a, values) => :among(new_label(a), values)
    :null(a) => :null(new_label(a))
    :not_null(a) => :not_null(new_label(a))
  }
}

pub fn Test.accepts(self, value: fn(Str) -> Int?) -> Bool {
  match self {
    :equal(a, b) => value(a) is some(x) and value(b) == x
    :constant(a, n) => value(a) == n
    :columns(a, operator, b) =>
      value(a) is some(x) and value(b) is some(y) and operator.passes(x, y)
    :bound(a, operator, n) => value(a) is some(x) and operator.passes(x, n)
    :among(a, values) => value(a) is some(x) and values.has(x)
    :null(a) => value(a) is none
    :not_null(a) => value(a) is not none
  }
}

fn Test.passes(self, line: Line) -> Bool { @accepts(label => line.value(label)) }

pub fn all_of(tests: [Test]) -> Text { tests.map(test => test.text()).join(" and ") }

pub fn scan(alias: Str, noun: Str, columns: [Text], rows: [List<Int?>]) -> Frame {
  labels = columns.map(column => "{alias}.{column}")
  var lines = List<Line>()
  for index, row in rows {
    var cells = Map<Text, Cell>()
    for position, label in labels {
      holder = "{alias} #{index}"
      cells[label] = Cell { value: row[position], holder, sources: [holder] }
    }

    lines.push(Line { cells, units: Map.of_pairs([(noun, index)]) })
  }

  Frame { labels, units: [noun], lines }
}

pub fn Frame.filtered(self, tests: [Test]) -> Frame {
  Frame { ..self, lines: @lines.filter(line => tests.all(test => test.passes(line))) }
}

// Each pair is an old label and a new one.
pub fn Frame.renamed(self, names: [(Text, Text)]) -> Frame {
  lines =
    @lines.map(line => Line { ..line, cells: Map.of(names, name => (name.1, line.cells[name.0])) })
  Frame { ..self, labels: names.map(name => name.1), lines }
}

// Tells these units apart from those on the other side of a join, which may have the same names.
pub fn Frame.with_units_as(self, alias: Str) -> Frame {
  lines = @lines.map(line => {
    Line { ..line, units: Map.of_pairs(line.units.map((unit, id) => ("{unit} as {alias}", id))) }
  })

  Frame { ..self, units: @units.map(unit => "{unit} as {alias}"), lines }
}

pub fn Frame.read_as(self, alias: Str) -> Frame {
  var frame = self
  for index, edit line in frame.lines { line.parts = Map.of_pairs([("{alias}", index)]) }
  frame
}

fn Line.beside(self, other: Line) -> Line {
  var line = self
  for label, cell in other.cells { line.cells[label] = cell }
  for unit, id in other.units { line.units[unit] = id }
  for alias, index in other.parts { line.parts[alias] = index }
  line
}

pub fn Line.matches(self, right: Frame, on: [Test]) -> List<Line> {
  right.lines.map(other => @beside(other)).filter(line => on.all(test => test.passes(line)))
}

pub fn Frame.joined(self, right: Frame, on: [Test], is_left: Bool) -> Frame {
  padding = Line {
    cells: Map.of(right.labels, label => (label, Cell { unmatched: :all_rows })),
    units: Map(),
  }

  lines = @lines.flat_map(line => {
    matches = line.matches(right, on)
    if is_left and matches.is_empty() { [line.beside(padding)] } else { matches }
  })

  Frame { labels: @labels + right.labels, units: @units + right.units, lines }
}

pub table Function | opening: Str {
  sum              | "sum("
  avg              | "avg("
  count            | "count("
  rows             | "count("
  distinct         | "count(distinct "
  min              | "min("
  max              | "max("
}

pub fn Function.gets_verdict(self) -> Bool { self is not :min | :max | :distinct }

pub data Total { function: Function, input: Text, name: Text, per: Text? = none }

pub fn Total.text(self) -> Text {
  per = if @per is some(alias) { " per {alias}" } else { "" }
  "{@function.opening}{if @function == :rows { "*" } else { @input[..] }}{per}) as {@name}"
}

pub fn Frame.groups(self, by: [Text]) -> List<List<Line>> {
  if by.is_empty() { return [@lines] }
  var groups = Map<List<Int?>, List<Line>>()
  for line in @lines { groups.get_or_insert(line.values(by), []).push(line) }
  groups.values()
}

fn unmatched_in(group: [Line], label: Str) -> Unmatched {
  found = group.map(line => line.cells[label].unmatched)
  if found.all(rows => rows == :no_rows) { return :no_rows }
  if found.all(rows => rows == :all_rows) { :all_rows } else { :some_rows }
}

fn is_merged_in(group: [Line], label: Str) -> Bool {
  cells = group.map(line => line.cells[label])
  cells.any(cell => cell.is_merged or cell.holder != cells[0].holder)
}

// Whether a value went in twice, or went in by itself as well as for a row that `per` named.
fn has_repeat(cells: [Cell]) -> Bool {
  sources = cells.flat_map(cell => cell.sources)
  different = Set.of(sources)
  different.size < sources.size
    or cells.any(cell => cell.excused.any(source => different.has(source)))
}

// With `per`, the value is that row's own, if the line has one. A repeat inside it is still one.
fn Total.input_from(self, line: Line) -> Cell {
  cell = line.cells[@input]
  alias = @per else return cell
  index = line.parts.get(alias) else return cell
  holder = "{@name} per {alias} #{index}"
  sources = List.filled(if has_repeat([cell]) { 2 } else { 1 }, holder)
  Cell { ..cell, holder, sources, excused: cell.sources + cell.excused }
}

fn Total.inputs(self, group: [Line]) -> List<Cell> {
  group.map(line => @input_from(line)).filter(cell => cell.value is not none)
}

pub fn Total.is_inflated(self, group: [Line]) -> Bool {
  @counts_twice(group)
    or (@per is some(alias) and @inputs(group.filter(line => not line.parts.has(alias))).size > 0)
}

// A sum is about the original values, and an average or a count about the values that it's given.
fn Total.counts_twice(self, group: [Line]) -> Bool {
  match @function {
    :sum => has_repeat(@inputs(group))
    :avg | :count => {
      holders = @inputs(group).map(cell => cell.holder)
      Set.of(holders).size < holders.size
    }
    :rows | :distinct | :min | :max => false
  }
}

// Whether it gives several holders the weight of one. A count of different values means to.
pub fn Total.leaves_some_out(self, lines: [Line]) -> Bool {
  @function is :sum | :avg and @inputs(lines).any(cell => cell.is_merged)
}

fn Total.cell(self, group: [Line], holder: Str) -> Cell {
  inputs = @inputs(group)
  values = inputs.filter_map(cell => cell.value)
  sources = inputs.flat_map(cell => cell.sources)
  excused = inputs.flat_map(cell => cell.excused)
  distinct = Set.of(values).map(value => "{@name} = {value}")
  match @function {
    :sum | :avg | :min | :max if values.is_empty() => if unmatched_in(group, @input) == :all_rows {
      Cell { unmatched: :all_rows }
    } else {
      Cell {}
    }
    :sum => Cell { value: values.sum(), holder, sources, excused }
    :avg => Cell { value: values.sum() / values.size, holder, sources, excused }
    :min => Cell {
      ..inputs[values.find_min_by(value => value) else panic("not empty")],
      holder,
      is_merged: false,
    }
    :max => Cell {
      ..inputs[values.find_max_by(value => value) else panic("not empty")],
      holder,
      is_merged: false,
    }
    :count => Cell { value: values.size, holder, sources: inputs.map(cell => cell.holder) }
    :rows => Cell {
      value: group.size,
      holder,
      sources: List.filled_by(group.size, i => "{holder} #{i}"),
    }
    :distinct => Cell { value: distinct.size, holder, sources: distinct }
  }
}

// Each pair in `by` is a column's old label and its new one.
pub fn Frame.grouped(self, by: [(Text, Text)], totals: [Total]) -> Frame {
  groups = @groups(by.map(name => name.0))
  shared = @units.filter(unit => {
    groups.all(group => group.all(line => line.units.get(unit) == group[0].units.get(unit)))
  })

  var lines = List<Line>()
  for index, group in groups {
    var line = Line { cells: Map(), units: Map() }
    if group.first() is some(first) {
      line.units = first.units.filter((unit, _) => shared.has(unit))
      for (label, new_label) in by {
        line.cells[new_label] = Cell {
          ..first.cells[label],
          is_merged: is_merged_in(group, label),
          unmatched: unmatched_in(group, label),
        }

        if first.value(label) is some(value) { line.units[new_label] = value }
      }
    }

    for total in totals {
      line.cells[total.name] = total.cell(group, "{total.name} #{index}")
    }

    lines.push(line)
  }

  labels = by.map(name => name.1)
  Frame { labels: labels + totals.map(total => total.name), units: shared + labels, lines }
}

test "the engine doubles the tuition of a student who takes two courses" {
  students = scan("s", "student", ["id", "tuition"], [[1, 100], [2, 50]])
  enrollments = scan("e", "enrollment", ["student"], [[1], [1], [none]])
  total = Total { function: :sum, input: "s.tuition", name: "total" }
  is_left = each(false, true)
  joined = students.joined(enrollments, [:equal("s.id", "e.student")], is_left)
  expect joined.grouped([], [total]).lines[0].value("total") == if is_left { 250 } else { 200 }
  expect total.counts_twice(joined.lines) and not total.counts_twice(students.lines)
}
