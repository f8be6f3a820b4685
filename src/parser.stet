import ./conditions { Condition, Constant, Inequality }
import ./syntax {
  Aggregate, ColumnDeclaration, Exists, Function, Group, Join, JoinKind, Key, Measure, Program,
  Reference, Relationship, Report, Selected, Source, Stage, Step, Table, TableColumns, Where,
}
import ./tokens { Mistake, Name, Tokens }

// Adds one file's declarations to the program.
pub fn parse(edit program: Program, file: Str, text: Str) {
  var input = Tokens.new(file, text)
  declaration = "`table`, `relationship` or `report`"
  var wanted = declaration
  while not input.is_at_end() {
    if input.eat("table") {
      program.tables.push(parse_table(edit input))
      wanted = "`key`, `row` or a new declaration"
    } else if input.eat("relationship") {
      program.relationships.push(parse_relationship(edit input))
      wanted = declaration
    } else if input.eat("report") {
      program.reports.push(parse_report(edit input))
      wanted = "a stage (`join`, `left join`, `filter`, `group`, `select`) or a new declaration"
    } else {
      fail input.unexpected(wanted)
    }
  }
}

// Parses one or more items, with `separator` between them.
fn separated<T, E>(
  edit input: Tokens,
  separator: Str,
  item: fn(edit Tokens) -> T fails E,
) -> List<T> {
  var items = List<T>()
  loop {
    items.push(item(edit input))
    if not input.eat(separator) { return items }
  }
}

fn parenthesized<T, E>(edit input: Tokens, item: fn(edit Tokens) -> T fails E) -> List<T> {
  input.need("(")
  items = separated(edit input, ",", item)
  if not input.eat(")") { fail input.unexpected("`,` or `)`") }
  items
}

fn parse_column_name(edit input: Tokens) -> Name { input.name("a column") }

fn parse_column_declaration(edit input: Tokens) -> ColumnDeclaration {
  name = parse_column_name(edit input)
  ColumnDeclaration { name, is_nullable: input.eat("?") }
}

fn parse_table(edit input: Tokens) -> Table {
  name = input.name("the table's name")
  var declared = Table { name, columns: parenthesized(edit input, parse_column_declaration) }
  loop {
    if input.eat("key") {
      columns = parenthesized(edit input, parse_column_name)
      declared.keys.push(Key { columns, condition: parse_where(edit input) })
    } else if declared.noun is none and input.eat("row") {
      declared.noun = input.name("a word for one row").text
    } else {
      return declared
    }
  }
}

fn parse_where(edit input: Tokens) -> Where {
  if not input.eat("where") { return Where {} }
  position = input.position()
  tests = parse_conditions(edit input)
  Where { text: input.text_since(position), tests }
}

fn parse_relationship(edit input: Tokens) -> Relationship {
  from = parse_table_columns(edit input)
  input.need("->")
  Relationship { from, to: parse_table_columns(edit input) }
}

fn parse_table_columns(edit input: Tokens) -> TableColumns {
  name = input.name("a table")
  columns = parenthesized(edit input, parse_column_name)
  TableColumns { table: name, columns, condition: parse_where(edit input) }
}

fn parse_report(edit input: Tokens) -> Report {
  name = input.name("the report's name")
  place = input.place()
  position = input.position()
  input.need("from")
  source = parse_source(edit input)
  start = Stage { place, text: input.text_since(position), step: source }
  var stages = List<Stage<Step>>()
  while parse_stage(edit input) is some(stage) { stages.push(stage) }
  Report { name, start, stages }
}

fn parse_stage(edit input: Tokens) -> Stage<Step>? {
  place = input.place()
  position = input.position()
  step = try parse_step(edit input)
  Stage { place, text: input.text_since(position), step }
}

fn parse_step(edit input: Tokens) -> Step? {
  if input.eat("select") { return :select(separated(edit input, ",", parse_selected)) }
  if input.eat("filter") {
    if not input.eat("exists") { return :filter(parse_conditions(edit input)) }
    source = parse_source(edit input)
    input.need("on")
    return :exists(Exists { source, on: parse_conditions(edit input) })
  }

  if input.eat("join") { return :join(parse_join(edit input, :inner)) }
  if input.eat("left") {
    input.need("join")
    return :join(parse_join(edit input, :left))
  }

  if input.eat("group") { return :group(parse_group(edit input)) }
  none
}

fn parse_join(edit input: Tokens, kind: JoinKind) -> Join {
  source = parse_source(edit input)
  input.need("on")
  on = parse_conditions(edit input)
  if kind == :inner and input.eat("dropping") {
    input.need("unmatched")
    return Join { kind: :dropping, source, on }
  }

  Join { kind, source, on }
}

fn parse_new_name(edit input: Tokens) -> Name? {
  if input.eat("as") { input.name("a name") } else { none }
}

fn parse_source(edit input: Tokens) -> Source {
  name = input.name("a table or a report")
  Source { name, alias: parse_new_name(edit input) else name }
}

fn parse_reference(edit input: Tokens) -> Reference {
  first = parse_column_name(edit input)
  if not input.eat(".") {
    return Reference { qualifier: none, name: first.text, place: first.place }
  }

  Reference { qualifier: first.text, name: parse_column_name(edit input).text, place: first.place }
}

fn parse_selected(edit input: Tokens) -> Selected {
  reference = parse_reference(edit input)
  Selected { reference, new_name: parse_new_name(edit input) }
}

fn parse_conditions(edit input: Tokens) -> List<Condition<Reference>> {
  separated(edit input, "and", parse_condition)
}

const inequalities: List<(Text, Inequality)> = [
  ("!=", :unequal),
  ("<>", :unequal),
  ("<", :less),
  ("<=", :at_most),
  (">", :greater),
  (">=", :at_least),
]

fn parse_condition(edit input: Tokens) -> Condition<Reference> {
  left = parse_reference(edit input)
  if input.eat("is") {
    is_negated = input.eat("not")
    input.need("null")
    return if is_negated { :is_not_null(left) } else { :is_null(left) }
  }

  if input.eat("in") {
    // The constants are counted as they're written, so `in ('x', "x")` doesn't fix its column. That
    // errs on the safe side, and is a rule in NOTES.md. Counting `constants` would change verdicts.
    written = Set.of(parenthesized(edit input, parse_constant))
    constants = written.map(constant => in_single_quotes(constant))
    return if written.size == 1 { :fixed(left, constants[0]) } else { :among(left, constants) }
  }

  if input.eat("=") {
    return if eat_constant(edit input) is some(written) {
      :fixed(left, in_single_quotes(written))
    } else {
      :equal(left, parse_reference(edit input))
    }
  }

  for (symbol, inequality) in inequalities {
    if not input.eat(symbol) { continue }
    written = eat_constant(edit input) else return :compared([left, parse_reference(edit input)])
    return :bounded(left, inequality, in_single_quotes(written))
  }

  fail input.unexpected("a comparison, `in` or `is`")
}

// Returns the constant as it's written, if one comes next.
fn eat_constant(edit input: Tokens) -> Text? {
  position = input.position()
  if input.eat_constant() { input.text_since(position) } else { none }
}

fn parse_constant(edit input: Tokens) -> Text {
  eat_constant(edit input) else fail input.unexpected("a constant")
}

fn in_single_quotes(written: Str) -> Constant {
  quoted = written.strip_prefix("\"") else return written
  "'{quoted.trim_suffix("\"")}'"
}

fn parse_group(edit input: Tokens) -> Group {
  if input.eat("all") {
    input.need("with")
    return Group { by: [], aggregates: separated(edit input, ",", parse_aggregate) }
  }

  if not input.eat("by") { fail input.unexpected("`by` or `all`") }
  by = separated(edit input, ",", parse_selected)
  Group {
    by,
    aggregates: if input.eat("with") { separated(edit input, ",", parse_aggregate) } else { [] },
  }
}

fn parse_aggregate(edit input: Tokens) -> Aggregate {
  position = input.position()
  measure = parse_measure(edit input)
  per = parse_per(edit input, measure)
  input.need(")")
  text = input.text_since(position)
  Aggregate {
    text,
    measure,
    per,
    name: parse_new_name(edit input) else fail input.unexpected("`as` and a name"),
  }
}

fn parse_per(edit input: Tokens, measure: Measure<Reference>) -> Name? {
  place = input.place()
  if not input.eat("per") { return none }
  if measure is :of(:sum | :avg, _) { return input.name("a table or a report") }
  fail Mistake { place, message: "only `sum` and `avg` take `per`" }
}

fn parse_measure(edit input: Tokens) -> Measure<Reference> {
  for function in [Function.sum, :avg, :count, :min, :max] {
    if not input.eat(function.name) { continue }
    input.need("(")
    if function == :count and input.eat("*") { return :count_rows }

    place = input.place()
    if not input.eat("distinct") { return :of(function, parse_reference(edit input)) }
    if function == :count { return :of(:count_distinct, parse_reference(edit input)) }
    fail Mistake {
      place,
      message: "only `count` takes `distinct`, which would merge different rows that have equal values",
    }
  }

  fail input.unexpected("`sum`, `avg`, `count`, `min` or `max`")
}
