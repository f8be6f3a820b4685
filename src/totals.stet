// Decides whether each aggregate of a grouping can be inflated by repeated rows.
import ./facts { Column }
import ./lineage { Lineage, Origin }
import ./relation { Field, Relation, Unit }
import ./remarks { Remark }
import ./syntax { Aggregate, Measure }

// An aggregate whose column has been looked up. `argument` is that column as it was written.
pub data Total { text: Text, name: Text, argument: Text, measure: Measure<Field> }

pub spec fn Total.reads_from(self, fields: [Field]) -> Bool {
  match @measure {
    :count_rows => true
    :of(_, input) => fields.has(input)
  }
}

pub spec fn Total.is_within(self, width: Int) -> Bool {
  match @measure {
    :count_rows => true
    :of(_, input) => input.is_within(width)
  }
}

pub fn resolve(fields: [Field], written: Aggregate) -> Total {
  claim if succeeds { result.reads_from(fields) }

  count = Total { text: written.text, name: written.name.text, argument: "*", measure: :count_rows }
  :of(function, reference) = written.measure else return count
  Total {
    ..count,
    argument: reference.text(),
    measure: :of(function, relation.find(fields, reference)),
  }
}

// The rows before a grouping, and the columns that they're grouped by.
pub data Groups { rows: read Relation, grain: List<Unit>, by: List<Column> }

// Returns what a value from `origin` may appear once for each of, within one group.
fn Groups.repeats(self, origin: Origin) -> List<Unit> {
  columns = origin.repeats_over(@rows.rules, @by, @grain.map(unit => unit.column))
  @grain.filter(unit => columns.has(unit.column))
}

pub fn Groups.judge(self, total: Total) -> List<Remark> {
  text = total.text
  :of(function, field) = total.measure else return [
    Remark { verdict: :accepted, message: "{text} counts each {relation.noun_for(@grain)} once" },
  ]

  input = field.lineage
  verdict = match function {
    :min | :max | :count_distinct => return []  // Repeats don't change these.
    :avg | :count => @judge_origin(text, input.holder, help_for_repeated_rows)
    :sum => @judge_sum(text, input)
  }

  if function != :sum or not input.may_be_merged { return [verdict] }
  message =
    "{text} may leave some out, since an earlier grouping merged equal values of {total.argument}"
  [verdict, Remark { verdict: :merged, message }]
}

const help_for_repeated_rows =
  "group the other side before joining it, or use `filter exists` if it only picks rows"

fn Groups.judge_sum(self, text: Str, input: Lineage) -> Remark {
  if input.may_be_inflated {
    message =
      "{text} adds up values that may already count the same {input.source.noun} more than once"
    return Remark { verdict: :inflated, message, help: "mend the earlier total" }
  }

  help = if @repeats(input.holder).is_empty() {
    "these subtotals may overlap, so work out the total from the original rows"
  } else {
    help_for_repeated_rows
  }

  @judge_origin(text, input.source, help)
}

fn Groups.judge_origin(self, text: Str, origin: Origin, help: Str) -> Remark {
  repeats = @repeats(origin)
  scope = if @by.is_empty() { "" } else { " per group" }
  if repeats.is_empty() {
    return Remark {
      verdict: :accepted,
      message: "{text} counts each {origin.noun} at most once{scope}",
    }
  }

  causes = repeats.map(unit => "{unit.noun} (line {unit.line})").join(" and ")
  message = "{text} may be inflated: it counts the same {origin.noun} once for each {causes}"
  Remark { verdict: :inflated, message, help }
}

// The lineage of an aggregate's own column, whose values belong to `holder`.
pub fn Groups.lineage_of(self, total: Total, holder: Origin) -> Lineage {
  claim result.holder == holder
  claim every width: Int {
    if holder.is_within(width)
        and every unit in @grain { 0 <= unit.column < width }
        and total.is_within(width) {
      result.source.is_within(width)
    }
  }

  var result = Lineage { holder, source: holder }
  match total.measure {
    :count_rows => result.source = Origin {
      noun: relation.noun_for(@grain),
      identity: @grain.map(unit => unit.column),
      present: [],
    }
    :of(function, field) => {
      input = field.lineage
      match function {
        :sum | :avg => {
          result.source = input.source
          result.may_be_inflated = input.may_be_inflated or not @repeats(input.source).is_empty()
        }
        :min | :max => {
          result.source = input.source
          result.may_be_inflated = input.may_be_inflated
        }
        :count => {
          result.source = input.holder
          result.may_be_inflated = not @repeats(input.holder).is_empty()
        }
        :count_distinct => result.source = Origin {
          noun: "value of {field.label()}",
          identity: [field.column],
          present: [field.column],
        }
      }
    }
  }

  result.source.present.extend(holder.present)
  result
}
