// Decides whether each aggregate of a grouping can be inflated by repeated rows.
import ./facts { Column, Row, agree }
import ./faults { Fault }
import ./left_joins
import ./lineage { Lineage, Origin, SourceUse, Stray }
import ./meaning { is_same_row }
import ./nouns { Names, Thing }
import ./references
import ./relation { Field, Relation, Unit }
import ./remarks { Remark }
import ./syntax { Aggregate, Function, Measure }

// An aggregate whose column has been looked up. `argument` is that column as it was written.
//
// A `per` is kept in two places, because it does two things. It changes what counts as a repeat,
// for later totals too, so the field in `measure` has the lineage that it gives. It also forbids a
// value from a row with no match. That isn't held against a later total, so it's judged by the
// field `per`, which is never passed on.
pub data Total {
  text: Text,
  name: Text,
  argument: Text,
  measure: Measure<Field>,
  per: SourceUse? = none,
}

pub spec fn Total.reads_from(self, rows: Relation) -> Bool {
  match @measure {
    :count_rows => true
    :of(_, input) => meaning.is_visible(rows.fields, input.column) and input.is_within(rows.width)
  }
}

pub spec fn Total.is_within(self, width: Int) -> Bool {
  match @measure {
    :count_rows => true
    :of(_, input) => input.is_within(width)
  }
}

pub fn resolve(rows: Relation, written: Aggregate) -> Total {
  proved require meaning.is_well_formed(rows)
  claim if succeeds { result.reads_from(rows) }

  // Nothing but its own `per` changes the lineage that a total is judged by.
  claim if succeeds and result.measure is :of(_, taken) {
    match written.per {
      none => rows.fields.has(taken) and result.per is none
      some(named) => any own in rows.fields {
        any used in rows.sources {
          used.alias == named.text
            and result.per == used
            and taken.column == own.column
            and taken.lineage.is_per(own.lineage, used, own.column)
        }
      }
    }
  }

  count = Total { text: written.text, name: written.name.text, argument: "*", measure: :count_rows }
  :of(function, reference) = written.measure else return count
  field = references.find_field(rows.fields, reference)
  plain = Total { ..count, argument: reference.text(), measure: :of(function, field) }
  used = references.find_source(rows, written.per else return plain)
  Total { ..plain, measure: :of(function, field.per(used)), per: used }
}

// Whether two members give this total a value from the same origin.
spec fn Total.has_same_origin(self, rows: Relation, a: Row, b: Row) -> Bool {
  match @measure {
    :count_rows => is_same_row(rows, a, b)
    :of(:sum | :avg | :min | :max, input) => input.lineage.origin.is_shared(a, b)
    :of(:count, input) => input.lineage.holder.is_shared(a, b)
    :of(:count_distinct, input) =>
      a.has(input.column) and a.get(input.column) == b.get(input.column)
  }
}

// Whether an origin could go into one group's total twice: from two of its rows, or inside the
// value of one, which is then marked as inflated.
spec fn Total.may_take_twice(self, rows: Relation, by: [Column]) -> Bool {
  match @measure {
    :of(:sum | :avg, input) => may_inflate(input.lineage, rows, by)
    :of(:min | :max, input) => input.lineage.may_be_inflated
    :of(:count, input) => may_repeat(input.lineage.holder, rows, by)
    :count_rows | :of(:count_distinct, _) => false
  }
}

// Whether the rules allow two rows of one group to have a value from the same thing.
pub spec fn may_repeat(origin: Origin, rows: Relation, by: [Column]) -> Bool {
  any a: Row, b: Row {
    facts.obey(rows.rules.list, a, b)
      and agree(by, a, b)
      and origin.is_shared(a, b)
      and not is_same_row(rows, a, b)
  }
}

spec fn may_repeat_stray(stray: Stray, rows: Relation, by: [Column]) -> Bool {
  any a: Row, b: Row {
    facts.obey(rows.rules.list, a, b)
      and agree(by, a, b)
      and stray.is_shared(a, b)
      and not is_same_row(rows, a, b)
  }
}

// Whether adding up these values could count an origin twice in one group.
spec fn may_inflate(input: Lineage, rows: Relation, by: [Column]) -> Bool {
  input.may_be_inflated
    or may_repeat(input.origin, rows, by)
    or any stray in input.strays { may_repeat_stray(stray, rows, by) }
}

// Whether the rules allow a value in a row that has no row of what `per` names.
spec fn Total.may_take_unmatched(self, rows: Relation) -> Bool {
  @per is some(used) and @measure is :of(_, input) and any a: Row, b: Row {
    facts.obey(rows.rules.list, a, b)
      and left_joins.all_hold(rows.sure_links, a, b)
      and a.has(input.column)
      and b.has(input.column)
      and not facts.have(used.rows.present, a, b)
  }
}

// A sum is about the original values, and an average or a count about the values that it's given.
pub spec fn Total.is_unsafe(self, rows: Relation, by: [Column]) -> Bool {
  match @measure {
    :of(:sum, input) => may_inflate(input.lineage, rows, by) or @may_take_unmatched(rows)
    :of(:avg | :count, input) =>
      may_repeat(input.lineage.holder, rows, by) or @may_take_unmatched(rows)
    :count_rows | :of(:min | :max | :count_distinct, _) => false
  }
}

// Whether `lineage` is right for this total, once it's in `column`.
pub spec fn Total.is_traced_by(
  self,
  lineage: Lineage,
  column: Column,
  rows: Relation,
  by: [Column],
) -> Bool {
  lineage.holder.identity == by
    and lineage.holder.present == [column]
    and match @measure {
      :of(:sum | :avg | :min | :max, input) => lineage.strays == input.lineage.strays
      :count_rows | :of(:count | :count_distinct, _) => lineage.strays.is_empty()
    }
    and lineage.may_be_inflated == @may_take_twice(rows, by)
    and every a: Row, b: Row {
      if facts.obey(rows.rules.list, a, b) {
        lineage.origin.is_shared(a, b)
          == (@has_same_origin(rows, a, b) and a.has(column) and b.has(column))
      }
    }
}

// The rows before a grouping, and the columns that they're grouped by.
pub data Groups { rows: read Relation, grain: List<Unit>, by: List<Column> }

pub spec fn Groups.has_true_grain(self) -> Bool { meaning.is_grain(@grain, @rows) }

// What `count(*)` counts, which includes any row that lacks one of its units.
fn Groups.row_noun(self) -> List<Thing> { @rows.things(@grain) }

// Returns what a value from `origin` may appear once for each of, within one group.
fn Groups.repeats(self, origin: Origin) -> List<Unit> {
  proved require @has_true_grain()
  claim result.is_empty() == not may_repeat(origin, @rows, @by)

  columns = origin.repeats_over(@rows.rules, @by, @grain.map(unit => unit.column))
  @grain.filter(unit => columns.has(unit.column))
}

fn Groups.repeated_stray(self, input: Lineage) -> Stray? {
  proved require @has_true_grain()
  claim (result is not none) == any stray in input.strays { may_repeat_stray(stray, @rows, @by) }

  row_identity = @grain.map(unit => unit.column)
  input.strays.first_where(stray => stray.repeats(@rows.rules, @by, row_identity))
}

// Whether a row with a value in `column` may have no row of `used`.
fn Groups.may_lack(self, used: SourceUse, column: Column) -> Bool {
  claim result == any a: Row, b: Row {
    facts.obey(@rows.rules.list, a, b)
      and left_joins.all_hold(@rows.sure_links, a, b)
      and a.has(column)
      and b.has(column)
      and not facts.have(used.rows.present, a, b)
  }

  if used.rows.present.is_empty() { return false }
  rules = facts.Rules.of(@rows.rules.list + left_joins.rules_of(@rows.sure_links))
  known = rules.consequences([:present(column)])
  used.rows.present.any(marker => not known.has(:present(marker)))
}

pub fn Groups.judge(self, total: Total, names: Names) -> List<Remark> {
  proved require @has_true_grain()

  // A total is flagged just when it may be inflated, and is only accepted if it can't be.
  claim result.any(remark => remark.verdict == :inflated) == total.is_unsafe(@rows, @by)
  claim if total.is_unsafe(@rows, @by) {
    every remark in result { remark.verdict != :accepted }
  }

  // Every row that gives a value to an accepted total with `per` has a row of what that names.
  claim if total.per is some(used)
      and total.measure is :of(_, taken)
      and result.any(remark => remark.verdict == :accepted) {
    every row: Row {
      if meaning.allows(@rows, row, row)
          and left_joins.all_hold(@rows.sure_links, row, row)
          and row.has(taken.column) {
        facts.have(used.rows.present, row, row)
      }
    }
  }

  // Just a sum or an average gets the note, as a count is a usual way to count different values.
  claim result.any(remark => remark.verdict == :merged)
    == (total.measure is :of(:sum | :avg, column) and column.lineage.may_be_merged)

  :of(function, field) = total.measure else return [
    Remark {
      verdict: :accepted,
      message: "{total.text} counts each {names.phrase(@row_noun())} once",
    },
  ]

  counted = counted_by(function, field.lineage) else return []
  verdict = if @first_fault(total) is some(fault) {
    fault.remark(total.text, names)
  } else {
    scope = if @by.is_empty() { "" } else { " per group" }
    Remark {
      verdict: :accepted,
      message: "{total.text} counts each {names.phrase(counted.noun)} at most once{scope}",
    }
  }

  if function is not :sum | :avg or not field.lineage.may_be_merged { return [verdict] }
  message = "{total.text} may leave some out, since an earlier grouping merged equal values of {total.argument}"
  [verdict, Remark { verdict: :merged, message }]
}

// The things that a total mustn't count twice, if repeats can change it at all.
fn counted_by(function: Function, input: Lineage) -> read Origin? {
  match function {
    :sum => input.origin
    :avg | :count => input.holder
    :min | :max | :count_distinct => none
  }
}

// A total may have several faults, and this order decides which one it's told.
fn Groups.first_fault(self, total: Total) -> Fault? {
  proved require @has_true_grain()
  claim (result is not none) == total.is_unsafe(@rows, @by)

  :of(function, field) = total.measure else return none
  input = field.lineage
  counted = try counted_by(function, input)
  is_sum = function == :sum
  if is_sum and input.may_be_inflated { return :already_inflated(counted) }

  units = @repeats(counted)
  if not units.is_empty() {
    if is_sum and @repeats(input.holder).is_empty() {
      return :overlapping_subtotals(counted, units)
    }

    return :repeated_rows(counted, units)
  }

  if is_sum and @repeated_stray(input) is some(stray) { return :repeated_unmatched(stray) }
  if total.per is some(used) and @may_lack(used, field.column) { return :takes_unmatched(used) }
  none
}

// The lineage of an aggregate's own column, whose values belong to `holder`.
pub fn Groups.lineage_of(self, total: Total, holder: Origin) -> Lineage {
  proved require @has_true_grain()
  claim result.holder == holder
  claim every column: Column {
    if holder.identity == @by and holder.present == [column] {
      total.is_traced_by(result, column, @rows, @by)
    }
  }

  claim every width: Int {
    if holder.is_within(width)
        and every unit in @grain { 0 <= unit.column < width }
        and total.is_within(width) {
      result.is_within(width)
    }
  }

  var result = Lineage { holder, origin: holder }
  match total.measure {
    :count_rows => result.origin = Origin {
      noun: @row_noun(),
      identity: @grain.map(unit => unit.column),
      present: [],
    }
    :of(function, field) => {
      input = field.lineage
      match function {
        :sum | :avg => {
          result.origin = input.origin
          result.strays = input.strays
          result.may_be_inflated = input.may_be_inflated
            or not @repeats(input.origin).is_empty()
            or @repeated_stray(input) is not none
        }
        :min | :max => {
          result.origin = input.origin
          result.strays = input.strays
          result.may_be_inflated = input.may_be_inflated
        }
        :count => {
          result.origin = input.holder
          result.may_be_inflated = not @repeats(input.holder).is_empty()
        }
        :count_distinct => result.origin = Origin {
          noun: [Thing { noun: :fixed("value of {field.label()}") }],
          identity: [field.column],
          present: [field.column],
        }
      }
    }
  }

  result.origin.present.extend(holder.present)
  result
}
