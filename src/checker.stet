// Follows each report through its stages.
import ./dependencies { Dependency }
import ./filters
import ./grouping
import ./joins
import ./meaning { is_well_formed, knows_padding }
import ./nouns { Thing }
import ./references
import ./relation { Relation }
import ./remarks { Remark, Verdict }
import ./schema { Schema }
import ./sources
import ./syntax { Program, Report, Source, Stage, Step }
import ./tokens { Name, Place }

pub data CheckedReport { name: Name, stages: List<CheckedStage> }

pub data CheckedStage {
  place: Place,
  text: Text,
  grain: List<Text>,               // There's at most one row for each combination of these.
  dependencies: List<Dependency>,  // Empty unless they were asked for.
  remarks: List<Remark>,
}

pub fn count_remarks(reports: [CheckedReport], is_counted: fn(Verdict) -> Bool) -> Int {
  reports.sum(
    report => report.stages.sum(stage => stage.remarks.count(remark => is_counted(remark.verdict)))
  )
}

// A report's last rows, and what `count(*)` would call one.
type Finished { rows: Relation, noun: List<Thing> }

type Checker { schema: Schema, lists_dependencies: Bool, reports: Map<Text, Finished> = Map() }
  claim every _, report in @reports { is_well_formed(report.rows) and knows_padding(report.rows) }

pub fn check(program: Program, lists_dependencies: Bool) -> List<CheckedReport> {
  claim if succeeds { result.size == program.reports.size }

  var checker = Checker { schema: Schema.new(program), lists_dependencies }
  var checked = List<CheckedReport>()
  for report in program.reports { checked.push(checker.check_report(report)) }
  checked
}

fn Checker.check_report(edit self, report: Report) -> CheckedReport {
  name = report.name
  if @schema.tables.has(name.text) or @reports.has(name.text) {
    fail name.mistake("`{name.text}` is declared twice")
  }

  var rows = @open(report.start.step)
  var noun = rows.things(rows.grain())
  var stages: List<CheckedStage> = [@describe(report.start, rows, noun, [])]
  for stage in report.stages {
    remarks = @apply(edit rows, stage)
    noun = rows.things(rows.grain())
    stages.push(@describe(stage, rows, noun, remarks))
  }

  @reports[name.text] = Finished { rows, noun }
  CheckedReport { name, stages }
}

fn Checker.open(self, source: Source) -> Relation {
  claim if succeeds { is_well_formed(result) and knows_padding(result) }

  name = source.name
  if @schema.tables.get(name.text) is some(declared) {
    return sources.of_table(declared, source.alias.text, name.place.line)
  }

  report = @reports.get(name.text)
    else fail name.mistake("`{name.text}` isn't a table or an earlier report")
  sources.of_report(report.rows, report.noun, source)
}

fn Checker.apply(self, edit rows: Relation, stage: Stage<Step>) -> List<Remark> {
  proved require is_well_formed(rows) and knows_padding(rows)
  claim is_well_formed(rows) and knows_padding(rows)

  match stage.step {
    :select(list) => references.select(edit rows, list)
    :filter(written) => return filters.filter(edit rows, references.resolve(rows.fields, written))
    :exists(exists) => {
      on = joins.resolve(rows, @open(exists.source), exists.source.alias, exists.on)
      return filters.exists(edit rows, on)
    }
    :group(written) => {
      return grouping.group(edit rows, grouping.resolve(rows, written), stage.place.line)
    }
    :join(join) => {
      source = @open(join.source)
      on = joins.resolve(rows, source, join.source.alias, join.on)
      return joins.join(@schema, edit rows, source, on, join)
    }
  }

  []
}

fn Checker.describe<T>(
  self,
  stage: Stage<T>,
  rows: Relation,
  noun: [Thing],
  remarks: [Remark],
) -> CheckedStage {
  CheckedStage {
    place: stage.place,
    text: stage.text,
    grain: rows.names.list(noun),
    dependencies: if @lists_dependencies { dependencies.summarize(rows) } else { [] },
    remarks,
  }
}
