// Lays out the results for a person to read.
import ./checker { CheckedReport, CheckedStage }
import ./dependencies { Dependency }

pub fn in_full(reports: [CheckedReport]) -> Text {
  var text = ""
  for report in reports {
    text.add("report {report.name.text} ({report.name.place.file})\n")
    width =
      report.stages.map(stage => "{stage.place.line}".size).max() else panic("there's a `from`")
    for stage in report.stages {
      text.add("  {"{stage.place.line}".pad_start(width)} | {stage.text}\n")
      for line in details(stage) { text.add("  {" ".repeat(width)} |   {line}\n") }
    }

    text.add("\n")
  }

  text + summary(reports)
}

// One line for each finding, in the form that editors and build logs link to.
pub fn findings_only(reports: [CheckedReport]) -> Text {
  var text = ""
  for report in reports {
    for stage in report.stages {
      for remark in stage.remarks.filter(remark => remark.verdict.is_finding) {
        text.add("{stage.place.text()}: {remark.verdict.prefix}{remark.message}\n")
      }
    }
  }

  text + summary(reports)
}

fn details(stage: CheckedStage) -> List<Text> {
  var lines: List<Text> = [describe_grain(stage.grain)]
  for dependency in stage.dependencies { lines.push(describe_dependency(dependency)) }
  for remark in stage.remarks {
    lines.push("{remark.verdict.prefix}{remark.message}")
    if remark.help is some(help) { lines.push("help: {help}") }
  }

  lines
}

pub fn describe_dependency(dependency: Dependency) -> Text {
  from = if dependency.from.is_empty() { "(constant)" } else { dependency.from.join(", ") }
  "{from} -> {if dependency.is_key { "the whole row" } else { dependency.to.join(", ") }}"
}

fn describe_grain(nouns: [Text]) -> Text {
  if nouns.is_empty() { "at most one row" } else { "one row per {nouns.join(" and ")}" }
}

fn summary(reports: [CheckedReport]) -> Text {
  inflated = checker.count_remarks(reports, verdict => verdict == :inflated)
  drops = checker.count_remarks(reports, verdict => verdict is :may_drop | :may_drop_joined)
  findings = inflated.with_noun("inflated total", "inflated totals")
    + ", {drops.with_noun("silent drop", "silent drops")}"
  "{reports.size.with_noun("report", "reports")} checked: {findings}\n"
}
