// Compares everything that the checker says with what happens when the reports are run.
import ./checker { CheckedStage }
import ./engine { Frame }
import ./parser
import ./remarks { Verdict }
import ./syntax
import ./trials { Observed, Trial }

fn is_true_grain(grain: [Text], frame: Frame) -> Bool {
  units = grain.map(noun => noun.trim_suffix(" (or none)"))
  identities = frame.lines.map(line => units.map(unit => line.units.get(unit)))
  units.all(unit => frame.units.has(unit))
    and Set.of(identities).size == frame.lines.size
    and grain.all(
      noun => noun.ends_with("(or none)") or frame.lines.all(line => line.units.has(noun))
    )
}

fn falsehood(said: CheckedStage, seen: Observed) -> Text? {
  verdicts = said.remarks.map(remark => remark.verdict)
  totals = verdicts.filter(verdict => verdict is :accepted | :inflated)
  if totals.size != seen.counts_twice.size { return "a total has no verdict" }
  for index, verdict in totals {
    if verdict == :accepted and seen.counts_twice[index] { return "an inflated total was accepted" }
  }

  if seen.covers_key and not verdicts.has(:matches_once) { return "a whole key wasn't trusted" }
  if seen.repeats and not verdicts.has(:may_repeat) { return "a repeat was missed" }
  if seen.drops_silently and not verdicts.has(:may_drop) { return "a drop was missed" }
  if seen.drops_joined_rows and not verdicts.has(:leaves_out) { return "rows left out were missed" }
  if not is_true_grain(said.grain, seen.frame) { return "a row isn't {said.grain}" }
  for dependency in said.dependencies {
    holds = seen.frame.groups(dependency.from).all(group => {
      (group.size <= 1 or not dependency.is_key)
        and group.all(line => line.values(dependency.to) == group[0].values(dependency.to))
    })

    if not holds { return "{dependency} is false" }
  }

  none
}

// Returns the verdicts that were given for stages that had some rows.
fn run_trial(seed: Int) -> List<Verdict> {
  trial = Trial.new(seed)
  var program = syntax.Program {}, verdicts = List<Verdict>()
  parser.parse(edit program, "trial", trial.text)
  for report_index, report in checker.check(program, lists_dependencies: true) {
    for index, stage in report.stages {
      seen = trial.reports[report_index][index]
      if falsehood(stage, seen) is some(problem) {
        panic("seed {seed}, line {stage.place.line}: {problem}\n{trial.text}")
      }

      if seen.frame.lines.size > 0 { verdicts.append(stage.remarks.map(remark => remark.verdict)) }
    }
  }

  verdicts
}

test "no verdict is contradicted by real rows, and each kind is well tried" {
  set_time_limit(120s)
  var counts = Map<Verdict, Int>()
  for seed in 0..3_000 {
    for verdict in run_trial(seed) { counts.increment(verdict) }
  }

  expect Verdict.all.all(verdict => counts[verdict] >= 100)
}
