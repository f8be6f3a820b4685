// Compares everything that the checker says with what happens when the reports are run.
import random
import ./checker { CheckedStage }
import ./engine { Frame }
import ./observing { Observed }
import ./parser
import ./remarks { Remark, Verdict }
import ./syntax
import ./trials { Stage, Trial }

// The engine puts `as ALIAS` after a unit for each join that brought it in, and the checker only
// where two would have the same name. So a noun may leave some of those out.
fn may_name(noun: Str, unit: Str) -> Bool {
  (said, full) = (noun.split_text(" as ").list(), unit.split_text(" as ").list())
  said[0] == full[0] and said.all(part => full.has(part))
}

// `chosen` is the units that earlier nouns of the grain were taken to mean.
fn is_true_grain(grain: [Text], frame: Frame, chosen: [Text] = []) -> Bool {
  noun = grain.first() else {
    identities = frame.lines.map(line => chosen.map(unit => line.units.get(unit)))
    return Set.of(identities).size == frame.lines.size
  }

  frame.units.any(unit => {
    may_name(noun.trim_suffix(" (or none)"), unit)
      and (noun.ends_with("(or none)") or frame.lines.all(line => line.units.has(unit)))
      and is_true_grain(grain[1..], frame, chosen + [unit])
  })
}

// What a remark says that `count(*)` counts, as a grain.
fn counted_by(message: Str) -> List<Text>? {
  counted = try message.strip_prefix("count(*) counts each ")
  nouns = counted.trim_suffix(" once").trim_prefix("combination of ")
  if nouns == "row" { [] } else { nouns.split_text(" and ").map(noun => "{noun}") }
}

fn falsehood(said: CheckedStage, drawn: Stage, seen: Observed) -> Text? {
  verdicts = said.remarks.map(remark => remark.verdict)
  totals = verdicts.filter(verdict => verdict is :accepted | :inflated)
  if totals.size != seen.is_inflated.size { return "a total has no verdict" }
  for index, verdict in totals {
    if verdict == :accepted and seen.is_inflated[index] { return "an inflated total was accepted" }
  }

  notes = said.remarks.filter(remark => remark.verdict == :merged)
  for total in seen.leave_some_out {
    call = total.cut_text(" as ").0
    if not notes.any(note => note.message.starts_with(call)) {
      return "{call} takes merged values, and has no note"
    }
  }

  if seen.repeats and not verdicts.has(:may_repeat) { return "a repeat was missed" }
  if seen.drops_silently and not verdicts.has(:may_drop) { return "a drop was missed" }
  if seen.drops_as_intended and verdicts.has(:keeps_all) { return "a lost row was said to be kept" }
  if verdicts.count(verdict => verdict is :leaves_out | :may_drop_joined)
      < [seen.drops_as_intended, seen.drops_joined_rows].count(happens => happens) {
    return "rows left out were missed"
  }

  if verdicts.has(:may_drop_joined) {
    if seen.has_null_link.has(false) { return "null was blamed for a row that has none" }
  } else if drawn.is_match_promised and not seen.has_null_link.is_empty() {
    return "a drop from the joined side was missed"
  }

  if not is_true_grain(said.grain, seen.frame) { return "a row isn't {said.grain}" }
  for counted in said.remarks.filter_map(remark => counted_by(remark.message)) {
    grouped = seen.grouped else panic("only a grouping counts")
    if not is_true_grain(counted, grouped) { return "what's counted isn't {counted}" }
  }

  for dependency in said.dependencies {
    holds = seen.frame.groups(dependency.from).all(group => {
      (group.size <= 1 or not dependency.is_key)
        and group.all(line => line.values(dependency.to) == group[0].values(dependency.to))
    })

    if not holds { return "{dependency} is false" }
  }

  none
}

// Finds what's flagged though it's plainly safe, whatever the data.
fn false_alarm(said: CheckedStage, drawn: Stage) -> Text? {
  verdicts = said.remarks.map(remark => remark.verdict)
  if drawn.covers_key and not verdicts.has(:matches_once) { return "a whole key wasn't trusted" }
  if drawn.loses_nothing_silently and verdicts.has(:may_drop) { return "a drop can't happen" }
  if not drawn.may_have_null_link and verdicts.has(:may_drop_joined) {
    return "no link can be null"
  }

  for index, verdict in verdicts.filter(verdict => verdict is :accepted | :inflated) {
    if verdict == :inflated and drawn.is_total_safe[index] { return "a safe total was flagged" }
  }

  none
}

fn check_text(text: Str, lists_dependencies: Bool) -> List<CheckedStage> {
  var program = syntax.Program {}
  parser.parse(edit program, "trial", text)
  checker.check(program, lists_dependencies).flat_map(report => report.stages)
}

// If the stage is warned of a null link, returns the text with the test that the help asks for.
fn following_help(text: Str, stage: CheckedStage) -> Text? {
  warning = try stage.remarks.first_where(remark => remark.verdict == :may_drop_joined)
  reason = warning.message.cut_text(": ").1 else panic("a warning has a reason")
  var lines = text.lines().map(line => "{line}")
  at = stage.place.line - 1
  lines[at] = lines[at].replace(" on ", " on {reason.replace("may be", "is not")} and ")
  lines.join("\n")
}

// All of the findings, except for a null link on this line.
fn other_findings(said: [CheckedStage], line: Int) -> List<List<Remark>> {
  said.map(stage => stage.remarks.filter(remark => {
    remark.verdict.is_finding
      and not (remark.verdict == :may_drop_joined and stage.place.line == line)
  }))
}

// Finds a total whose `per` changes what's said of an earlier stage, or of this one's other totals.
fn meddling_total(text: Str, said: [CheckedStage], index: Int, drawn: Stage) -> Text? {
  :group(_, totals) = drawn.step else return none
  totals
    .first_where(
      total => total.per is not none and {
        plain = engine.Total { ..total, per: none }
        without = check_text(text.replace(total.text(), plain.text()), lists_dependencies: true)
        own = [total, plain].map(written => "{written.text().cut_text(" as ").0}")
        without[..index] != said[..index]
          or other_remarks(without[index], own) != other_remarks(said[index], own)
      }
    )
    ?.text()
}

fn other_remarks(said: CheckedStage, calls: [Text]) -> List<Remark> {
  said.remarks.filter(remark => not calls.any(call => remark.message.starts_with(call)))
}

// A trial, and what the checker said of each of its stages.
type CheckedTrial {
  seed: Int,
  trial: Trial,
  text: Text,
  stages: List<Stage>,
  said: List<CheckedStage>,
}

fn CheckedTrial.new(seed: Int, has_conditions: Bool, has_per: Bool) -> CheckedTrial {
  trial = Trial.new(seed, has_conditions, has_per)
  text = trial.text()
  said = check_text(text, lists_dependencies: true)
  stages = trial.reports.flat_map(report => report.stages)
  CheckedTrial { seed, trial, text, stages, said }
}

fn CheckedTrial.place(self, index: Int) -> Text { "seed {@seed}, line {@said[index].place.line}" }

fn CheckedTrial.expect_no_false_alarm(self) {
  for index, drawn in @stages {
    problem = false_alarm(@said[index], drawn) else continue
    panic("{@place(index)}: {problem}\n{@text}")
  }
}

fn CheckedTrial.expect_per_to_change_nothing_else(self) {
  for index, drawn in @stages {
    total = meddling_total(@text, @said, index, drawn) else continue
    panic("{@place(index)}: {total} changed what's said of something else\n{@text}")
  }
}

fn CheckedTrial.expect_help_to_change_nothing_else(self) {
  for index, stage in @said {
    mended = following_help(@text, stage) else continue
    after = check_text(mended, lists_dependencies: false)
    if other_findings(after, stage.place.line) != other_findings(@said, stage.place.line) {
      panic("{@place(index)}: following the help changed another finding\n{mended}")
    }
  }
}

const data_sets_per_trial = 4

// Returns the verdicts that were given for stages that had some rows.
fn CheckedTrial.compare_with_real_rows(self) -> List<Verdict> {
  var rng = random.new(~@seed), tried = Set<Int>()
  for _ in 0..data_sets_per_trial {
    tables = @trial.catalog.any_data(edit rng)
    for index, seen in observing.observe(@trial, tables) {
      if falsehood(@said[index], @stages[index], seen) is some(problem) {
        panic("{@place(index)}: {problem}\n{@text}{tables}")
      }

      if seen.frame.lines.size > 0 { tried.put(index) }
    }
  }

  tried.keys().flat_map(index => @said[index].remarks.map(remark => remark.verdict))
}

// The checks share one trial, so that it's only drawn and checked once.
fn run_trial(seed: Int, has_conditions: Bool, has_per: Bool) -> List<Verdict> {
  checked = CheckedTrial.new(seed, has_conditions, has_per)
  checked.expect_no_false_alarm()
  checked.expect_per_to_change_nothing_else()
  checked.expect_help_to_change_nothing_else()
  checked.compare_with_real_rows()
}

test "no verdict is contradicted by real rows, and each kind is well tried" {
  set_time_limit(300s)
  (has_conditions, has_per, trial_count) =
    each((false, false, 12_000), (true, false, 20_000), (false, true, 12_000))
  var counts = Map<Verdict, Int>()
  for seed in 0..trial_count {
    for verdict in run_trial(seed, has_conditions, has_per) { counts.increment(verdict) }
  }

  expect Verdict.all.all(verdict => counts[verdict] >= 400)
}

// `stet test --for 5m` keeps drawing new seeds for this one.
test "no verdict is contradicted in a fresh trial" (
  seed: Int,
  has_conditions: Bool,
  has_per: Bool,
) {
  _ = run_trial(seed, has_conditions, has_per)
}

// The same reports, with each stage's tests in another order, and some of their `=` turned around.
fn reordered(trial: Trial, edit rng: random.Rng) -> Text {
  var text = trial.text()
  for stage in trial.reports.flat_map(report => report.stages) {
    tests = match stage.step {
      :filter(all) | :exists(_, all) | :join(_, _, all) => all
      else => continue
    }

    order = if rng.chance(0.7) { tests.reversed() } else { rng.sample(tests, tests.size) }
    turned = order.map(test => {
      if test is :equal(a, b) and rng.chance(0.5) { engine.Test.equal(b, a) } else { test }
    })

    rewritten = stage.text.replace(engine.all_of(tests), engine.all_of(turned))
    text = text.replace("  {stage.text}\n", "  {rewritten}\n")
  }

  text
}

fn verdicts_of(text: Str) -> List<List<Verdict>> {
  said = check_text(text, lists_dependencies: false)
  said.map(stage => stage.remarks.map(remark => remark.verdict))
}

test "the order of a stage's tests decides no verdict" {
  set_time_limit(300s)
  for seed in 0..20_000 {
    trial = Trial.new(seed, has_conditions: seed % 3 == 1, has_per: seed % 3 == 2)
    var rng = random.new(~seed)
    expect (seed, verdicts_of(reordered(trial, edit rng))) == (seed, verdicts_of(trial.text()))
  }
}
