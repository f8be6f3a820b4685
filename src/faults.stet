// The ways in which a total may be inflated, and the error that each gets.
import ./lineage { Origin, SourceUse, Stray }
import ./nouns { Names }
import ./relation { Unit }
import ./remarks { Remark }

pub type Fault =
  | already_inflated(Origin)  // A single value may count one of these twice.
  | repeated_rows(Origin, List<Unit>)  // A value may come once for each of these units.
  | overlapping_subtotals(Origin, List<Unit>)  // The same, though no subtotal comes twice.
  | repeated_unmatched(Stray)  // A value may come again in a row that a `per` doesn't cover.
  | takes_unmatched(SourceUse)  // A value may come from a row that its own `per` doesn't cover.

// `total` is the total as it was written.
pub fn Fault.remark(self, total: Str, names: Names) -> Remark {
  claim result.verdict == :inflated

  Remark { verdict: :inflated, message: @message(total, names), help: @help() }
}

fn Fault.message(self, total: Str, names: Names) -> Text {
  reason = match self {
    :already_inflated(origin) => {
      return "{total} adds up values that may already count the same {names.phrase(origin.noun)} more than once"
    }
    :repeated_rows(origin, units) | :overlapping_subtotals(origin, units) => {
      causes = units.map(unit => "{names.text(unit.noun)} (line {unit.line})").join(" and ")
      "it counts the same {names.phrase(origin.noun)} once for each {causes}"
    }
    :repeated_unmatched(stray) => "it counts the same {names.phrase(stray.origin.noun)} again in a row with no match in {stray.side.alias}"
    :takes_unmatched(side) => "it takes values from rows with no match in {side.alias}"
  }

  "{total} may be inflated: {reason}"
}

fn Fault.help(self) -> Text {
  match self {
    :already_inflated(_) => "mend the earlier total"
    :repeated_rows(_, _) =>
      "group the other side before joining it, or use `filter exists` if it only picks rows"
    :overlapping_subtotals(_, _) =>
      "these subtotals may overlap, so work out the total from the original rows"
    :repeated_unmatched(Stray { side, .. }) | :takes_unmatched(side) => "`per {side.alias}` doesn't cover those rows, so filter them out first with an `is not null` test"
  }
}
