// What the checker has to say about a stage.

// A finding is a verdict that fails the check. `may_drop` is about the report's own rows, and
// `may_drop_joined` about those of the side that it joins.
pub table Verdict | prefix: Str | is_finding: Bool {
  matches_once    | ""          | false
  may_repeat      | ""          | false
  keeps_all       | ""          | false
  leaves_out      | ""          | false
  may_drop        | "warning: " | true
  may_drop_joined | "warning: " | true
  accepted        | "ok: "      | false
  inflated        | "error: "   | true
  merged          | "note: "    | false
}

pub data Remark { verdict: Verdict, message: Text, help: Text? = none }
