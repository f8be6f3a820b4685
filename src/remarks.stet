// What the checker has to say about a stage.

pub table Verdict | prefix: Str {
  matches_once    | ""
  may_repeat      | ""
}

pub data Remark { verdict: Verdict, message: Text }
