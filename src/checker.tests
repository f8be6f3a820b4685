import ./campus { grain, mistake, said, verdicts }

test "a table has one row per row, even without a key or with its key left out" {
  expect grain("from students select tuition") == ["student"]
  expect grain("from visits") == ["row of visits"]
}

test "names are looked up as they stand at that stage" {
  expect mistake("from students as s select s.id as n, tuition select n, s.tuition") == "none"
  expect mistake("from students as s select students.id")
    == "`students.id` isn't a column at this stage"
  expect mistake("from students select id as n select id") == "`id` isn't a column at this stage"
  expect mistake("from students select id, email as id select id")
    == "`id` could be students.id or id"
  expect mistake("from students select id as n, email as n")
    == "there's already a column called `n`"
  expect mistake("from students report first from courses") == "`first` is declared twice"
  expect mistake("from students report courses from courses") == "`courses` is declared twice"
  expect mistake("select id") == "expected `from`, but found `select`"
}

test "a report's grouping is a key for later joins, and its subtotals are still traced" {
  joined = """
    from enrollments group by student_id with sum(fee) as fees
    report second from students join first on student_id = id
    """

  expect verdicts(joined).has(:matches_once)
  expect grain(joined) == ["student"]
  expect verdicts("{joined} group all with sum(tuition) as a, sum(fees) as b")
    == [:accepted, :accepted]
  expect verdicts("{joined} join visits on visits.student_id = id group all with sum(fees) as b")
    == [:inflated]
}

test "part of a report's grouping isn't a key" {
  expect said(
    "from enrollments group by student_id, term report second from students join first on student_id = id",
    :may_repeat,
  ) == "may repeat each student, since a key of first also needs term"
}

test "repeats can't be hidden in another report" {
  expect verdicts("""
    from students join enrollments on student_id = id select tuition as amount
    report second from first group all with sum(first.amount) as total
    """)
    == [:inflated]
}

test "a report can use an earlier one whose columns have different names" {
  expect mistake("from first") == "`first` isn't a table or an earlier report"
  expect mistake("from students join courses on credits = 1 report second from first")
    .starts_with("`first` has two columns called `id`")
}
