import ./campus { grain, listed, mistake, said }

const enrolled = "from students join enrollments on student_id = id"

test "a group stands for a table's row if it's grouped by that table's key" {
  expect grain("{enrolled} group by student_id, tuition") == ["student"]
  expect grain("{enrolled} group by term, id") == ["student", "enrollments.term"]
  expect grain("{enrolled} group by department_id as department") == ["department"]
  expect grain("{enrolled} group all with count(*) as n").is_empty()
}

test "students without an email share a group" {
  expect grain("from students group by email") == ["students.email (or none)"]
}

// If there's no student 7, a count of 0 and a padded row are two rows that both have no student.
test "the row of `group all` isn't a student, even if at most one went into it" {
  expect grain("""
    from students filter id = 7 group all with count(*) as n
    report second from visits left join first on minutes > 0 group by n
    """)
    == ["first.n (or none)"]
}

test "the grouping columns determine the aggregates, and earlier dependencies last" {
  expect listed("{enrolled} group by id, tuition, term with sum(fee) as fees")
    == ["students.id -> students.tuition", "students.id, enrollments.term -> the whole row"]
}

test "a grouping that isn't understood is refused" {
  expect mistake("from students group by id select tuition")
    == "`tuition` isn't a column at this stage"
  expect mistake("from students group all with sum(id) as a, sum(a) as b")
    == "`a` isn't a column at this stage"
  expect mistake("from students group by id as a with sum(tuition) as a")
    == "there's already a column called `a`"
  expect mistake("from students group all with sum(id) as a, max(id) as a")
    == "there's already a column called `a`"
  expect mistake("from students group all with sum(*) as a") == "expected a column, but found `*`"
  expect mistake("from students group all with sum(id)").starts_with("expected `as` and a name")
  expect mistake("from students group all with median(id) as a").ends_with("but found `median`")
  expect mistake("from students group all with sum(distinct tuition) as a")
    .starts_with("only `count`")
}

const by_term = "from enrollments group by term with sum(fee) as fees"

test "an error calls a group by its new name, also through a later total" {
  joined = "{by_term} report second from first join enrollments on enrollments.term = first.term"
  total = each("avg(fees)", "sum(fee per first)")
  expect said("{joined} group all with {total} as t", :inflated)
    == "{total} may be inflated: it counts the same first.term once for each enrollment (line 1)"
  expect said(
    """
      {by_term} group all with count(*) as n join enrollments on fee = n group all with sum(n) as t
      """,
    :inflated,
  )
    == "sum(n) may be inflated: it counts the same earlier enrollments.term once for each enrollment (line 1)"
}

test "two uses of one grouping are still told apart" {
  twice = "{by_term} report second from first join first as other on other.fees > 0"
  expect grain(twice) == ["enrollments.term", "enrollments.term as other"]
  expect grain("{twice} join enrollments on fee > 0")
    == ["first.term", "enrollments.term as other", "enrollment"]
}
