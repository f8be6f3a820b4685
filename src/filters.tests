import ./campus { grain, mistake, said, verdicts }

const everyone = "from students left join enrollments on student_id = id"

test "a comparison on a left join's right side drops the padded rows" {
  expect verdicts("{everyone} filter {each("term = 'F'", "grade != 'A'", "tuition > fee")}")
    == [:may_drop]
  expect verdicts("{everyone} group by id, term filter term = 'F'") == [:may_drop]
  expect verdicts("{everyone} report second from first filter term = 'F'") == [:may_drop]
}

test "a filter isn't flagged if it's about the left side, or tests for null itself" {
  expect verdicts("{everyone} filter tuition > 0").is_empty()
  expect verdicts("{everyone} filter term = 'F' and fee is not null").is_empty()
  expect verdicts("{everyone} filter fee is not null filter term = 'F'").is_empty()
}

test "keeping only the padded rows leaves each student once" {
  expect grain("{everyone} filter fee is null") == ["student"]
  expect grain("{everyone} filter grade is null") == ["student", "enrollment (or none)"]
}

test "`filter exists` picks students without repeating them" {
  enrolled = "from students filter exists enrollments on student_id = id and term = 'F'"
  expect grain(enrolled) == ["student"]
  expect verdicts("{enrolled} group all with sum(tuition) as total") == [:accepted]
  expect mistake("{enrolled} select fee") == "`fee` isn't a column at this stage"
}

test "`filter exists` on a left join's right side drops the padded rows" {
  taught = "filter exists courses on courses.id {each("=", "<")} course_id"
  start = "from students left join enrollments on student_id = students.id"
  expect verdicts("{start} {taught}") == [:may_drop]
  expect verdicts("{start} group by students.id, course_id {taught}") == [:may_drop]
  expect verdicts("{start} filter exists visits on minutes = tuition and fee > 0") == [:may_drop]
}

test "`filter exists` isn't flagged if it's about the left side, or null is ruled out by name" {
  taught = "filter exists courses on courses.id = course_id"
  expect verdicts("{everyone} filter exists visits on visits.student_id = id").is_empty()
  expect verdicts("{everyone} {taught} and course_id is not null").is_empty()
  expect verdicts("{everyone} filter fee is not null {taught}").is_empty()
}

test "a column that found a match isn't null" {
  expect verdicts("""
    from students filter exists visits on visits.student_id = mentor_id
    join students as mentor on mentor.id = students.mentor_id
    """)
    .has(:keeps_all)
}

test "a left join is remembered when its report is joined to something else" {
  expect verdicts("""
    {everyone}
    report second from accounts join first on first.id = accounts.student_id dropping unmatched
    filter term = 'F'
    """)
    == [:may_drop]
}

test "a comparison on a total of a left join's right side drops the students with no match" {
  totaled = "{everyone} group by id with {each("sum", "avg", "min", "max")}(fee) as total"
  expect verdicts("{totaled} filter total < 1000") == [:may_drop]
  expect verdicts("{totaled} filter exists courses on credits = total") == [:may_drop]
  expect verdicts("{totaled} group by id with max(total) as top filter top < 1000") == [:may_drop]
  expect verdicts("""
    {totaled}
    report second from accounts join first on first.id = student_id dropping unmatched
    filter total < 1000
    """)
    == [:may_drop]
}

test "a total can be compared if it's a count, is of the left side, or null is ruled out by name" {
  totaled = "{everyone} group by id with sum(fee) as total, max(grade) as best,"
    + " count(fee) as n, max(tuition) as paid"
  expect verdicts("{totaled} filter n < 3 and paid < 1000").is_empty()
  expect verdicts("{totaled} filter total is null").is_empty()
  expect verdicts("{totaled} filter total is not null {each("and", "filter")} total < 9").is_empty()
  expect verdicts("{totaled} filter total is not null and best < 3").is_empty()
  expect verdicts("{totaled} group all with sum(n) as classes filter classes > 0").is_empty()
}

test "a left join whose padded rows have already gone isn't blamed for a later drop" {
  expect said(
    """
      {everyone} filter fee is not null select department_id, fee
      report second from departments left join first on department_id = id filter fee > 0
      """,
    :may_drop,
  )
    == "silently drops the rows that the left join kept with no match in first: a comparison with null never passes"
}

test "a report's own left join is blamed just the same, however the report is joined" {
  shape = each("", "group by id, tuition with sum(fee) as fee, max(grade) as grade")
  narrowing = each(
    "",
    "filter {each("fee", "grade", "tuition")} is not null",
    "join courses on credits = fee dropping unmatched",
  )

  first = "{everyone} {shape} {narrowing} select students.id as student, tuition, fee, grade"
  on = "first on student_id = {each("student", "fee")}"
  filter = "filter {each("tuition", "fee", "grade")} > 0"
  inner = verdicts("{first} report second from accounts join {on} {filter}")
  left = verdicts("{first} report second from accounts left join {on} {filter}")

  // The one more is for the accounts that match nothing.
  expect left == inner + [:may_drop]
}

// Students with no enrollments share the null `best` with those who have no grades yet.
test "ruling out null in a total only excuses the totals of that grouping and later ones" {
  totaled = "{everyone} group by id with max(grade) as best, sum(fee) as fees"
  by_best = "group by best with sum(fees) as total"
  expect verdicts("{totaled} {by_best} filter total is not null and best > 2") == [:may_drop]
  expect verdicts("{totaled} filter fees is not null {by_best} filter best > 2").is_empty()
  expect verdicts("{totaled} filter best is not null {by_best} filter total > 2").is_empty()
}
