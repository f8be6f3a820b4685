import ./campus { grain, mistake, verdicts }

const everyone = "from students left join enrollments on student_id = id"

test "a comparison on a left join's right side drops the padded rows" {
  expect verdicts("{everyone} filter {each("term = 'F'", "grade != 'A'", "tuition > fee")}")
    == [:may_drop]
  expect verdicts("{everyone} group by id, term filter term = 'F'") == [:may_drop]
  expect verdicts("{everyone} report second from first filter term = 'F'") == [:may_drop]
}

test "a filter isn't flagged if it's about the left side, or tests for null itself" {
  expect verdicts("{everyone} filter tuition > 0").is_empty()
  expect verdicts("{everyone} filter term = 'F' and fee is not null").is_empty()
  expect verdicts("{everyone} filter fee is not null filter term = 'F'").is_empty()
}

test "keeping only the padded rows leaves each student once" {
  expect grain("{everyone} filter fee is null") == ["student"]
  expect grain("{everyone} filter grade is null") == ["student", "enrollment (or none)"]
}

test "`filter exists` picks students without repeating them" {
  enrolled = "from students filter exists enrollments on student_id = id and term = 'F'"
  expect grain(enrolled) == ["student"]
  expect verdicts("{enrolled} group all with sum(tuition) as total") == [:accepted]
  expect mistake("{enrolled} select fee") == "`fee` isn't a column at this stage"
}

test "`filter exists` on a left join's right side drops the padded rows" {
  taught = "filter exists courses on courses.id {each("=", "<")} course_id"
  start = "from students left join enrollments on student_id = students.id"
  expect verdicts("{start} {taught}") == [:may_drop]
  expect verdicts("{start} group by students.id, course_id {taught}") == [:may_drop]
  expect verdicts("{start} filter exists visits on minutes = tuition and fee > 0") == [:may_drop]
}

test "`filter exists` isn't flagged if it's about the left side, or null is ruled out by name" {
  taught = "filter exists courses on courses.id = course_id"
  expect verdicts("{everyone} filter exists visits on visits.student_id = id").is_empty()
  expect verdicts("{everyone} {taught} and course_id is not null").is_empty()
  expect verdicts("{everyone} filter fee is not null {taught}").is_empty()
}

test "a column that found a match isn't null" {
  expect verdicts("""
    from students filter exists visits on visits.student_id = mentor_id
    join students as mentor on mentor.id = students.mentor_id
    """)
    .has(:keeps_all)
}

test "a left join is remembered when its report is joined to something else" {
  expect verdicts("""
    {everyone}
    report second from accounts join first on first.id = accounts.student_id dropping unmatched
    filter term = 'F'
    """)
    == [:may_drop]
}
