import ./campus { grain, listed, verdicts }

const everyone = "from students left join enrollments on student_id = id"

test "a student who matches nothing still has a row" {
  expect grain(everyone) == ["student", "enrollment (or none)"]
  expect grain("{everyone} filter fee is not null") == ["enrollment"]
}

test "a left join on a whole key never repeats rows, even if the key may be null" {
  expect verdicts("from visits left join students on students.email = visits.email")
    == [:matches_once, :keeps_all, :leaves_out]
  expect verdicts("{everyone} and course_id = 7 and term = 'F'")
    == [:matches_once, :keeps_all, :leaves_out]
  expect verdicts("{everyone} and course_id = 7") == [:may_repeat, :keeps_all, :leaves_out]
}

test "padded rows add nothing to the right side's total, and the left side still repeats" {
  expect verdicts("{everyone} group all with sum(fee) as a, sum(tuition) as b")
    == [:accepted, :inflated]
}

test "a left join's conditions don't hold of padded rows" {
  expect listed("{everyone} and term = 'F' and id = 7 select id, student_id, term") == [
    "students.id -> enrollments.student_id, enrollments.term",
    "enrollments.student_id -> enrollments.term",
    "enrollments.term -> enrollments.student_id",
  ]
}

test "a padded row can look like a matched one that has nulls" {
  expect listed("""
    from students filter id = 7
    report second from visits left join first on id = student_id select mentor_id, tuition
    """)
    == ["first.tuition -> first.mentor_id"]
}
