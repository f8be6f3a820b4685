import ./campus { grain, listed }

test "a key determines the row, unless it's hidden or may be null" {
  expect listed("from students") == ["students.id -> the whole row"]
  expect listed("from students select email, tuition").is_empty()
  expect listed("from visits").is_empty()
}

test "a key that may be null counts once a filter rules null out" {
  test_of_email = each("is not null", "!= ''", "in ('a', 'b')", ">= students.id")
  expect listed("from students filter email {test_of_email} select email, tuition")
    == ["students.email -> the whole row"]
}

test "a constant shortens a key, and a range doesn't" {
  expect listed("from enrollments filter term = '2026F' and course_id > 7") == [
    "(constant) -> enrollments.term",
    "enrollments.student_id, enrollments.course_id -> the whole row",
  ]
}

test "a conditional key is listed once the rows pass its tests" {
  expect listed("from addresses")
    == ["addresses.student_id, addresses.kind, addresses.valid_from -> the whole row"]
  expect listed("from addresses filter valid_to is null")
    .has("addresses.student_id, addresses.kind -> the whole row")
  expect listed("from visits left join addresses on valid_to is null and state = minutes")
    .any(line => line.starts_with("addresses.student_id, addresses.kind -> addresses.valid_from"))
}

test "equal columns determine each other" {
  expect listed("from visits filter minutes = student_id")
    == ["visits.student_id -> visits.minutes", "visits.minutes -> visits.student_id"]
}

test "fixing a whole key leaves at most one row, but many rows may have null in it" {
  expect grain("from students filter id = 7").is_empty()
  expect grain("from students filter email = 'a'").is_empty()
  expect grain("from students filter email is null") == ["student"]
}
