import ./campus { grain, verdicts }

fn is_sum_accepted(pipeline: Str) -> Bool {
  verdicts("{pipeline} group all with sum(tuition) as total") == [:accepted]
}

const with_majors = "from students join majors on student_id = id"

test "a conditional key is whole in a join that has its tests" {
  start = "from students {each("join", "left join")} majors on student_id = id"
  expect verdicts("{start} and is_primary = true")[0] == :matches_once
  expect is_sum_accepted("{start} and is_primary = true")
  expect verdicts("{start} {each("", "and is_primary = false", "and is_primary = 1")}")[0]
    == :may_repeat
}

test "the tests may come after the join" {
  start = "from students {each("join", "left join")} majors on student_id = id"
  later = each(
    "filter is_primary = true",
    "filter exists visits on minutes = tuition and is_primary = true",
    "join courses on courses.id = program_id and is_primary = true",
    "select tuition, is_primary as flag report second from first filter flag = true",
    "group by id, tuition, program_id, is_primary filter is_primary = true",
  )

  expect is_sum_accepted("{start} {later}")
}

test "a key needs all of its tests, which may come from different stages" {
  tables = "table t (a, b, c) key (a) where b = 1 and c > 2"
  expect grain("from t filter a = 0 and {each("b = 1", "c > 2")} {tables}") == ["row of t"]
  expect grain("from t filter b = 1 filter a = 0 and c > 2 {tables}").is_empty()
}

test "a later `is null` passes both the padded rows and those that the key holds for" {
  homes = "from students left join addresses on student_id = id and kind = 'home'"
  expect not is_sum_accepted(homes)
  expect is_sum_accepted("{homes} filter valid_to is null")
}

test "a left join's `on` speaks only of its matches" {
  start = "{with_majors} left join courses on courses.id = program_id and is_primary = true"
  expect not is_sum_accepted(start)
  expect is_sum_accepted("{start} filter credits is not null")
}

test "a test on a total, or on another use of the table, says nothing of these rows" {
  expect not is_sum_accepted("""
    {with_majors} group by id, tuition, program_id with max(is_primary) as flag filter flag = true
    """)
  expect not is_sum_accepted("""
    {with_majors} join majors as other on other.student_id = id and other.is_primary = true
    """)
}

test "rows that agree on a tested column needn't pass the test" {
  expect verdicts("{with_majors} group by is_primary with sum(tuition) as total") == [:inflated]
}

test "a comparison with another table's column shows that a column isn't null" {
  expect verdicts("""
    from students join cards on holder = id and issued < tuition
    table cards (holder, issued?) key (holder) where issued is not null
    """)[0]
    == :matches_once
}
