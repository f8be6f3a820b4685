import ./campus { grain, listed, mistake, said, verdicts }

fn matches_once(pipeline: Str) -> Bool { verdicts(pipeline).has(:matches_once) }

test "a join on a whole key keeps what a row stands for" {
  pipeline = "from enrollments join courses on courses.id = course_id"
  expect grain(pipeline) == ["enrollment"]
  expect said(pipeline, :matches_once) == "each enrollment matches at most one row of courses"
  expect listed(pipeline)
    .has("enrollments.course_id -> courses.id, courses.department_id, courses.credits")
}

test "a key that may be null is whole in a join, since null matches nothing" {
  expect matches_once("from visits join students on students.email = visits.email")
}

test "a join on part of a key may repeat rows, and names what's missing" {
  pipeline = "from students join enrollments on student_id = id"
  expect grain(pipeline) == ["enrollment"]
  expect said(pipeline, :may_repeat)
    == "may repeat each student, since a key of enrollments also needs course_id and term"
}

test "constants can complete a key, and other comparisons can't" {
  start = "from students join enrollments on student_id = id and course_id = 7"
  expect matches_once("{start} and term = 'F'")
  expect not matches_once(
    "{start} and {each("term >= 'F'", "term in ('F', 'S')", "term = term", "term = fee")}"
  )
}

test "a list of one constant completes a key, just as `=` does" {
  pipeline = "from students join enrollments on student_id = id and course_id = 7 and term in ('F')"
  expect matches_once(pipeline)
  expect verdicts("{pipeline} group all with sum(tuition) as total") == [:accepted]
}

test "a later filter can complete the key" {
  expect grain(
    "from students join enrollments on student_id = id filter course_id = 7 and term = 'F'"
  ) == ["student"]
}

test "a table without a key may repeat rows, even if all of its columns are matched" {
  pipeline = "from visits as a join visits on a.student_id = visits.student_id"
    + " and a.email = visits.email and a.minutes = visits.minutes"
  expect said(pipeline, :may_repeat)
    == "may repeat each row of a, since the join covers no key of visits"
}

test "a table that's joined to itself is two sets of rows" {
  expect grain("from students join students as mentor on mentor.id = students.mentor_id")
    == ["student"]
  expect grain("from students join students as peer on peer.department_id = students.department_id")
    == ["student", "student as peer"]
  expect mistake("from students join students on id = id").starts_with("`students` is already in")
  expect mistake("from students join courses on id = 1")
    == "`id` could be students.id or courses.id"
}

fn why_repeated(pipeline: Str) -> Text { said(pipeline, :may_repeat).cut_text("since ").1 else "" }

test "a join that would be safe but for a key's condition says so" {
  expect said("from students join majors as m on student_id = id", :may_repeat)
    == "may repeat each student, since a key of m only holds where is_primary = true"
  expect why_repeated("""
    from students left join majors on student_id = id select id as sid, program_id
    report second from accounts join first on sid = student_id
    """)
    == "a key of first only holds where is_primary = true"
}

test "the condition that's named is all of the first key's that would do" {
  expect why_repeated("""
    from students join t on a = id and d = 1
    table t (a, b, c, d) key (b) where c=1 key (a) where t.c=1 and d in (1,2) key (a) where c = 1
    """)
    == "a key of t only holds where t.c=1 and d in (1,2)"
}

test "part of a conditional key is only named once its tests pass" {
  start = "from students join addresses on student_id = id"
  expect why_repeated(start) == "a key of addresses also needs kind and valid_from"
  expect why_repeated("{start} and valid_to is null") == "a key of addresses also needs kind"
  expect why_repeated("from students join t on a = id table t (a, b, c) key (a, b) where c = 1")
    == "the join covers no key of t"
}

test "part of a conditional key is named even if a left join in the report may have padded it" {
  expect why_repeated("""
    from students left join addresses on student_id = id and valid_to is null
    select id, student_id as sid, kind
    report second from courses join first on kind is null
    """)
    == "a key of first also needs sid"
}

fn subset(names: [Text], bits: Int) -> List<Text> {
  names.filter_map(name => if ((bits >> try names.find(name)) & 1) == 1 { name } else { none })
}

test "of all joins between columns, just those that cover a key are safe" {
  names: List<Text> = ["a", "b", "c"]
  keys = [subset(names, each(1..8)), subset(names, each(1..8))]
  for bits in 1..8 {
    matched = subset(names, bits)
    on = matched.map(name => "x.{name} = y.{name}").join(" and ")
    covers_key = keys.any(key => key.all(name => matched.has(name)))
    for join in ["join", "left join"] {
      for columns in ["a, b, c", "a?, b?, c?"] {
        expect covers_key == matches_once("""
          from x {join} y on {on}
          table x ({columns})
          table y ({columns}) key ({keys[0].join(", ")}) key ({keys[1].join(", ")})
          """)
      }
    }
  }
}
