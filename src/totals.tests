import ./campus { last_stage, mistake, said, verdicts }

const enrolled = "from students join enrollments on student_id = id"

test "tuition that's added up after a join to courses is inflated" {
  expect said(
    "from students\njoin enrollments on student_id = id\ngroup all with sum(tuition) as t",
    :inflated,
  ) == "sum(tuition) may be inflated: it counts the same student once for each enrollment (line 2)"
  expect verdicts(
    "from enrollments join students on student_id = id group by term with sum(tuition) as t"
  ) == [:inflated]
}

test "each aggregate is judged by its own column" {
  expect verdicts("{enrolled} group by department_id with sum(fee) as a, sum(tuition) as b")
    == [:accepted, :inflated]
}

test "a repeated value is fine if its repeats fall in different groups, or are filtered out" {
  expect said("{enrolled} group by course_id, term with sum(tuition) as t", :accepted)
    == "sum(tuition) counts each student at most once per group"
  expect verdicts("{enrolled} filter term = 'F' group by course_id with sum(tuition) as t")
    == [:accepted]
  expect verdicts("{enrolled} group by course_id with sum(tuition) as t") == [:inflated]
  expect verdicts("{enrolled} group by id with sum(tuition) as t") == [:inflated]
}

test "two joins that fan out inflate each other" {
  expect verdicts(
    "{enrolled} join visits on visits.student_id = id group by id with sum(fee) as f, sum(minutes) as m"
  ) == [:inflated, :inflated]
}

test "averages and counts of a column are checked, and repeats don't matter to the rest" {
  expect verdicts("{enrolled} group all with {each("avg", "count")}(tuition) as t") == [:inflated]
  expect verdicts("{enrolled} group all with min(id) as a, max(id) as b, count(distinct id) as c")
    .is_empty()
  expect said("{enrolled} group all with count(*) as n", :accepted)
    == "count(*) counts each enrollment once"
}

test "subtotals that overlap can be averaged, but not added up" {
  subtotal = each("sum(tuition)", "max(tuition)", "count(id)", "count(distinct id)")
  by_class = "{enrolled} group by course_id, term with {subtotal} as t"
  expect verdicts("{by_class} group all with sum(t) as a, avg(t) as b, count(t) as c")
    == [:inflated, :accepted, :accepted]
}

test "subtotals that don't overlap can be added up" {
  subtotal = each("sum(fee)", "count(*)", "count(grade)", "count(distinct course_id)")
  expect verdicts(
    "{enrolled} group by course_id, term with {subtotal} as t group by term with sum(t) as u"
  ) == [:accepted]
}

test "grouping back to one row per student undoes the repeats" {
  expect verdicts("{enrolled} group by id, tuition group all with sum(tuition) as t") == [:accepted]
  expect verdicts("{enrolled} group by id with max(tuition) as t group all with sum(t) as u")
    == [:accepted]
  expect verdicts("{enrolled} group by id, tuition, term group all with sum(tuition) as t")
    == [:inflated]
}

test "an inflated total stays inflated" {
  by_student = "{enrolled} group by id with sum(tuition) as t"
  expect verdicts("{by_student} group all with sum(t) as u") == [:inflated]
  expect verdicts("{by_student} group by id with max(t) as u group all with sum(u) as v")
    == [:inflated]
}

test "merging equal amounts inflates nothing, but gets a note" {
  expect verdicts("{enrolled} group by tuition group all with sum(tuition) as t")
    == [:accepted, :merged]
}

test "grouping by a key that may be null merges no values" {
  expect verdicts("from students group by email group all with sum(email) as t") == [:accepted]
}

test "counts that a left join brought in can be added up" {
  expect verdicts("""
    from enrollments group by student_id with count(*) as n
    report second from students left join first on student_id = id group all with sum(n) as total
    """)
    == [:accepted]
}

test "`count(*)` says when it also counts a row that has no student" {
  classes = "from courses left join enrollments on course_id = courses.id"
  expect said(
    """
      {classes} left join students on students.id = student_id
      group by students.id group all with count(*) as n
      """,
    :accepted,
  ) == "count(*) counts each student (or none) once"
  expect said("{classes} group by courses.id with count(*) as n", :accepted)
    == "count(*) counts each combination of course and enrollment (or none) once"
}

const taken = "from enrollments join courses on id = course_id"
const takes_unmatched = "may be inflated: it takes values from rows with no match in enrollments"

test "`per` judges a value as if each of those rows held its own" {
  total = "{each("sum", "avg")}(credits per enrollments)"
  expect said("{taken} group by term with {total} as t", :accepted)
    == "{total} counts each enrollment at most once per group"
  expect said(
    "{taken} join majors on majors.student_id = enrollments.student_id group all with {total} as t",
    :inflated,
  ) == "{total} may be inflated: it counts the same enrollment once for each major (line 1)"
  expect verdicts("{taken} group all with sum(fee) as a, sum(fee per courses) as b")
    == [:accepted, :inflated]
}

test "`per` takes a name that this report has given a `from` or a join since its last grouping" {
  before = each(
    "from courses",
    "from enrollments as e join courses on id = course_id",
    "from courses filter exists enrollments on course_id = id",
    "{taken} group by student_id, course_id, term, credits",
    "{taken} report second from first",
  )

  expect mistake("{before} group all with sum(credits per enrollments) as t")
    == "`enrollments` isn't the name of a `from` or a join since this report's start or last grouping"
}

test "a `select` hides no name from `per`, and the later of two is meant" {
  hidden = "from courses as x select id as n, credits as c"
  total = "on course_id = n group all with sum(c per x) as t"
  expect verdicts("{hidden} join enrollments {total}") == [:inflated]
  expect said("{hidden} join enrollments as x {total}", :accepted)
    == "sum(c per x) counts each enrollment at most once"
}

test "only `sum` and `avg` take `per`, which isn't reserved" {
  opening = each("count(fee", "count(*", "count(distinct fee", "min(fee", "max(fee")
  expect mistake("{taken} group all with {opening} per enrollments) as t")
    == "only `sum` and `avg` take `per`"
  expect mistake("{taken} group all with sum(fee per) as t")
    == "expected a table or a report, but found `)`"
  expect verdicts("from courses as per select id as per group all with sum(per per per) as per")
    == [:accepted]
}

test "`per` calls an earlier report's rows what `count(*)` does" {
  (report, noun) = each(
    ("from visits select minutes as n", "row of visits"),
    ("from visits group all with count(*) as n", "row"),
    ("{taken} group by id, term with count(*) as n", "combination of course and enrollments.term"),
    (
      "from courses left join enrollments on course_id = id select credits as n",
      "combination of course and enrollment (or none)",
    ),
  )

  expect said(
    "{report} report second from first as f group all with count(*) as a, sum(n per f) as b",
    :accepted,
  ) == "count(*) counts each {noun} once\nsum(n per f) counts each {noun} at most once"
}

test "rows that a left join padded aren't taken for one row of that side" {
  hours = """
    from courses left join enrollments on course_id = id
    group by department_id with sum(credits per enrollments) as t
    """

  expect said(hours, :inflated) == "sum(credits per enrollments) {takes_unmatched}"
  expect verdicts("{hours} group all with sum(t) as u") == [:accepted]
}

test "`per` lets subtotals overlap, but doesn't mend one that's inflated" {
  totals = "report second from first group all with sum(t per first) as a, avg(t per first) as b"
  expect verdicts("{enrolled} group by course_id, term with sum(tuition) as t {totals}")
    == [:accepted, :accepted]

  inflated = "{enrolled} group by course_id with sum(tuition) as t {totals}"
  expect verdicts(inflated) == [:inflated, :accepted]
  expect said(inflated, :inflated)
    == "sum(t per first) adds up values that may already count the same student more than once"
  expect verdicts("{inflated} group all with sum(b) as c") == [:inflated]
}

test "`per` keeps the note about merged values" {
  expect said(
    "from courses group by credits join visits on minutes = credits group all with sum(credits per visits) as t",
    :merged,
  )
    == "sum(credits per visits) may leave some out, since an earlier grouping merged equal values of credits"
}

// A department with two empty courses has its budget in two rows that have no enrollment.
const offered = """
  from courses join departments on departments.id = department_id
  left join enrollments on course_id = courses.id
  """

test "`per` doesn't excuse a repeat in rows that have no match in that side" {
  total = "sum(budget per enrollments)"
  expect said("{offered} group all with {total} as t", :inflated)
    == "{total} may be inflated: it counts the same department again in a row with no match in enrollments"
  expect verdicts("{offered} filter term is not null group all with {total} as t") == [:accepted]
  expect said("{offered} group by courses.id with {total} as t", :inflated)
    == "{total} {takes_unmatched}"
  expect said("{offered} group all with avg(budget per enrollments) as t", :inflated)
    == "avg(budget per enrollments) {takes_unmatched}"
}

test "a value that's null wherever there's no match isn't repeated there" {
  expect verdicts("""
    from students left join enrollments on student_id = students.id
    left join courses on courses.id = course_id
    group all with sum(credits per enrollments) as t
    """)
    == [:accepted]
}

test "a value that's only in rows that were promised a match is taken from no other" {
  chained = """
    from students left join enrollments on student_id = students.id
    left join courses on courses.id = course_id
    """

  total = "group by students.id, term with {each("sum", "avg")}(fee per courses) as t"
  expect verdicts("{chained} {total}") == [:accepted]
  expect verdicts("{chained} and grade is not null filter grade > 0 {total}") == [:accepted]
  missing = each("credits > 0", "fee > 0", "grade is not null")
  expect verdicts("{chained} and {missing} {total}") == [:inflated]
}

test "no subtotal hides a repeat in rows that have no match" {
  by_course = "{offered} group by courses.id as c with sum(budget per enrollments) as t"
  between = each(
    "",
    "group by c with max(t) as t",
    "group by c with sum(t) as t",
    "report second from courses left join first on c = id",
  )

  expect said("{by_course} {between} group all with sum(t) as u", :inflated)
    == "sum(t) may be inflated: it counts the same department again in a row with no match in enrollments"
  expect verdicts("{by_course} {between} group by c with sum(t) as u") == [:accepted]
  expect verdicts(
    "{offered} group all with avg(budget per enrollments) as t group all with sum(t) as u"
  ) == [:inflated]
}

test "the help for a total with `per` fits the kind of repeat" {
  majored = "{taken} join majors on majors.student_id = enrollments.student_id"
  hours = "with sum(credits per enrollments) as t"
  (pipeline, help) = each(
    (
      "{majored} group all {hours}",
      "group the other side before joining it, or use `filter exists` if it only picks rows",
    ),
    (
      "{majored} group by program_id {hours} group all with sum(t) as u",
      "these subtotals may overlap, so work out the total from the original rows",
    ),
    (
      "{offered} group all with sum(budget per enrollments) as t",
      "`per enrollments` doesn't cover those rows, so filter them out first with an `is not null` test",
    ),
  )

  expect last_stage(pipeline).remarks[0].help == "{help}"
}
