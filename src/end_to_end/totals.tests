// Totals with no `per`.
import server/scenarios { CommandResult, run_command }
import ../main { expect_result, with_tool }
import ./university { declarations }

test "an average of merged values gets a note, and still passes" with scenarios {
  reports = """
    table students (id, tuition) row student key (id)
    report rates
      from students
      group by tuition
      group all with avg(tuition) as mean, count(tuition) as n
    report unmerged
      from students
      group by id, tuition
      group all with avg(tuition) as mean
    """

  expected = """
    report rates (-)
      3 | from students
        |   one row per student
      4 | group by tuition
        |   one row per students.tuition
      5 | group all with avg(tuition) as mean, count(tuition) as n
        |   at most one row
        |   ok: avg(tuition) counts each student at most once
        |   note: avg(tuition) may leave some out, since an earlier grouping merged equal values of tuition
        |   ok: count(tuition) counts each student at most once

    report unmerged (-)
      7 | from students
        |   one row per student
      8 | group by id, tuition
        |   one row per student
      9 | group all with avg(tuition) as mean
        |   at most one row
        |   ok: avg(tuition) counts each student at most once

    2 reports checked: 0 inflated totals, 0 silent drops

    """

  with_tool(() => {
    expect run_command("-", input: reports) == CommandResult { stdout: expected }
  })
}

test "subtotals that overlap and subtotals that are inflated get different errors" with scenarios {
  reports = """
    report overlapping
      from enrollments join students on students.id = student_id
      group by course_id with sum(tuition) as t
      group all with sum(t) as total, avg(t) as usual
    report inflated
      from enrollments join students on students.id = student_id
      group by students.id with sum(tuition) as t
      group all with sum(t) as total
    """

  stdout = """
    report overlapping (r.joins)
      2 | from enrollments
        |   one row per enrollment
      2 | join students on students.id = student_id
        |   one row per enrollment
        |   each enrollment matches at most one row of students
        |   keeps every enrollment
        |   leaves out any row of students that matches nothing
      3 | group by course_id with sum(tuition) as t
        |   one row per enrollments.course_id
        |   ok: sum(tuition) counts each student at most once per group
      4 | group all with sum(t) as total, avg(t) as usual
        |   at most one row
        |   error: sum(t) may be inflated: it counts the same student once for each enrollments.course_id (line 3)
        |   help: these subtotals may overlap, so work out the total from the original rows
        |   ok: avg(t) counts each enrollments.course_id at most once

    report inflated (r.joins)
      6 | from enrollments
        |   one row per enrollment
      6 | join students on students.id = student_id
        |   one row per enrollment
        |   each enrollment matches at most one row of students
        |   keeps every enrollment
        |   leaves out any row of students that matches nothing
      7 | group by students.id with sum(tuition) as t
        |   one row per student
        |   error: sum(tuition) may be inflated: it counts the same student once for each enrollment (line 6)
        |   help: group the other side before joining it, or use `filter exists` if it only picks rows
      8 | group all with sum(t) as total
        |   at most one row
        |   error: sum(t) adds up values that may already count the same student more than once
        |   help: mend the earlier total

    2 reports checked: 3 inflated totals, 0 silent drops

    """

  expect_result(reports, CommandResult { exit_code: 1, stdout }, declarations)
}

test "a sum is traced through a `count(distinct)` and a `max`" with scenarios {
  reports = """
    report heads
      from enrollments
      group by course_id with count(distinct student_id) as n, min(fee) as low, max(fee) as high
      group all with sum(n) as students, sum(high) as fees
    """

  stdout = """
    report heads (r.joins)
      2 | from enrollments
        |   one row per enrollment
      3 | group by course_id with count(distinct student_id) as n, min(fee) as low, max(fee) as high
        |   one row per enrollments.course_id
      4 | group all with sum(n) as students, sum(high) as fees
        |   at most one row
        |   error: sum(n) may be inflated: it counts the same value of enrollments.student_id once for each enrollments.course_id (line 3)
        |   help: these subtotals may overlap, so work out the total from the original rows
        |   ok: sum(high) counts each enrollment at most once

    1 report checked: 1 inflated total, 0 silent drops

    """

  expect_result(reports, CommandResult { exit_code: 1, stdout }, declarations)
}
