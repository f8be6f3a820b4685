// Totals with no `per`.
import server/scenarios { CommandResult, run_command }
import ../main { with_tool }

test "an average of merged values gets a note, and still passes" with scenarios {
  reports = """
    table students (id, tuition) row student key (id)
    report rates
      from students
      group by tuition
      group all with avg(tuition) as mean, count(tuition) as n
    report unmerged
      from students
      group by id, tuition
      group all with avg(tuition) as mean
    """

  expected = """
    report rates (-)
      3 | from students
        |   one row per student
      4 | group by tuition
        |   one row per students.tuition
      5 | group all with avg(tuition) as mean, count(tuition) as n
        |   at most one row
        |   ok: avg(tuition) counts each student at most once
        |   note: avg(tuition) may leave some out, since an earlier grouping merged equal values of tuition
        |   ok: count(tuition) counts each student at most once

    report unmerged (-)
      7 | from students
        |   one row per student
      8 | group by id, tuition
        |   one row per student
      9 | group all with avg(tuition) as mean
        |   at most one row
        |   ok: avg(tuition) counts each student at most once

    2 reports checked: 0 inflated totals, 0 silent drops

    """

  with_tool(() => {
    expect run_command("-", input: reports) == CommandResult { stdout: expected }
  })
}
