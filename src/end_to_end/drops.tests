// Joins and filters that may lose the report's own rows.
import server/scenarios { CommandResult, run_command }
import ../main { expect_result, with_tool }
import ./university { declarations }

test "a `filter exists` that loses the students without aid exits with 1" with scenarios {
  report = """
    table aid (student_id, term_id) table terms (id) key (id)
    report aided from students left join aid on aid.student_id = students.id
    filter exists terms on terms.id = aid.term_id
    """

  with_tool(() => {
    result = run_command("tables -", input: report)
    expect result.exit_code == 1 and result.stdout.contains("0 inflated totals, 1 silent drop")
    expect result.stdout.contains("the rows that the left join kept with no match in aid")
    expect result.stdout.contains("help: filter that side in a report of its own before joining it")
  })
}

test "a left join's test on its left side alone promises a later join nothing" with scenarios {
  report = """
    table students (id, program_id) row student key (id)
    table requests (id, student_id, wish_id) row request key (id)
    table programs (id) row program key (id)
    table aid (student_id) row award key (student_id)
    relationship students (program_id) -> programs (id)
    relationship requests (student_id) -> students (id)
    report wishes
      from requests
      join students on students.id = requests.student_id
      left join aid on aid.student_id = students.id and requests.wish_id = students.program_id
      join programs on programs.id = requests.wish_id
    """

  expected = """
    -:11:3: warning: silently drops any request with no match in programs: no relationship promises one
    1 report checked: 0 inflated totals, 1 silent drop

    """

  with_tool(() => {
    expect run_command("-q -", input: report) == CommandResult { exit_code: 1, stdout: expected }
  })
}

test "a joined report's `is not null` on its link loses no student" with scenarios {
  text = """
    table programs (id, code?, name?) row program key (id) key (code)
    table students (id, program_code, home_id) row student key (id)
    relationship students (program_code) -> programs (code)
    relationship students (home_id) -> programs (id)
    report coded
      from programs
      filter code is not null
    report roster
      from students
      join coded on code = program_code
    report by_another_link
      from students
      join coded on coded.id = home_id
    report named
      from programs
      filter code is not null and name is not null
    report short_roster
      from students
      join named on code = program_code
    """

  stdout = """
    r.joins:13:3: warning: silently drops any student with no match in coded: coded may have lost the row that would match
    r.joins:19:3: warning: silently drops any student with no match in named: named may have lost the row that would match
    5 reports checked: 0 inflated totals, 2 silent drops

    """

  expect_result(text, CommandResult { exit_code: 1, stdout }, options: "-q")
}

test "a `filter` and a `filter exists` that undo a left join each get their own help"
    with scenarios {
  reports = """
    report cheap
      from students
      left join enrollments on student_id = students.id
      filter fee < 100
    report taught
      from students
      left join enrollments on student_id = students.id
      filter exists courses on courses.id = course_id
    """

  stdout = """
    report cheap (r.joins)
      2 | from students
        |   one row per student
      3 | left join enrollments on student_id = students.id
        |   one row per student and enrollment (or none)
        |   may repeat each student, since a key of enrollments also needs course_id
        |   keeps every student
      4 | filter fee < 100
        |   one row per enrollment
        |   warning: silently drops the rows that the left join kept with no match in enrollments: a comparison with null never passes
        |   help: move the condition into the join's `on`, or add an `is not null` test if that's intended

    report taught (r.joins)
      6 | from students
        |   one row per student
      7 | left join enrollments on student_id = students.id
        |   one row per student and enrollment (or none)
        |   may repeat each student, since a key of enrollments also needs course_id
        |   keeps every student
      8 | filter exists courses on courses.id = course_id
        |   one row per enrollment
        |   warning: silently drops the rows that the left join kept with no match in enrollments: a comparison with null never passes
        |   help: filter that side in a report of its own before joining it, or add an `is not null` test if that's intended

    2 reports checked: 0 inflated totals, 2 silent drops

    """

  expect_result(reports, CommandResult { exit_code: 1, stdout }, declarations)
}
