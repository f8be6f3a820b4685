// Joins that lose rows of the joined side just because a link may be null.
import server/scenarios { CommandResult, run_command }
import ../main { expect_result, with_tool }

test "a headcount that loses the students without a program is a silent drop" with scenarios {
  report = """
    report heads
      from programs
      left join students on students.program_id = programs.id
      group by programs.id with count(students.id) as n
    """

  expected = """
    report heads (-)
      2 | from programs
        |   one row per program
      3 | left join students on students.program_id = programs.id
        |   one row per program and student (or none)
        |   may repeat each program, since the join covers no key of students
        |   keeps every program
        |   warning: silently drops any row of students that matches nothing: students.program_id may be null
        |   help: start the report from that side, or add an `is not null` test to the `on` if that's intended
      4 | group by programs.id with count(students.id) as n
        |   one row per program
        |   ok: count(students.id) counts each student at most once per group

    1 report checked: 0 inflated totals, 1 silent drop

    """

  with_tool(() => {
    expect run_command("programs -", input: report)
      == CommandResult { exit_code: 1, stdout: expected }
  })
}

test "each kind of join is flagged if a null loses rows of the joined side" with scenarios {
  reports = """
    report both_sides
      from programs
      join students as s on programs.id = s.program_id
    report only_programs_may_go
      from programs
      join students on students.program_id = programs.id dropping unmatched
    report active
      from programs
      left join students on status = 'active' and students.program_id = programs.id
    report per
      from students
      group by program_id with count(*) as n
    report named
      from programs
      left join per on per.program_id = programs.id
    table rooms (hall, number) row room key (hall, number)
    table residents (id, hall?, number?) row resident key (id)
    relationship residents (hall, number) -> rooms (hall, number)
    report neither_tested
      from rooms
      left join residents as r on r.number = rooms.number and r.hall = rooms.hall
    report one_tested
      from rooms
      left join residents as r on r.number = rooms.number and r.hall = rooms.hall and r.number is not null
    """

  expected = """
    -:3:3: warning: silently drops any program with no match in s: no relationship promises one
    -:3:3: warning: silently drops any row of s that matches nothing: s.program_id may be null
    -:6:3: warning: silently drops any row of students that matches nothing: students.program_id may be null
    -:9:3: warning: silently drops any row of students that matches nothing: students.program_id may be null
    -:15:3: warning: silently drops any row of per that matches nothing: per.program_id may be null
    -:21:3: warning: silently drops any row of r that matches nothing: r.number may be null
    -:24:3: warning: silently drops any row of r that matches nothing: r.hall may be null
    7 reports checked: 0 inflated totals, 7 silent drops

    """

  with_tool(() => {
    expect run_command("-q programs -", input: reports)
      == CommandResult { exit_code: 1, stdout: expected }
  })
}

test "the joined side isn't flagged if its nulls are ruled out, or aren't the only doubt"
    with scenarios {
  reports = """
    report intended
      from programs
      left join students on students.program_id = programs.id and students.program_id is not null
    report some_programs
      from programs
      left join students on students.program_id = programs.id and students.program_id in (1, 2)
    report declared
      from students
      filter program_id is not null
    report filtered_first
      from programs
      left join declared on declared.program_id = programs.id
    report never_null
      from programs
      left join students on students.home_id = programs.id
    report one_program
      from programs
      filter name = 'Law'
      left join students on students.program_id = programs.id
    report in_use
      from programs
      filter exists students on students.program_id = programs.id
    report no_relationship
      from programs
      left join students on students.program_id = programs.name
    table enrollments (student_id, course_id) key (student_id, course_id)
    relationship enrollments (student_id) -> students (id)
    report lookup
      from enrollments
      join students on students.id = enrollments.student_id
    """

  with_tool(() => {
    expect run_command("-q programs -", input: reports)
      == CommandResult { stdout: "9 reports checked: 0 inflated totals, 0 silent drops\n" }
  })
}

test "adding the `is not null` that the help asks for brings no new warning" with scenarios {
  reports = """
    relationship programs (id) -> students (program_id)
    report before_the_help
      from programs
      join students on students.program_id = programs.id
    report after_the_help
      from programs
      join students on students.program_id = programs.id and students.program_id is not null
    """

  expected = """
    -:4:3: warning: silently drops any row of students that matches nothing: students.program_id may be null
    2 reports checked: 0 inflated totals, 1 silent drop

    """

  with_tool(() => {
    expect run_command("-q programs -", input: reports)
      == CommandResult { exit_code: 1, stdout: expected }
  })
}

test "`is not null` on the report's own link doesn't say that students may go" with scenarios {
  text = """
    table programs (id, code?, name?) row program key (id) key (code)
    table students (id, program_code?) row student key (id)
    relationship students (program_code) -> programs (code)
    report filtered
      from programs
      filter code is not null
      left join students on program_code = code
    report tested_in_on
      from programs
      left join students on program_code = code and code is not null
    report named_programs
      from programs
      filter name is not null
      left join students on program_code = code
    report intended
      from programs
      filter code is not null
      left join students on program_code = code and program_code is not null
    """

  stdout = """
    r.joins:7:3: warning: silently drops any row of students that matches nothing: students.program_code may be null
    r.joins:10:3: warning: silently drops any row of students that matches nothing: students.program_code may be null
    4 reports checked: 0 inflated totals, 2 silent drops

    """

  expect_result(text, CommandResult { exit_code: 1, stdout }, options: "-q")
}

test "an `on` that equates a column with two others means the same in either order" with scenarios {
  text = """
    table programs (id) row program key (id)
    table students (id, program_id, first_choice) row student key (id)
    table offers (student_id, program_id) row offer key (student_id, program_id)
    relationship students (program_id) -> programs (id)
    report placed
      from students
      left join offers on student_id = students.id
        and offers.program_id = first_choice
        and offers.program_id = students.program_id
      select students.id, offers.program_id
    report headcount
      from programs
      left join placed on placed.program_id = programs.id
    report swapped
      from students
      left join offers on student_id = students.id
        and offers.program_id = students.program_id
        and offers.program_id = first_choice
      select students.id, offers.program_id
    report same_headcount
      from programs
      left join swapped on swapped.program_id = programs.id
    report sure_to_match
      from students
      join offers on student_id = students.id
        and offers.program_id = first_choice
        and offers.program_id = students.program_id dropping unmatched
      join programs on programs.id = offers.program_id
    """

  stdout = """
    r.joins:13:3: warning: silently drops any row of placed that matches nothing: placed.program_id may be null
    r.joins:22:3: warning: silently drops any row of swapped that matches nothing: swapped.program_id may be null
    5 reports checked: 0 inflated totals, 2 silent drops

    """

  expect_result(text, CommandResult { exit_code: 1, stdout }, options: "-q")
}

test "a null link is flagged after a join whose `on` has the relationship's own test"
    with scenarios {
  text = """
    table colleges (id, name) row college key (id)
    table programs (id, college_id, is_current, level) row program key (id) where is_current = true
    table students (id, program_id?) row student key (id)
    relationship programs (college_id) -> colleges (id)
    relationship students (program_id) -> programs (id) where is_current = true
    report headcount
      from colleges
      join programs on college_id = colleges.id and is_current = true dropping unmatched
      left join students on program_id = programs.id
    report every_college
      from colleges
      left join programs on college_id = colleges.id and is_current = true
      left join students on program_id = programs.id
    report graduate_programs
      from colleges
      left join programs on college_id = colleges.id and is_current = true and level = 'graduate'
      left join students on program_id = programs.id
    report one_college
      from colleges
      left join programs on college_id = colleges.id and is_current = true and name = 'Law'
      left join students on program_id = programs.id
    report intended
      from colleges
      left join programs on college_id = colleges.id and is_current = true
      left join students on program_id = programs.id and program_id is not null
    """

  stdout = """
    r.joins:9:3: warning: silently drops any row of students that matches nothing: students.program_id may be null
    r.joins:13:3: warning: silently drops any row of students that matches nothing: students.program_id may be null
    5 reports checked: 0 inflated totals, 2 silent drops

    """

  expect_result(text, CommandResult { exit_code: 1, stdout }, options: "-q")
}

test "a null link is flagged when its two columns come from two tables" with scenarios {
  text = """
    table colleges (id, parent_id) row college key (id)
    table programs (college_id, code) row program key (college_id, code)
    table students (id, college_id, program_code?) row student key (id)
    relationship programs (college_id) -> colleges (id)
    relationship students (college_id, program_code) -> programs (college_id, code)
    report headcount
      from colleges
      left join programs on programs.college_id = colleges.id
      left join students on students.college_id = colleges.id and program_code = code
      group by colleges.id, code with count(students.id) as students
    report same_rows
      from colleges
      left join programs on programs.college_id = colleges.id
      left join students on students.college_id = programs.college_id and program_code = code
    report another_link
      from colleges
      left join programs on programs.college_id = colleges.id
      left join students on students.college_id = colleges.parent_id and program_code = code
    """

  stdout = """
    r.joins:9:3: warning: silently drops any row of students that matches nothing: students.program_code may be null
    r.joins:14:3: warning: silently drops any row of students that matches nothing: students.program_code may be null
    3 reports checked: 0 inflated totals, 2 silent drops

    """

  expect_result(text, CommandResult { exit_code: 1, stdout }, options: "-q")
}
