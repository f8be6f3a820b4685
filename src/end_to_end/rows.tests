// What a row is said to stand for, and which of its columns determine which others.
import server/scenarios { CommandResult, run_command, write_file }
import ../main { expect_result, with_tool }
import ./university { declarations }

test "a row's name changes at a join that gives it to another column" with scenarios {
  text = """
    table staff (id, manager_id) row employee key (id)
    relationship staff (manager_id) -> staff (id)
    report teams
      from staff
      group by manager_id with count(*) as size
    report managers
      from teams
      join staff on staff.id = teams.manager_id
      select staff.id, staff.manager_id, size
      group all with count(*) as n
    """

  stdout = """
    report teams (r.joins)
      4 | from staff
        |   one row per employee
      5 | group by manager_id with count(*) as size
        |   one row per staff.manager_id
        |   ok: count(*) counts each employee once

    report managers (r.joins)
       7 | from teams
         |   one row per staff.manager_id
       8 | join staff on staff.id = teams.manager_id
         |   one row per teams.manager_id
         |   each teams.manager_id matches at most one row of staff
         |   keeps every teams.manager_id
         |   leaves out any row of staff that matches nothing
       9 | select staff.id, staff.manager_id, size
         |   one row per teams.manager_id
      10 | group all with count(*) as n
         |   at most one row
         |   ok: count(*) counts each teams.manager_id once

    2 reports checked: 0 inflated totals, 0 silent drops

    """

  expect_result(text, CommandResult { exit_code: 0, stdout })
}

test "a group's name follows its column through a `select`, and is marked once that's hidden"
    with scenarios {
  reports = """
    report renamed
      from enrollments
      group by course_id as c with count(*) as n
      select c as course, n as c
    report hidden
      from enrollments
      group by course_id as c with count(*) as n
      group by n as c with count(*) as courses
    """

  stdout = """
    report renamed (r.joins)
      2 | from enrollments
        |   one row per enrollment
      3 | group by course_id as c with count(*) as n
        |   one row per c
        |   ok: count(*) counts each enrollment once
      4 | select c as course, n as c
        |   one row per course

    report hidden (r.joins)
      6 | from enrollments
        |   one row per enrollment
      7 | group by course_id as c with count(*) as n
        |   one row per c
        |   ok: count(*) counts each enrollment once
      8 | group by n as c with count(*) as courses
        |   one row per c
        |   ok: count(*) counts each earlier c once

    2 reports checked: 0 inflated totals, 0 silent drops

    """

  expect_result(reports, CommandResult { exit_code: 0, stdout }, declarations)
}

test "a row of a table with no key, or of a self-join, has a name" with scenarios {
  reports = """
    report visited
      from students
      left join visits on student_id = students.id
      group all with count(*) as n, sum(minutes) as minutes
    report peers
      from students
      join students as peer on peer.tuition = students.tuition
    """

  stdout = """
    report visited (r.joins)
      2 | from students
        |   one row per student
      3 | left join visits on student_id = students.id
        |   one row per student and row of visits (or none)
        |   may repeat each student, since the join covers no key of visits
        |   keeps every student
        |   leaves out any row of visits that matches nothing
      4 | group all with count(*) as n, sum(minutes) as minutes
        |   at most one row
        |   ok: count(*) counts each combination of student and row of visits (or none) once
        |   ok: sum(minutes) counts each row of visits at most once

    report peers (r.joins)
      6 | from students
        |   one row per student
      7 | join students as peer on peer.tuition = students.tuition
        |   one row per student and student as peer
        |   may repeat each student, since the join covers no key of peer
        |   keeps every student

    2 reports checked: 0 inflated totals, 0 silent drops

    """

  expect_result(reports, CommandResult { exit_code: 0, stdout }, declarations)
}

test "--dependencies lists constants, and a key once it can't be null" with scenarios {
  reports = """
    report one_course
      from enrollments
      filter course_id = 7
    report reachable
      from students
      select email, tuition
      filter email is not null
    """

  stdout = """
    report one_course (r.joins)
      2 | from enrollments
        |   one row per enrollment
        |   enrollments.student_id, enrollments.course_id -> the whole row
      3 | filter course_id = 7
        |   one row per enrollment
        |   (constant) -> enrollments.course_id
        |   enrollments.student_id -> the whole row

    report reachable (r.joins)
      5 | from students
        |   one row per student
        |   students.id -> the whole row
      6 | select email, tuition
        |   one row per student
      7 | filter email is not null
        |   one row per student
        |   students.email -> the whole row

    2 reports checked: 0 inflated totals, 0 silent drops

    """

  expect_result(reports, CommandResult { exit_code: 0, stdout }, declarations, options: "-d")
}

test "a constant that's listed twice only fixes a column if its quotes are the same"
    with scenarios {
  reports = """
    # One student
    report one
      from students
      filter email in ('x', 'x')
    report two_quotes
      from students
      filter email in ('x', "x")

    """

  stdout = """
    report one (-)
      3 | from students
        |   one row per student
      4 | filter email in ('x', 'x')
        |   at most one row

    report two_quotes (-)
      6 | from students
        |   one row per student
      7 | filter email in ('x', "x")
        |   one row per student

    2 reports checked: 0 inflated totals, 0 silent drops

    """

  with_tool(() => {
    write_file("d.joins", declarations)
    expect run_command("- d.joins", input: reports.replace("\n", "\r\n"))
      == CommandResult { stdout }
  })
}
