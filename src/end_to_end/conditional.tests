// Keys and relationships that have a `where`.
import server/scenarios { CommandResult, run_command, write_file }
import ../main { expect_result, with_tool }

const declarations = """
  table students (id, status, advisor_id?, tuition) row student key (id)
  table staff (id) row advisor key (id)
  table charges (id, student_id, amount) row charge key (id)
  table majors (student_id, program_id, is_primary) row major
    key (student_id, program_id)
    key (student_id) where is_primary = true
  table addresses (student_id, kind, valid_from, valid_to?, state) row address
    key (student_id, kind, valid_from)
    key (student_id, kind) where addresses.valid_to is null
  table enrollments (student_id, course_id, standing)
    key (student_id, course_id) where standing in ('enrolled', 'waitlisted')
    row enrollment
  relationship charges (student_id) -> students (id)
  relationship majors (student_id) -> students (id)
  relationship students (id) -> majors (student_id) where is_primary = true
  relationship students (id) where status = 'active'
    -> addresses (student_id) where kind = 'home' and valid_to is null
  relationship students (advisor_id) where status = 'active' -> staff (id)
  """

test "a primary major and a current home neither repeat nor drop a student" with scenarios {
  reports = """
    report by_major
      from charges
      join majors on majors.student_id = charges.student_id and is_primary = true
      group by program_id with sum(amount) as billed
    report by_state
      from students
      filter status = 'active'
      join addresses on student_id = id and valid_to is null and kind = 'home'
      group by state with count(id) as n
    """

  stdout = """
    report by_major (r.joins)
      2 | from charges
        |   one row per charge
      3 | join majors on majors.student_id = charges.student_id and is_primary = true
        |   one row per charge
        |   each charge matches at most one row of majors
        |   keeps every charge
        |   leaves out any row of majors that matches nothing
      4 | group by program_id with sum(amount) as billed
        |   one row per majors.program_id
        |   ok: sum(amount) counts each charge at most once per group

    report by_state (r.joins)
      6 | from students
        |   one row per student
      7 | filter status = 'active'
        |   one row per student
      8 | join addresses on student_id = id and valid_to is null and kind = 'home'
        |   one row per student
        |   each student matches at most one row of addresses
        |   keeps every student
        |   leaves out any row of addresses that matches nothing
      9 | group by state with count(id) as n
        |   one row per addresses.state
        |   ok: count(id) counts each student at most once per group

    2 reports checked: 0 inflated totals, 0 silent drops

    """

  expect_result(reports, CommandResult { exit_code: 0, stdout }, declarations)
}

test "a key's condition is named if it's forgotten, and may come after the join" with scenarios {
  reports = """
    report forgotten
      from students
      join majors on student_id = id
      group by is_primary with sum(tuition) as t
    report later
      from students
      join majors as m on student_id = id
      filter is_primary = true
      group all with sum(tuition) as t
    """

  stdout = """
    report forgotten (r.joins)
      2 | from students
        |   one row per student
      3 | join majors on student_id = id
        |   one row per major
        |   may repeat each student, since a key of majors only holds where is_primary = true
        |   keeps every student
      4 | group by is_primary with sum(tuition) as t
        |   one row per majors.is_primary
        |   error: sum(tuition) may be inflated: it counts the same student once for each major (line 3)
        |   help: group the other side before joining it, or use `filter exists` if it only picks rows

    report later (r.joins)
      6 | from students
        |   one row per student
      7 | join majors as m on student_id = id
        |   one row per major
        |   may repeat each student, since a key of m only holds where is_primary = true
        |   keeps every student
      8 | filter is_primary = true
        |   one row per student
      9 | group all with sum(tuition) as t
        |   at most one row
        |   ok: sum(tuition) counts each student at most once

    2 reports checked: 1 inflated total, 0 silent drops

    """

  expect_result(reports, CommandResult { exit_code: 1, stdout }, declarations)
}

test "only tests that imply a key's, or follow from a relationship's, count" with scenarios {
  reports = """
    report secondary
      from students
      join majors on student_id = id and is_primary = false
      group all with sum(tuition) as t
    report written_otherwise
      from students
      join majors on student_id = id and is_primary = 1
      group all with sum(tuition) as t
    report list_of_one
      from students
      join majors on student_id = id and is_primary in (true)
      group all with sum(tuition) as t
    report looser
      from students
      join majors on student_id = id and is_primary in (true, false)
      group all with sum(tuition) as t
    report stricter
      from students
      join majors on student_id = id and is_primary = true and program_id > 7
      group all with sum(tuition) as t
    report in_the_list
      from students
      left join enrollments on student_id = id and course_id = 7 and standing = "enrolled"
      group all with sum(tuition) as t
    report beyond_the_list
      from students
      left join enrollments on student_id = id and course_id = 7 and standing in ('enrolled', 'dropped')
      group all with sum(tuition) as t
    report part_of_the_key
      from students
      left join addresses on student_id = id and valid_to is null
      group all with sum(tuition) as t
    """

  stdout = """
    r.joins:3:3: warning: silently drops any student with no match in majors: the join does more than equate a column from each side
    r.joins:4:3: error: sum(tuition) may be inflated: it counts the same student once for each major (line 3)
    r.joins:7:3: warning: silently drops any student with no match in majors: the join does more than equate a column from each side
    r.joins:8:3: error: sum(tuition) may be inflated: it counts the same student once for each major (line 7)
    r.joins:16:3: error: sum(tuition) may be inflated: it counts the same student once for each major (line 15)
    r.joins:19:3: warning: silently drops any student with no match in majors: the join does more than equate a column from each side
    r.joins:28:3: error: sum(tuition) may be inflated: it counts the same student once for each enrollment (line 27)
    r.joins:32:3: error: sum(tuition) may be inflated: it counts the same student once for each address (line 31)
    8 reports checked: 5 inflated totals, 3 silent drops

    """

  expect_result(reports, CommandResult { exit_code: 1, stdout }, declarations, options: "-q")
}

test "a relationship's left-hand `where` has to be passed before the join" with scenarios {
  reports = """
    report everyone
      from students
      join addresses on student_id = id and kind = 'home' and valid_to is null
    report tested_in_on
      from students
      join addresses on student_id = id and kind = 'home' and valid_to is null and status = 'active'
    report any_address
      from students
      filter status = 'active'
      join addresses on student_id = id
    report all_charges
      from charges
      join addresses on addresses.student_id = charges.student_id and kind = 'home' and valid_to is null
    report active_charges
      from charges
      join students on students.id = charges.student_id and status = 'active' dropping unmatched
      join addresses on addresses.student_id = charges.student_id and kind = 'home' and valid_to is null
    report advised
      from students
      filter status = 'active'
      join staff on staff.id = advisor_id
    report loads
      from staff
      left join students on advisor_id = staff.id and status = 'active'
    report all_loads
      from staff
      left join students on advisor_id = staff.id
    """

  stdout = """
    r.joins:3:3: warning: silently drops any student with no match in addresses: a relationship only promises one where status = 'active'
    r.joins:6:3: warning: silently drops any student with no match in addresses: the join does more than equate a column from each side
    r.joins:13:3: warning: silently drops any charge with no match in addresses: a relationship only promises one where status = 'active'
    r.joins:21:3: warning: silently drops any student with no match in staff: students.advisor_id may be null
    r.joins:24:3: warning: silently drops any row of students that matches nothing: students.advisor_id may be null
    8 reports checked: 0 inflated totals, 5 silent drops

    """

  expect_result(reports, CommandResult { exit_code: 1, stdout }, declarations, options: "-q")
}

test "tests are remembered through reports and groupings, but not through totals" with scenarios {
  reports = """
    report primaries
      from majors
      filter is_primary = true
      select student_id as sid, program_id
    report through_a_report
      from students
      join primaries on sid = id
      group all with sum(tuition) as t
    report some_primaries
      from primaries
      filter program_id > 7
    report narrowed_again
      from students
      join some_primaries on sid = id
      group all with sum(tuition) as t
    report grouped_by_the_flag
      from students
      join majors on student_id = id
      group by program_id, is_primary with sum(tuition) as t
      filter is_primary = true
      group all with sum(t) as total
    report flag_is_a_total
      from students
      join majors on student_id = id
      group by program_id with sum(tuition) as t, max(is_primary) as p
      filter p = true
      group all with sum(t) as total
    """

  stdout = """
    r.joins:14:3: warning: silently drops any student with no match in some_primaries: some_primaries may have lost the row that would match
    r.joins:27:3: error: sum(t) may be inflated: it counts the same student once for each majors.program_id (line 25)
    6 reports checked: 1 inflated total, 1 silent drop

    """

  expect_result(reports, CommandResult { exit_code: 1, stdout }, declarations, options: "-q")
}

test "a left join's tests speak of its matches, and it pads nothing if it's sure of one"
    with scenarios {
  reports = """
    report only_its_matches
      from students
      join majors on student_id = students.id
      left join staff on staff.id = advisor_id and is_primary = true
      group all with sum(tuition) as t
    report pads_nothing
      from students
      left join majors on student_id = id and is_primary = true
      filter program_id > 7
      group all with sum(tuition) as t
    report may_pad
      from students
      left join addresses on student_id = id and kind = 'home' and valid_to is null
      filter state = 'OH'
      group all with sum(tuition) as t
    """

  stdout = """
    r.joins:5:3: error: sum(tuition) may be inflated: it counts the same student once for each major (line 3)
    r.joins:14:3: warning: silently drops the rows that the left join kept with no match in addresses: a comparison with null never passes
    3 reports checked: 1 inflated total, 1 silent drop

    """

  expect_result(reports, CommandResult { exit_code: 1, stdout }, declarations, options: "-q")
}

test "a `where` with an unknown column, or that compares two, is refused with its place"
    with scenarios {
  unknown = """
    table majors (student_id, is_primary)
      key (student_id) where is_main = true
    report all from majors
    """

  compared = """
    table students (id) key (id)
    table majors (student_id, began, ended)
    relationship students (id) -> majors (student_id) where began < ended
    report all from majors
    """

  with_tool(() => {
    write_file("r.joins", unknown)
    expect run_command("r.joins")
      == CommandResult { exit_code: 2, stderr: "r.joins:2:26: `majors` has no column `is_main`\n" }
    write_file("r.joins", compared)
    expect run_command("r.joins") == CommandResult {
      exit_code: 2,
      stderr: "r.joins:3:57: a `where` can't compare two columns\n",
    }
  })
}
