// These tests run the real main on a simulated machine.
import server/scenarios { CommandResult, run_command, start_command, write_file }

const tables = """
  table students (id, name, tuition) key (id) row student
  table enrollments (student_id, course_id) key (student_id, course_id) row enrollment
  """

const programs = """
  table students (id, program_id?, home_id, status) row student key (id)
  table programs (id, name) row program key (id)
  relationship students (program_id) -> programs (id)
  relationship students (home_id) -> programs (id)
  """

const campus: Str = embed "../examples/campus.joins"
const doubled: Str = embed "../examples/doubled.joins"
const hours: Str = embed "../examples/hours.joins"
const mended: Str = embed "../examples/mended.joins"
const subtle: Str = embed "../examples/subtle.joins"

fn with_tool(scene: fn()) {
  scenarios.run(
    main,
    autostart: false,
    files: [
      ("tables", tables),
      ("programs", programs),
      ("campus", campus),
      ("doubled", doubled),
      ("hours", hours),
      ("mended", mended),
      ("subtle", subtle),
    ],
    scene,
  )
}

test "the doubled tuition total is explained, stage by stage" with scenarios {
  expected = """
    report tuition_total (doubled)
      2 | from students
        |   one row per student
      3 | join enrollments on enrollments.student_id = students.id
        |   one row per enrollment
        |   may repeat each student, since a key of enrollments also needs course_id
        |   warning: silently drops any student with no match in enrollments: no relationship promises one
        |   help: use `left join` to keep them, or add `dropping unmatched` if that's intended
      4 | group all with sum(students.tuition) as tuition
        |   at most one row
        |   error: sum(students.tuition) may be inflated: it counts the same student once for each enrollment (line 3)
        |   help: group the other side before joining it, or use `filter exists` if it only picks rows

    1 report checked: 1 inflated total, 1 silent drop

    """

  with_tool(() => {
    expect run_command("campus doubled") == CommandResult { exit_code: 1, stdout: expected }
    expect run_command("-d campus doubled").stdout.contains("  students.id -> students.name, ")
  })
}

test "--quiet prints just the findings" with scenarios {
  expected = """
    subtle:9:3: error: sum(tuition) may be inflated: it counts the same student once for each enrollments.course_id (line 8)
    subtle:15:3: warning: silently drops the rows that the left join kept with no match in enrollments: a comparison with null never passes
    3 reports checked: 1 inflated total, 1 silent drop

    """

  with_tool(() => {
    expect run_command("-q campus subtle") == CommandResult { exit_code: 1, stdout: expected }
    expect run_command("-q campus mended")
      == CommandResult { stdout: "3 reports checked: 0 inflated totals, 0 silent drops\n" }
    expect run_command("-q -d campus mended").exit_code == 2
  })
}

test "a report can come before its tables, and from standard input" with scenarios {
  expected = """
    report names (-)
      2 | from students
        |   one row per student
      3 | select name
        |   one row per student

    1 report checked: 0 inflated totals, 0 silent drops

    """

  with_tool(() => {
    expect run_command("- tables", input: "report names\nfrom students\nselect name")
      == CommandResult { stdout: expected }
  })
}

test "an inflated total exits with 1" with scenarios {
  report = """
    report tuition from students
    join enrollments on student_id = id
    group all with sum(tuition) as total
    """

  with_tool(() => {
    result = run_command("tables -", input: report)
    expect result.exit_code == 1 and result.stdout.contains("1 report checked: 1 inflated total")
  })
}

test "a silent drop exits with 1, and an intended one with 0" with scenarios {
  report = "report enrolled from students join enrollments on student_id = id"
  with_tool(() => {
    expect run_command("tables -", input: report).exit_code == 1
    expect run_command("tables -", input: "{report} dropping unmatched").exit_code == 0
  })
}

test "a `filter exists` that loses the students without aid exits with 1" with scenarios {
  report = """
    table aid (student_id, term_id) table terms (id) key (id)
    report aided from students left join aid on aid.student_id = students.id
    filter exists terms on terms.id = aid.term_id
    """

  with_tool(() => {
    result = run_command("tables -", input: report)
    expect result.exit_code == 1 and result.stdout.contains("0 inflated totals, 1 silent drop")
    expect result.stdout.contains("the rows that the left join kept with no match in aid")
    expect result.stdout.contains("help: filter that side in a report of its own before joining it")
  })
}

test "bad input exits with 2, and prints no verdict" with scenarios {
  with_tool(() => {
    expect run_command("x")
      == CommandResult { exit_code: 2, stderr: "joincheck: \"x\": no such file or folder\n" }
    expect run_command("tables -", input: "report r from students\n  select age")
      == CommandResult { exit_code: 2, stderr: "-:2:10: `age` isn't a column at this stage\n" }
    write_file("binary", [u8(255)])
    expect run_command("binary")
      == CommandResult { exit_code: 2, stderr: "joincheck: binary isn't UTF-8 text\n" }
    expect run_command("").exit_code == 2
    expect run_command("--help").stdout.contains("usage")
  })
}

test "a reader that goes away ends the tool with 141" with scenarios {
  with_tool(() => {
    process = start_command("campus mended")
    process.close_output()
    expect process.wait_for_exit(1m) == 141
  })
}

test "a comment doesn't hide the reports in a file whose lines end in CR" with scenarios {
  report = "# Tuition\rreport enrolled from students\rjoin enrollments on student_id = id\r"
  with_tool(() => {
    result = run_command("-q tables -", input: report)
    expect result.exit_code == 1 and result.stdout.starts_with("-:3:1: warning: silently drops")
  })
}

test "a headcount that loses the students without a program is a silent drop" with scenarios {
  report = """
    report heads
      from programs
      left join students on students.program_id = programs.id
      group by programs.id with count(students.id) as n
    """

  expected = """
    report heads (-)
      2 | from programs
        |   one row per program
      3 | left join students on students.program_id = programs.id
        |   one row per program and student (or none)
        |   may repeat each program, since the join covers no key of students
        |   keeps every program
        |   warning: silently drops any row of students that matches nothing: students.program_id may be null
        |   help: start the report from that side, or add an `is not null` test to the `on` if that's intended
      4 | group by programs.id with count(students.id) as n
        |   one row per program
        |   ok: count(students.id) counts each student at most once per group

    1 report checked: 0 inflated totals, 1 silent drop

    """

  with_tool(() => {
    expect run_command("programs -", input: report)
      == CommandResult { exit_code: 1, stdout: expected }
  })
}

test "each kind of join is flagged if a null loses rows of the joined side" with scenarios {
  reports = """
    report both_sides
      from programs
      join students as s on programs.id = s.program_id
    report only_programs_may_go
      from programs
      join students on students.program_id = programs.id dropping unmatched
    report active
      from programs
      left join students on status = 'active' and students.program_id = programs.id
    report per
      from students
      group by program_id with count(*) as n
    report named
      from programs
      left join per on per.program_id = programs.id
    table rooms (hall, number) row room key (hall, number)
    table residents (id, hall?, number?) row resident key (id)
    relationship residents (hall, number) -> rooms (hall, number)
    report neither_tested
      from rooms
      left join residents as r on r.number = rooms.number and r.hall = rooms.hall
    report one_tested
      from rooms
      left join residents as r on r.number = rooms.number and r.hall = rooms.hall and r.number is not null
    """

  expected = """
    -:3:3: warning: silently drops any program with no match in s: no relationship promises one
    -:3:3: warning: silently drops any row of s that matches nothing: s.program_id may be null
    -:6:3: warning: silently drops any row of students that matches nothing: students.program_id may be null
    -:9:3: warning: silently drops any row of students that matches nothing: students.program_id may be null
    -:15:3: warning: silently drops any row of per that matches nothing: per.program_id may be null
    -:21:3: warning: silently drops any row of r that matches nothing: r.number may be null
    -:24:3: warning: silently drops any row of r that matches nothing: r.hall may be null
    7 reports checked: 0 inflated totals, 7 silent drops

    """

  with_tool(() => {
    expect run_command("-q programs -", input: reports)
      == CommandResult { exit_code: 1, stdout: expected }
  })
}

test "the joined side isn't flagged if its nulls are ruled out, or aren't the only doubt"
    with scenarios {
  reports = """
    report intended
      from programs
      left join students on students.program_id = programs.id and students.program_id is not null
    report some_programs
      from programs
      left join students on students.program_id = programs.id and students.program_id in (1, 2)
    report declared
      from students
      filter program_id is not null
    report filtered_first
      from programs
      left join declared on declared.program_id = programs.id
    report never_null
      from programs
      left join students on students.home_id = programs.id
    report one_program
      from programs
      filter name = 'Law'
      left join students on students.program_id = programs.id
    report in_use
      from programs
      filter exists students on students.program_id = programs.id
    report no_relationship
      from programs
      left join students on students.program_id = programs.name
    table enrollments (student_id, course_id) key (student_id, course_id)
    relationship enrollments (student_id) -> students (id)
    report lookup
      from enrollments
      join students on students.id = enrollments.student_id
    """

  with_tool(() => {
    expect run_command("-q programs -", input: reports)
      == CommandResult { stdout: "9 reports checked: 0 inflated totals, 0 silent drops\n" }
  })
}

test "adding the `is not null` that the help asks for brings no new warning" with scenarios {
  reports = """
    relationship programs (id) -> students (program_id)
    report before_the_help
      from programs
      join students on students.program_id = programs.id
    report after_the_help
      from programs
      join students on students.program_id = programs.id and students.program_id is not null
    """

  expected = """
    -:4:3: warning: silently drops any row of students that matches nothing: students.program_id may be null
    2 reports checked: 0 inflated totals, 1 silent drop

    """

  with_tool(() => {
    expect run_command("-q programs -", input: reports)
      == CommandResult { exit_code: 1, stdout: expected }
  })
}

test "input with no report exits with 2, and a mistake in it comes first" with scenarios {
  refusal = CommandResult { exit_code: 2, stderr: "joincheck: no reports to check\n" }
  with_tool(() => {
    expect run_command("-", input: "") == refusal
    expect run_command("-q programs") == refusal
    expect run_command("-d programs -", input: "# report r from students") == refusal
    expect run_command("programs -", input: "table programs (id)")
      == CommandResult { exit_code: 2, stderr: "-:1:7: `programs` is declared twice\n" }
  })
}

test "an average of merged values gets a note, and still passes" with scenarios {
  reports = """
    table students (id, tuition) row student key (id)
    report rates
      from students
      group by tuition
      group all with avg(tuition) as mean, count(tuition) as n
    report unmerged
      from students
      group by id, tuition
      group all with avg(tuition) as mean
    """

  expected = """
    report rates (-)
      3 | from students
        |   one row per student
      4 | group by tuition
        |   one row per students.tuition
      5 | group all with avg(tuition) as mean, count(tuition) as n
        |   at most one row
        |   ok: avg(tuition) counts each student at most once
        |   note: avg(tuition) may leave some out, since an earlier grouping merged equal values of tuition
        |   ok: count(tuition) counts each student at most once

    report unmerged (-)
      7 | from students
        |   one row per student
      8 | group by id, tuition
        |   one row per student
      9 | group all with avg(tuition) as mean
        |   at most one row
        |   ok: avg(tuition) counts each student at most once

    2 reports checked: 0 inflated totals, 0 silent drops

    """

  with_tool(() => {
    expect run_command("-", input: reports) == CommandResult { stdout: expected }
  })
}

test "a left join's test on its left side alone promises a later join nothing" with scenarios {
  report = """
    table students (id, program_id) row student key (id)
    table requests (id, student_id, wish_id) row request key (id)
    table programs (id) row program key (id)
    table aid (student_id) row award key (student_id)
    relationship students (program_id) -> programs (id)
    relationship requests (student_id) -> students (id)
    report wishes
      from requests
      join students on students.id = requests.student_id
      left join aid on aid.student_id = students.id and requests.wish_id = students.program_id
      join programs on programs.id = requests.wish_id
    """

  expected = """
    -:11:3: warning: silently drops any request with no match in programs: no relationship promises one
    1 report checked: 0 inflated totals, 1 silent drop

    """

  with_tool(() => {
    expect run_command("-q -", input: report) == CommandResult { exit_code: 1, stdout: expected }
  })
}

const conditional = """
  table students (id, status, advisor_id?, tuition) row student key (id)
  table staff (id) row advisor key (id)
  table charges (id, student_id, amount) row charge key (id)
  table majors (student_id, program_id, is_primary) row major
    key (student_id, program_id)
    key (student_id) where is_primary = true
  table addresses (student_id, kind, valid_from, valid_to?, state) row address
    key (student_id, kind, valid_from)
    key (student_id, kind) where addresses.valid_to is null
  table enrollments (student_id, course_id, standing)
    key (student_id, course_id) where standing in ('enrolled', 'waitlisted')
    row enrollment
  relationship charges (student_id) -> students (id)
  relationship majors (student_id) -> students (id)
  relationship students (id) -> majors (student_id) where is_primary = true
  relationship students (id) where status = 'active'
    -> addresses (student_id) where kind = 'home' and valid_to is null
  relationship students (advisor_id) where status = 'active' -> staff (id)
  """

// Checks reports over the tables that have conditions.
fn expect_output(options: Str, reports: Str, exit_code: u8, expected: Str) {
  with_tool(() => {
    write_file("d.joins", conditional)
    write_file("r.joins", reports)
    expect run_command("{options} d.joins r.joins") == CommandResult { exit_code, stdout: expected }
  })
}

test "a primary major and a current home neither repeat nor drop a student" with scenarios {
  reports = """
    report by_major
      from charges
      join majors on majors.student_id = charges.student_id and is_primary = true
      group by program_id with sum(amount) as billed
    report by_state
      from students
      filter status = 'active'
      join addresses on student_id = id and valid_to is null and kind = 'home'
      group by state with count(id) as n
    """

  expected = """
    report by_major (r.joins)
      2 | from charges
        |   one row per charge
      3 | join majors on majors.student_id = charges.student_id and is_primary = true
        |   one row per charge
        |   each charge matches at most one row of majors
        |   keeps every charge
        |   leaves out any row of majors that matches nothing
      4 | group by program_id with sum(amount) as billed
        |   one row per majors.program_id
        |   ok: sum(amount) counts each charge at most once per group

    report by_state (r.joins)
      6 | from students
        |   one row per student
      7 | filter status = 'active'
        |   one row per student
      8 | join addresses on student_id = id and valid_to is null and kind = 'home'
        |   one row per student
        |   each student matches at most one row of addresses
        |   keeps every student
        |   leaves out any row of addresses that matches nothing
      9 | group by state with count(id) as n
        |   one row per addresses.state
        |   ok: count(id) counts each student at most once per group

    2 reports checked: 0 inflated totals, 0 silent drops

    """

  expect_output("", reports, 0, expected)
}

test "a key's condition is named if it's forgotten, and may come after the join" with scenarios {
  reports = """
    report forgotten
      from students
      join majors on student_id = id
      group by is_primary with sum(tuition) as t
    report later
      from students
      join majors as m on student_id = id
      filter is_primary = true
      group all with sum(tuition) as t
    """

  expected = """
    report forgotten (r.joins)
      2 | from students
        |   one row per student
      3 | join majors on student_id = id
        |   one row per major
        |   may repeat each student, since a key of majors only holds where is_primary = true
        |   keeps every student
      4 | group by is_primary with sum(tuition) as t
        |   one row per majors.is_primary
        |   error: sum(tuition) may be inflated: it counts the same student once for each major (line 3)
        |   help: group the other side before joining it, or use `filter exists` if it only picks rows

    report later (r.joins)
      6 | from students
        |   one row per student
      7 | join majors as m on student_id = id
        |   one row per major
        |   may repeat each student, since a key of m only holds where is_primary = true
        |   keeps every student
      8 | filter is_primary = true
        |   one row per student
      9 | group all with sum(tuition) as t
        |   at most one row
        |   ok: sum(tuition) counts each student at most once

    2 reports checked: 1 inflated total, 0 silent drops

    """

  expect_output("", reports, 1, expected)
}

test "only tests that imply a key's, or follow from a relationship's, count" with scenarios {
  reports = """
    report secondary
      from students
      join majors on student_id = id and is_primary = false
      group all with sum(tuition) as t
    report written_otherwise
      from students
      join majors on student_id = id and is_primary = 1
      group all with sum(tuition) as t
    report list_of_one
      from students
      join majors on student_id = id and is_primary in (true)
      group all with sum(tuition) as t
    report looser
      from students
      join majors on student_id = id and is_primary in (true, false)
      group all with sum(tuition) as t
    report stricter
      from students
      join majors on student_id = id and is_primary = true and program_id > 7
      group all with sum(tuition) as t
    report in_the_list
      from students
      left join enrollments on student_id = id and course_id = 7 and standing = "enrolled"
      group all with sum(tuition) as t
    report beyond_the_list
      from students
      left join enrollments on student_id = id and course_id = 7 and standing in ('enrolled', 'dropped')
      group all with sum(tuition) as t
    report part_of_the_key
      from students
      left join addresses on student_id = id and valid_to is null
      group all with sum(tuition) as t
    """

  expected = """
    r.joins:3:3: warning: silently drops any student with no match in majors: the join does more than equate a column from each side
    r.joins:4:3: error: sum(tuition) may be inflated: it counts the same student once for each major (line 3)
    r.joins:7:3: warning: silently drops any student with no match in majors: the join does more than equate a column from each side
    r.joins:8:3: error: sum(tuition) may be inflated: it counts the same student once for each major (line 7)
    r.joins:16:3: error: sum(tuition) may be inflated: it counts the same student once for each major (line 15)
    r.joins:19:3: warning: silently drops any student with no match in majors: the join does more than equate a column from each side
    r.joins:28:3: error: sum(tuition) may be inflated: it counts the same student once for each enrollment (line 27)
    r.joins:32:3: error: sum(tuition) may be inflated: it counts the same student once for each address (line 31)
    8 reports checked: 5 inflated totals, 3 silent drops

    """

  expect_output("-q", reports, 1, expected)
}

test "a relationship's left-hand `where` has to be passed before the join" with scenarios {
  reports = """
    report everyone
      from students
      join addresses on student_id = id and kind = 'home' and valid_to is null
    report tested_in_on
      from students
      join addresses on student_id = id and kind = 'home' and valid_to is null and status = 'active'
    report any_address
      from students
      filter status = 'active'
      join addresses on student_id = id
    report all_charges
      from charges
      join addresses on addresses.student_id = charges.student_id and kind = 'home' and valid_to is null
    report active_charges
      from charges
      join students on students.id = charges.student_id and status = 'active' dropping unmatched
      join addresses on addresses.student_id = charges.student_id and kind = 'home' and valid_to is null
    report advised
      from students
      filter status = 'active'
      join staff on staff.id = advisor_id
    report loads
      from staff
      left join students on advisor_id = staff.id and status = 'active'
    report all_loads
      from staff
      left join students on advisor_id = staff.id
    """

  expected = """
    r.joins:3:3: warning: silently drops any student with no match in addresses: a relationship only promises one where status = 'active'
    r.joins:6:3: warning: silently drops any student with no match in addresses: the join does more than equate a column from each side
    r.joins:13:3: warning: silently drops any charge with no match in addresses: a relationship only promises one where status = 'active'
    r.joins:21:3: warning: silently drops any student with no match in staff: students.advisor_id may be null
    r.joins:24:3: warning: silently drops any row of students that matches nothing: students.advisor_id may be null
    8 reports checked: 0 inflated totals, 5 silent drops

    """

  expect_output("-q", reports, 1, expected)
}

test "tests are remembered through reports and groupings, but not through totals" with scenarios {
  reports = """
    report primaries
      from majors
      filter is_primary = true
      select student_id as sid, program_id
    report through_a_report
      from students
      join primaries on sid = id
      group all with sum(tuition) as t
    report some_primaries
      from primaries
      filter program_id > 7
    report narrowed_again
      from students
      join some_primaries on sid = id
      group all with sum(tuition) as t
    report grouped_by_the_flag
      from students
      join majors on student_id = id
      group by program_id, is_primary with sum(tuition) as t
      filter is_primary = true
      group all with sum(t) as total
    report flag_is_a_total
      from students
      join majors on student_id = id
      group by program_id with sum(tuition) as t, max(is_primary) as p
      filter p = true
      group all with sum(t) as total
    """

  expected = """
    r.joins:14:3: warning: silently drops any student with no match in some_primaries: some_primaries may have lost the row that would match
    r.joins:27:3: error: sum(t) may be inflated: it counts the same student once for each majors.program_id (line 25)
    6 reports checked: 1 inflated total, 1 silent drop

    """

  expect_output("-q", reports, 1, expected)
}

test "a left join's tests speak of its matches, and it pads nothing if it's sure of one"
    with scenarios {
  reports = """
    report only_its_matches
      from students
      join majors on student_id = students.id
      left join staff on staff.id = advisor_id and is_primary = true
      group all with sum(tuition) as t
    report pads_nothing
      from students
      left join majors on student_id = id and is_primary = true
      filter program_id > 7
      group all with sum(tuition) as t
    report may_pad
      from students
      left join addresses on student_id = id and kind = 'home' and valid_to is null
      filter state = 'OH'
      group all with sum(tuition) as t
    """

  expected = """
    r.joins:5:3: error: sum(tuition) may be inflated: it counts the same student once for each major (line 3)
    r.joins:14:3: warning: silently drops the rows that the left join kept with no match in addresses: a comparison with null never passes
    3 reports checked: 1 inflated total, 1 silent drop

    """

  expect_output("-q", reports, 1, expected)
}

test "a `where` with an unknown column, or that compares two, is refused with its place"
    with scenarios {
  unknown = """
    table majors (student_id, is_primary)
      key (student_id) where is_main = true
    report all from majors
    """

  compared = """
    table students (id) key (id)
    table majors (student_id, began, ended)
    relationship students (id) -> majors (student_id) where began < ended
    report all from majors
    """

  with_tool(() => {
    write_file("r.joins", unknown)
    expect run_command("r.joins")
      == CommandResult { exit_code: 2, stderr: "r.joins:2:26: `majors` has no column `is_main`\n" }
    write_file("r.joins", compared)
    expect run_command("r.joins") == CommandResult {
      exit_code: 2,
      stderr: "r.joins:3:57: a `where` can't compare two columns\n",
    }
  })
}

const sections = """
  table sections (id, term_id, credits) row section key (id)
  table enrollments (student_id, section_id, status) row enrollment key (student_id, section_id)
  table majors (student_id, program_id) row major key (student_id, program_id)
  relationship enrollments (section_id) -> sections (id)
  relationship enrollments (student_id) -> majors (student_id)
  """

fn expect_for_sections(options: Str, reports: Str, expected: CommandResult) {
  with_tool(() => {
    write_file("d.joins", sections)
    write_file("r.joins", reports)
    expect run_command("{options} d.joins r.joins") == expected
  })
}

test "credit hours by term are accepted, and add up to hours in all" with scenarios {
  reports = """
    report credit_hours
      from enrollments
      join sections on sections.id = section_id
      group by term_id with sum(credits per enrollments) as hours
      group all with sum(hours) as hours
    """

  stdout = """
    report credit_hours (r.joins)
      2 | from enrollments
        |   one row per enrollment
      3 | join sections on sections.id = section_id
        |   one row per enrollment
        |   each enrollment matches at most one row of sections
        |   keeps every enrollment
        |   leaves out any row of sections that matches nothing
      4 | group by term_id with sum(credits per enrollments) as hours
        |   one row per sections.term_id
        |   ok: sum(credits per enrollments) counts each enrollment at most once per group
      5 | group all with sum(hours) as hours
        |   at most one row
        |   ok: sum(hours) counts each enrollment at most once

    1 report checked: 0 inflated totals, 0 silent drops

    """

  expect_for_sections("", reports, CommandResult { exit_code: 0, stdout })
}

test "`per` goes by an `as` name, and leaves the stage's other total alone" with scenarios {
  reports = """
    report both
      from enrollments as e
      join sections on sections.id = section_id
      select credits as per
      group all with avg(per per e) as usual, sum(per) as plain
    """

  stdout = """
    report both (r.joins)
      2 | from enrollments as e
        |   one row per enrollment
      3 | join sections on sections.id = section_id
        |   one row per enrollment
        |   each enrollment matches at most one row of sections
        |   keeps every enrollment
        |   leaves out any row of sections that matches nothing
      4 | select credits as per
        |   one row per enrollment
      5 | group all with avg(per per e) as usual, sum(per) as plain
        |   at most one row
        |   ok: avg(per per e) counts each enrollment at most once
        |   error: sum(per) may be inflated: it counts the same section once for each enrollment (line 2)
        |   help: group the other side before joining it, or use `filter exists` if it only picks rows

    1 report checked: 1 inflated total, 0 silent drops

    """

  expect_for_sections("", reports, CommandResult { exit_code: 1, stdout })
}

test "credit hours are flagged if an enrollment may come twice, even through a subtotal"
    with scenarios {
  reports = """
    report by_term
      from enrollments
      join sections on sections.id = section_id
      join majors on majors.student_id = enrollments.student_id
      group by term_id with sum(credits per enrollments) as hours
    report by_program
      from enrollments
      join sections on sections.id = section_id
      join majors on majors.student_id = enrollments.student_id
      group by program_id with sum(credits per enrollments) as hours
      group all with sum(hours) as hours
    """

  stdout = """
    r.joins:5:3: error: sum(credits per enrollments) may be inflated: it counts the same enrollment once for each major (line 4)
    r.joins:11:3: error: sum(hours) may be inflated: it counts the same enrollment once for each majors.program_id (line 10)
    2 reports checked: 2 inflated totals, 0 silent drops

    """

  expect_for_sections("-q", reports, CommandResult { exit_code: 1, stdout })
}

test "`per` can name an earlier report" with scenarios {
  reports = """
    report active
      from enrollments
      filter status = 'active'
    report hours
      from sections
      join active on active.section_id = sections.id dropping unmatched
      group all with sum(sections.credits per active) as hours
    """

  stdout = """
    report active (r.joins)
      2 | from enrollments
        |   one row per enrollment
      3 | filter status = 'active'
        |   one row per enrollment

    report hours (r.joins)
      5 | from sections
        |   one row per section
      6 | join active on active.section_id = sections.id dropping unmatched
        |   one row per enrollment
        |   may repeat each section, since a key of active also needs student_id
        |   drops any section with no match in active, as intended
      7 | group all with sum(sections.credits per active) as hours
        |   at most one row
        |   ok: sum(sections.credits per active) counts each enrollment at most once

    2 reports checked: 0 inflated totals, 0 silent drops

    """

  expect_for_sections("", reports, CommandResult { exit_code: 0, stdout })
}

test "a count with `per` is refused with its place" with scenarios {
  reports = """
    report counted
      from enrollments
      join sections on sections.id = section_id
      group all with count(credits per enrollments) as n
    """

  stderr = "r.joins:4:32: only `sum` and `avg` take `per`\n"
  expect_for_sections("", reports, CommandResult { exit_code: 2, stderr })
}

const not_read =
  "`enrollments` isn't the name of a `from` or a join since this report's start or last grouping"

test "a name from before the last grouping is refused with its place" with scenarios {
  reports = """
    report late
      from enrollments
      join sections on sections.id = section_id
      group by student_id, section_id, credits
      group all with sum(credits per enrollments) as hours
    """

  stderr = "r.joins:5:34: {not_read}\n"
  expect_for_sections("", reports, CommandResult { exit_code: 2, stderr })
}

test "the name of a `filter exists` is refused with its place" with scenarios {
  reports = """
    report picked
      from sections
      filter exists enrollments on section_id = sections.id
      group all with sum(credits per enrollments) as hours
    """

  stderr = "r.joins:4:34: {not_read}\n"
  expect_for_sections("", reports, CommandResult { exit_code: 2, stderr })
}

test "the example of credit hours passes" with scenarios {
  stdout = "1 report checked: 0 inflated totals, 0 silent drops\n"
  with_tool(() => {
    expect run_command("-q campus hours") == CommandResult { exit_code: 0, stdout }
  })
}

fn expect_for_file(options: Str, text: Str, expected: CommandResult) {
  with_tool(() => {
    write_file("r.joins", text)
    expect run_command("{options} r.joins") == expected
  })
}

test "credit hours that include a section with no enrollment are inflated" with scenarios {
  text = """
    table sections (id, credits) row section key (id)
    table enrollments (student_id, section_id, fee) row enrollment key (student_id, section_id)
    relationship enrollments (section_id) -> sections (id)
    report hours
      from sections
      left join enrollments on section_id = sections.id
      group all with sum(credits per enrollments) as hours, sum(fee per enrollments) as fees
    """

  stdout = """
    report hours (r.joins)
      5 | from sections
        |   one row per section
      6 | left join enrollments on section_id = sections.id
        |   one row per section and enrollment (or none)
        |   may repeat each section, since a key of enrollments also needs student_id
        |   keeps every section
      7 | group all with sum(credits per enrollments) as hours, sum(fee per enrollments) as fees
        |   at most one row
        |   error: sum(credits per enrollments) may be inflated: it takes values from rows with no match in enrollments
        |   help: `per enrollments` doesn't cover those rows, so filter them out first with an `is not null` test
        |   ok: sum(fee per enrollments) counts each enrollment at most once

    1 report checked: 1 inflated total, 0 silent drops

    """

  expect_for_file("", text, CommandResult { exit_code: 1, stdout })
}

test "a total with `per` is only accepted if rows with no match give it nothing" with scenarios {
  text = """
    table students (id) row student key (id)
    table sections (id, credits) row section key (id)
    table enrollments (student_id, section_id, staff_id) row enrollment key (student_id, section_id)
    table teachers (section_id, staff_id) row teacher key (section_id, staff_id)
    relationship enrollments (student_id) -> students (id)
    relationship enrollments (section_id) -> sections (id)
    relationship sections (id) -> teachers (section_id)
    report by_section
      from sections
      left join enrollments as e on section_id = sections.id
      group by sections.id with sum(credits per e) as hours
    report usual
      from sections
      left join enrollments on section_id = sections.id
      group all with avg(credits per enrollments) as usual
    report after_the_help
      from sections
      left join enrollments on section_id = sections.id
      filter student_id is not null
      group all with sum(credits per enrollments) as hours, avg(credits per enrollments) as usual
    report loads
      from students
      left join enrollments on student_id = students.id
      left join sections on sections.id = section_id
      group by students.id with sum(credits per enrollments) as hours
    report sure_to_match
      from sections
      left join teachers on section_id = sections.id
      group all with sum(credits per teachers) as taught
    report comes_again
      from sections
      join teachers on section_id = sections.id
      left join enrollments as e on e.section_id = sections.id and e.staff_id = teachers.staff_id
      group all with sum(credits per e) as hours
    """

  stdout = """
    r.joins:11:3: error: sum(credits per e) may be inflated: it takes values from rows with no match in e
    r.joins:15:3: error: avg(credits per enrollments) may be inflated: it takes values from rows with no match in enrollments
    r.joins:34:3: error: sum(credits per e) may be inflated: it counts the same section again in a row with no match in e
    6 reports checked: 3 inflated totals, 0 silent drops

    """

  expect_for_file("-q", text, CommandResult { exit_code: 1, stdout })
}

test "an `on` that equates a column with two others means the same in either order" with scenarios {
  text = """
    table programs (id) row program key (id)
    table students (id, program_id, first_choice) row student key (id)
    table offers (student_id, program_id) row offer key (student_id, program_id)
    relationship students (program_id) -> programs (id)
    report placed
      from students
      left join offers on student_id = students.id
        and offers.program_id = first_choice
        and offers.program_id = students.program_id
      select students.id, offers.program_id
    report headcount
      from programs
      left join placed on placed.program_id = programs.id
    report swapped
      from students
      left join offers on student_id = students.id
        and offers.program_id = students.program_id
        and offers.program_id = first_choice
      select students.id, offers.program_id
    report same_headcount
      from programs
      left join swapped on swapped.program_id = programs.id
    report sure_to_match
      from students
      join offers on student_id = students.id
        and offers.program_id = first_choice
        and offers.program_id = students.program_id dropping unmatched
      join programs on programs.id = offers.program_id
    """

  stdout = """
    r.joins:13:3: warning: silently drops any row of placed that matches nothing: placed.program_id may be null
    r.joins:22:3: warning: silently drops any row of swapped that matches nothing: swapped.program_id may be null
    5 reports checked: 0 inflated totals, 2 silent drops

    """

  expect_for_file("-q", text, CommandResult { exit_code: 1, stdout })
}

test "`is not null` on the report's own link doesn't say that students may go" with scenarios {
  text = """
    table programs (id, code?, name?) row program key (id) key (code)
    table students (id, program_code?) row student key (id)
    relationship students (program_code) -> programs (code)
    report filtered
      from programs
      filter code is not null
      left join students on program_code = code
    report tested_in_on
      from programs
      left join students on program_code = code and code is not null
    report named_programs
      from programs
      filter name is not null
      left join students on program_code = code
    report intended
      from programs
      filter code is not null
      left join students on program_code = code and program_code is not null
    """

  stdout = """
    r.joins:7:3: warning: silently drops any row of students that matches nothing: students.program_code may be null
    r.joins:10:3: warning: silently drops any row of students that matches nothing: students.program_code may be null
    4 reports checked: 0 inflated totals, 2 silent drops

    """

  expect_for_file("-q", text, CommandResult { exit_code: 1, stdout })
}

test "a joined report's `is not null` on its link loses no student" with scenarios {
  text = """
    table programs (id, code?, name?) row program key (id) key (code)
    table students (id, program_code, home_id) row student key (id)
    relationship students (program_code) -> programs (code)
    relationship students (home_id) -> programs (id)
    report coded
      from programs
      filter code is not null
    report roster
      from students
      join coded on code = program_code
    report by_another_link
      from students
      join coded on coded.id = home_id
    report named
      from programs
      filter code is not null and name is not null
    report short_roster
      from students
      join named on code = program_code
    """

  stdout = """
    r.joins:13:3: warning: silently drops any student with no match in coded: coded may have lost the row that would match
    r.joins:19:3: warning: silently drops any student with no match in named: named may have lost the row that would match
    5 reports checked: 0 inflated totals, 2 silent drops

    """

  expect_for_file("-q", text, CommandResult { exit_code: 1, stdout })
}

test "a null link is flagged after a join whose `on` has the relationship's own test"
    with scenarios {
  text = """
    table colleges (id, name) row college key (id)
    table programs (id, college_id, is_current, level) row program key (id) where is_current = true
    table students (id, program_id?) row student key (id)
    relationship programs (college_id) -> colleges (id)
    relationship students (program_id) -> programs (id) where is_current = true
    report headcount
      from colleges
      join programs on college_id = colleges.id and is_current = true dropping unmatched
      left join students on program_id = programs.id
    report every_college
      from colleges
      left join programs on college_id = colleges.id and is_current = true
      left join students on program_id = programs.id
    report graduate_programs
      from colleges
      left join programs on college_id = colleges.id and is_current = true and level = 'graduate'
      left join students on program_id = programs.id
    report one_college
      from colleges
      left join programs on college_id = colleges.id and is_current = true and name = 'Law'
      left join students on program_id = programs.id
    report intended
      from colleges
      left join programs on college_id = colleges.id and is_current = true
      left join students on program_id = programs.id and program_id is not null
    """

  stdout = """
    r.joins:9:3: warning: silently drops any row of students that matches nothing: students.program_id may be null
    r.joins:13:3: warning: silently drops any row of students that matches nothing: students.program_id may be null
    5 reports checked: 0 inflated totals, 2 silent drops

    """

  expect_for_file("-q", text, CommandResult { exit_code: 1, stdout })
}

test "a null link is flagged when its two columns come from two tables" with scenarios {
  text = """
    table colleges (id, parent_id) row college key (id)
    table programs (college_id, code) row program key (college_id, code)
    table students (id, college_id, program_code?) row student key (id)
    relationship programs (college_id) -> colleges (id)
    relationship students (college_id, program_code) -> programs (college_id, code)
    report headcount
      from colleges
      left join programs on programs.college_id = colleges.id
      left join students on students.college_id = colleges.id and program_code = code
      group by colleges.id, code with count(students.id) as students
    report same_rows
      from colleges
      left join programs on programs.college_id = colleges.id
      left join students on students.college_id = programs.college_id and program_code = code
    report another_link
      from colleges
      left join programs on programs.college_id = colleges.id
      left join students on students.college_id = colleges.parent_id and program_code = code
    """

  stdout = """
    r.joins:9:3: warning: silently drops any row of students that matches nothing: students.program_code may be null
    r.joins:14:3: warning: silently drops any row of students that matches nothing: students.program_code may be null
    3 reports checked: 0 inflated totals, 2 silent drops

    """

  expect_for_file("-q", text, CommandResult { exit_code: 1, stdout })
}

test "a row's name changes at a join that gives it to another column" with scenarios {
  text = """
    table staff (id, manager_id) row employee key (id)
    relationship staff (manager_id) -> staff (id)
    report teams
      from staff
      group by manager_id with count(*) as size
    report managers
      from teams
      join staff on staff.id = teams.manager_id
      select staff.id, staff.manager_id, size
      group all with count(*) as n
    """

  stdout = """
    report teams (r.joins)
      4 | from staff
        |   one row per employee
      5 | group by manager_id with count(*) as size
        |   one row per staff.manager_id
        |   ok: count(*) counts each employee once

    report managers (r.joins)
       7 | from teams
         |   one row per staff.manager_id
       8 | join staff on staff.id = teams.manager_id
         |   one row per teams.manager_id
         |   each teams.manager_id matches at most one row of staff
         |   keeps every teams.manager_id
         |   leaves out any row of staff that matches nothing
       9 | select staff.id, staff.manager_id, size
         |   one row per teams.manager_id
      10 | group all with count(*) as n
         |   at most one row
         |   ok: count(*) counts each teams.manager_id once

    2 reports checked: 0 inflated totals, 0 silent drops

    """

  expect_for_file("", text, CommandResult { exit_code: 0, stdout })
}
