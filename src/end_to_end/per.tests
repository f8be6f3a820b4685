// Totals with `per`: those that are accepted, those that are flagged, and those that are refused.
import server/scenarios { CommandResult, run_command }
import ../main { expect_result, with_tool }

const declarations = """
  table sections (id, term_id, credits) row section key (id)
  table enrollments (student_id, section_id, status) row enrollment key (student_id, section_id)
  table majors (student_id, program_id) row major key (student_id, program_id)
  relationship enrollments (section_id) -> sections (id)
  relationship enrollments (student_id) -> majors (student_id)
  """

test "the example of credit hours passes" with scenarios {
  stdout = "1 report checked: 0 inflated totals, 0 silent drops\n"
  with_tool(() => {
    expect run_command("-q campus hours") == CommandResult { exit_code: 0, stdout }
  })
}

test "credit hours by term are accepted, and add up to hours in all" with scenarios {
  reports = """
    report credit_hours
      from enrollments
      join sections on sections.id = section_id
      group by term_id with sum(credits per enrollments) as hours
      group all with sum(hours) as hours
    """

  stdout = """
    report credit_hours (r.joins)
      2 | from enrollments
        |   one row per enrollment
      3 | join sections on sections.id = section_id
        |   one row per enrollment
        |   each enrollment matches at most one row of sections
        |   keeps every enrollment
        |   leaves out any row of sections that matches nothing
      4 | group by term_id with sum(credits per enrollments) as hours
        |   one row per sections.term_id
        |   ok: sum(credits per enrollments) counts each enrollment at most once per group
      5 | group all with sum(hours) as hours
        |   at most one row
        |   ok: sum(hours) counts each enrollment at most once

    1 report checked: 0 inflated totals, 0 silent drops

    """

  expect_result(reports, CommandResult { exit_code: 0, stdout }, declarations)
}

test "`per` goes by an `as` name, and leaves the stage's other total alone" with scenarios {
  reports = """
    report both
      from enrollments as e
      join sections on sections.id = section_id
      select credits as per
      group all with avg(per per e) as usual, sum(per) as plain
    """

  stdout = """
    report both (r.joins)
      2 | from enrollments as e
        |   one row per enrollment
      3 | join sections on sections.id = section_id
        |   one row per enrollment
        |   each enrollment matches at most one row of sections
        |   keeps every enrollment
        |   leaves out any row of sections that matches nothing
      4 | select credits as per
        |   one row per enrollment
      5 | group all with avg(per per e) as usual, sum(per) as plain
        |   at most one row
        |   ok: avg(per per e) counts each enrollment at most once
        |   error: sum(per) may be inflated: it counts the same section once for each enrollment (line 2)
        |   help: group the other side before joining it, or use `filter exists` if it only picks rows

    1 report checked: 1 inflated total, 0 silent drops

    """

  expect_result(reports, CommandResult { exit_code: 1, stdout }, declarations)
}

test "`per` can name an earlier report" with scenarios {
  reports = """
    report active
      from enrollments
      filter status = 'active'
    report hours
      from sections
      join active on active.section_id = sections.id dropping unmatched
      group all with sum(sections.credits per active) as hours
    """

  stdout = """
    report active (r.joins)
      2 | from enrollments
        |   one row per enrollment
      3 | filter status = 'active'
        |   one row per enrollment

    report hours (r.joins)
      5 | from sections
        |   one row per section
      6 | join active on active.section_id = sections.id dropping unmatched
        |   one row per enrollment
        |   may repeat each section, since a key of active also needs student_id
        |   drops any section with no match in active, as intended
      7 | group all with sum(sections.credits per active) as hours
        |   at most one row
        |   ok: sum(sections.credits per active) counts each enrollment at most once

    2 reports checked: 0 inflated totals, 0 silent drops

    """

  expect_result(reports, CommandResult { exit_code: 0, stdout }, declarations)
}

test "credit hours are flagged if an enrollment may come twice, even through a subtotal"
    with scenarios {
  reports = """
    report by_term
      from enrollments
      join sections on sections.id = section_id
      join majors on majors.student_id = enrollments.student_id
      group by term_id with sum(credits per enrollments) as hours
    report by_program
      from enrollments
      join sections on sections.id = section_id
      join majors on majors.student_id = enrollments.student_id
      group by program_id with sum(credits per enrollments) as hours
      group all with sum(hours) as hours
    """

  stdout = """
    r.joins:5:3: error: sum(credits per enrollments) may be inflated: it counts the same enrollment once for each major (line 4)
    r.joins:11:3: error: sum(hours) may be inflated: it counts the same enrollment once for each majors.program_id (line 10)
    2 reports checked: 2 inflated totals, 0 silent drops

    """

  expect_result(reports, CommandResult { exit_code: 1, stdout }, declarations, options: "-q")
}

test "credit hours that include a section with no enrollment are inflated" with scenarios {
  text = """
    table sections (id, credits) row section key (id)
    table enrollments (student_id, section_id, fee) row enrollment key (student_id, section_id)
    relationship enrollments (section_id) -> sections (id)
    report hours
      from sections
      left join enrollments on section_id = sections.id
      group all with sum(credits per enrollments) as hours, sum(fee per enrollments) as fees
    """

  stdout = """
    report hours (r.joins)
      5 | from sections
        |   one row per section
      6 | left join enrollments on section_id = sections.id
        |   one row per section and enrollment (or none)
        |   may repeat each section, since a key of enrollments also needs student_id
        |   keeps every section
      7 | group all with sum(credits per enrollments) as hours, sum(fee per enrollments) as fees
        |   at most one row
        |   error: sum(credits per enrollments) may be inflated: it takes values from rows with no match in enrollments
        |   help: `per enrollments` doesn't cover those rows, so filter them out first with an `is not null` test
        |   ok: sum(fee per enrollments) counts each enrollment at most once

    1 report checked: 1 inflated total, 0 silent drops

    """

  expect_result(text, CommandResult { exit_code: 1, stdout })
}

test "a total with `per` is only accepted if rows with no match give it nothing" with scenarios {
  text = """
    table students (id) row student key (id)
    table sections (id, credits) row section key (id)
    table enrollments (student_id, section_id, staff_id) row enrollment key (student_id, section_id)
    table teachers (section_id, staff_id) row teacher key (section_id, staff_id)
    relationship enrollments (student_id) -> students (id)
    relationship enrollments (section_id) -> sections (id)
    relationship sections (id) -> teachers (section_id)
    report by_section
      from sections
      left join enrollments as e on section_id = sections.id
      group by sections.id with sum(credits per e) as hours
    report usual
      from sections
      left join enrollments on section_id = sections.id
      group all with avg(credits per enrollments) as usual
    report after_the_help
      from sections
      left join enrollments on section_id = sections.id
      filter student_id is not null
      group all with sum(credits per enrollments) as hours, avg(credits per enrollments) as usual
    report loads
      from students
      left join enrollments on student_id = students.id
      left join sections on sections.id = section_id
      group by students.id with sum(credits per enrollments) as hours
    report sure_to_match
      from sections
      left join teachers on section_id = sections.id
      group all with sum(credits per teachers) as taught
    report comes_again
      from sections
      join teachers on section_id = sections.id
      left join enrollments as e on e.section_id = sections.id and e.staff_id = teachers.staff_id
      group all with sum(credits per e) as hours
    """

  stdout = """
    r.joins:11:3: error: sum(credits per e) may be inflated: it takes values from rows with no match in e
    r.joins:15:3: error: avg(credits per enrollments) may be inflated: it takes values from rows with no match in enrollments
    r.joins:34:3: error: sum(credits per e) may be inflated: it counts the same section again in a row with no match in e
    6 reports checked: 3 inflated totals, 0 silent drops

    """

  expect_result(text, CommandResult { exit_code: 1, stdout }, options: "-q")
}

test "a count with `per` is refused with its place" with scenarios {
  reports = """
    report counted
      from enrollments
      join sections on sections.id = section_id
      group all with count(credits per enrollments) as n
    """

  stderr = "r.joins:4:32: only `sum` and `avg` take `per`\n"
  expect_result(reports, CommandResult { exit_code: 2, stderr }, declarations)
}

const not_read =
  "`enrollments` isn't the name of a `from` or a join since this report's start or last grouping"

test "a name from before the last grouping is refused with its place" with scenarios {
  reports = """
    report late
      from enrollments
      join sections on sections.id = section_id
      group by student_id, section_id, credits
      group all with sum(credits per enrollments) as hours
    """

  stderr = "r.joins:5:34: {not_read}\n"
  expect_result(reports, CommandResult { exit_code: 2, stderr }, declarations)
}

test "the name of a `filter exists` is refused with its place" with scenarios {
  reports = """
    report picked
      from sections
      filter exists enrollments on section_id = sections.id
      group all with sum(credits per enrollments) as hours
    """

  stderr = "r.joins:4:34: {not_read}\n"
  expect_result(reports, CommandResult { exit_code: 2, stderr }, declarations)
}
