// Runs the real main on a simulated machine, to test its options, files and exit codes. The tests
// in end_to_end/ use the same helpers, and are about what it says of reports.
import server/scenarios { CommandResult, run_command, start_command, write_file }

const tables = """
  table students (id, name, tuition) key (id) row student
  table enrollments (student_id, course_id) key (student_id, course_id) row enrollment
  """

const programs = """
  table students (id, program_id?, home_id, status) row student key (id)
  table programs (id, name) row program key (id)
  relationship students (program_id) -> programs (id)
  relationship students (home_id) -> programs (id)
  """

const campus: Str = embed "../examples/campus.joins"
const doubled: Str = embed "../examples/doubled.joins"
const hours: Str = embed "../examples/hours.joins"
const mended: Str = embed "../examples/mended.joins"
const subtle: Str = embed "../examples/subtle.joins"

pub fn with_tool(scene: fn()) {
  scenarios.run(
    main,
    autostart: false,
    files: [
      ("tables", tables),
      ("programs", programs),
      ("campus", campus),
      ("doubled", doubled),
      ("hours", hours),
      ("mended", mended),
      ("subtle", subtle),
    ],
    scene,
  )
}

// Runs the command on two files: d.joins, which has `declarations`, and r.joins, which has `text`.
pub fn expect_result(
  text: Str,
  expected: CommandResult,
  declarations: Str = "",
  options: Str = "",
) {
  with_tool(() => {
    write_file("d.joins", declarations)
    write_file("r.joins", text)
    expect run_command("{options} d.joins r.joins") == expected
  })
}

test "the doubled tuition total is explained, stage by stage" with scenarios {
  expected = """
    report tuition_total (doubled)
      2 | from students
        |   one row per student
      3 | join enrollments on enrollments.student_id = students.id
        |   one row per enrollment
        |   may repeat each student, since a key of enrollments also needs course_id
        |   warning: silently drops any student with no match in enrollments: no relationship promises one
        |   help: use `left join` to keep them, or add `dropping unmatched` if that's intended
      4 | group all with sum(students.tuition) as tuition
        |   at most one row
        |   error: sum(students.tuition) may be inflated: it counts the same student once for each enrollment (line 3)
        |   help: group the other side before joining it, or use `filter exists` if it only picks rows

    1 report checked: 1 inflated total, 1 silent drop

    """

  with_tool(() => {
    expect run_command("campus doubled") == CommandResult { exit_code: 1, stdout: expected }
    expect run_command("-d campus doubled").stdout.contains("  students.id -> students.name, ")
  })
}

test "--quiet prints just the findings" with scenarios {
  expected = """
    subtle:9:3: error: sum(tuition) may be inflated: it counts the same student once for each enrollments.course_id (line 8)
    subtle:15:3: warning: silently drops the rows that the left join kept with no match in enrollments: a comparison with null never passes
    3 reports checked: 1 inflated total, 1 silent drop

    """

  with_tool(() => {
    expect run_command("-q campus subtle") == CommandResult { exit_code: 1, stdout: expected }
    expect run_command("-q campus mended")
      == CommandResult { stdout: "3 reports checked: 0 inflated totals, 0 silent drops\n" }
  })
}

test "--quiet is refused with --dependencies" with scenarios {
  with_tool(() => {
    result = run_command("-q -d campus mended")
    expect result.exit_code == 2 and result.stdout == "" and result.stderr.contains("--quiet")
  })
}

test "a report can come before its tables, and from standard input" with scenarios {
  expected = """
    report names (-)
      2 | from students
        |   one row per student
      3 | select name
        |   one row per student

    1 report checked: 0 inflated totals, 0 silent drops

    """

  with_tool(() => {
    expect run_command("- tables", input: "report names\nfrom students\nselect name")
      == CommandResult { stdout: expected }
  })
}

test "a comment doesn't hide the reports in a file whose lines end in CR" with scenarios {
  report = "# Tuition\rreport enrolled from students\rjoin enrollments on student_id = id\r"
  with_tool(() => {
    result = run_command("-q tables -", input: report)
    expect result.exit_code == 1 and result.stdout.starts_with("-:3:1: warning: silently drops")
  })
}

test "an inflated total exits with 1" with scenarios {
  report = """
    report tuition from students
    join enrollments on student_id = id
    group all with sum(tuition) as total
    """

  with_tool(() => {
    result = run_command("tables -", input: report)
    expect result.exit_code == 1 and result.stdout.contains("1 report checked: 1 inflated total")
  })
}

test "a silent drop exits with 1, and an intended one with 0" with scenarios {
  report = "report enrolled from students join enrollments on student_id = id"
  with_tool(() => {
    expect run_command("tables -", input: report).exit_code == 1
    expect run_command("tables -", input: "{report} dropping unmatched").exit_code == 0
  })
}

test "bad input exits with 2, and prints no verdict" with scenarios {
  with_tool(() => {
    expect run_command("x")
      == CommandResult { exit_code: 2, stderr: "joincheck: \"x\": no such file or folder\n" }
    expect run_command("tables -", input: "report r from students\n  select age")
      == CommandResult { exit_code: 2, stderr: "-:2:10: `age` isn't a column at this stage\n" }
    write_file("binary", [u8(255)])
    expect run_command("binary")
      == CommandResult { exit_code: 2, stderr: "joincheck: binary isn't UTF-8 text\n" }
    expect run_command("").exit_code == 2
    expect run_command("--help").stdout.contains("usage")
  })
}

test "input with no report exits with 2, and a mistake in it comes first" with scenarios {
  refusal = CommandResult { exit_code: 2, stderr: "joincheck: no reports to check\n" }
  with_tool(() => {
    expect run_command("-", input: "") == refusal
    expect run_command("-q programs") == refusal
    expect run_command("-d programs -", input: "# report r from students") == refusal
    expect run_command("programs -", input: "table programs (id)")
      == CommandResult { exit_code: 2, stderr: "-:1:7: `programs` is declared twice\n" }
  })
}

test "a reader that goes away ends the tool with 141" with scenarios {
  with_tool(() => {
    process = start_command("campus mended")
    process.close_output()
    expect process.wait_for_exit(1m) == 141
  })
}
