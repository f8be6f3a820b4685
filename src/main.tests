// These tests run the real main on a simulated machine.
import server/scenarios { CommandResult, run_command, start_command, write_file }

const tables = """
  table students (id, name, tuition) key (id) row student
  table enrollments (student_id, course_id) key (student_id, course_id) row enrollment
  """

fn with_tool(scene: fn()) {
  scenarios.run(main, autostart: false, files: [("tables", tables)], scene)
}

test "a report can come before its tables, and from standard input" with scenarios {
  expected = """
    report names (-)
      2 | from students
        |   one row per student
      3 | select name
        |   one row per student

    1 report checked: 0 inflated totals, 0 silent drops

    """

  with_tool(() => {
    expect run_command("- tables", input: "report names\nfrom students\nselect name")
      == CommandResult { stdout: expected }
  })
}

test "an inflated total exits with 1" with scenarios {
  report = """
    report tuition from students
    join enrollments on student_id = id
    group all with sum(tuition) as total
    """

  with_tool(() => {
    result = run_command("tables -", input: report)
    expect result.exit_code == 1 and result.stdout.contains("1 report checked: 1 inflated total")
  })
}

test "a silent drop exits with 1, and an intended one with 0" with scenarios {
  report = "report enrolled from students join enrollments on student_id = id"
  with_tool(() => {
    expect run_command("tables -", input: report).exit_code == 1
    expect run_command("tables -", input: "{report} dropping unmatched").exit_code == 0
  })
}

test "bad input exits with 2, and prints no verdict" with scenarios {
  with_tool(() => {
    expect run_command("x")
      == CommandResult { exit_code: 2, stderr: "joincheck: \"x\": no such file or folder\n" }
    expect run_command("tables -", input: "report r from students\n  select age")
      == CommandResult { exit_code: 2, stderr: "-:2:10: `age` isn't a column at this stage\n" }
    write_file("binary", [u8(255)])
    expect run_command("binary")
      == CommandResult { exit_code: 2, stderr: "joincheck: binary isn't UTF-8 text\n" }
    expect run_command("").exit_code == 2
    expect run_command("--help").stdout.contains("usage")
  })
}

test "a reader that goes away ends the tool with 141" with scenarios {
  with_tool(() => {
    process = start_command("tables")
    process.close_output()
    expect process.wait_for_exit(1m) == 141
  })
}
