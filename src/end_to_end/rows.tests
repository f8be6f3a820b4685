// What a row is said to stand for, and which of its columns determine which others.
import server/scenarios { CommandResult }
import ../main { expect_result }

test "a row's name changes at a join that gives it to another column" with scenarios {
  text = """
    table staff (id, manager_id) row employee key (id)
    relationship staff (manager_id) -> staff (id)
    report teams
      from staff
      group by manager_id with count(*) as size
    report managers
      from teams
      join staff on staff.id = teams.manager_id
      select staff.id, staff.manager_id, size
      group all with count(*) as n
    """

  stdout = """
    report teams (r.joins)
      4 | from staff
        |   one row per employee
      5 | group by manager_id with count(*) as size
        |   one row per staff.manager_id
        |   ok: count(*) counts each employee once

    report managers (r.joins)
       7 | from teams
         |   one row per staff.manager_id
       8 | join staff on staff.id = teams.manager_id
         |   one row per teams.manager_id
         |   each teams.manager_id matches at most one row of staff
         |   keeps every teams.manager_id
         |   leaves out any row of staff that matches nothing
       9 | select staff.id, staff.manager_id, size
         |   one row per teams.manager_id
      10 | group all with count(*) as n
         |   at most one row
         |   ok: count(*) counts each teams.manager_id once

    2 reports checked: 0 inflated totals, 0 silent drops

    """

  expect_result(text, CommandResult { exit_code: 0, stdout })
}
