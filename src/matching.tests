import ./campus { grain, said, verdicts }

// The reason that's given for a silent drop, or "" if there's no drop.
fn why_dropped(pipeline: Str) -> Text { said(pipeline, :may_drop).cut_text(": ").1 else "" }

test "a relationship only promises a match in its own direction" {
  expect verdicts("from enrollments join students on id = student_id")
    == [:matches_once, :keeps_all, :leaves_out]
  expect said("from students join enrollments on id = student_id", :may_drop)
    == "silently drops any student with no match in enrollments: no relationship promises one"
}

test "a left join drops nothing, and an intended drop isn't a finding" {
  expect verdicts("from students left join enrollments on id = student_id")
    == [:may_repeat, :keeps_all]
  expect verdicts("from students join enrollments on id = student_id dropping unmatched")
    == [:may_repeat, :leaves_out]
}

test "null matches nothing, whether it's declared or comes from a left join" {
  mentors = "join students as mentor on mentor.id = students.mentor_id"
  expect why_dropped("from students {mentors}") == "students.mentor_id may be null"
  expect why_dropped("from students filter mentor_id is not null {mentors}") == ""
  expect why_dropped(
    "from students left join enrollments on id = student_id join courses on courses.id = course_id"
  ) == "enrollments.course_id may be null"
}

test "a left join that always matches pads nothing" {
  expect why_dropped("""
    from enrollments left join students on id = student_id
    join departments on departments.id = department_id
    """)
    == ""
}

test "any further condition may rule the match out" {
  start = "from enrollments join courses on id = course_id"
  expect why_dropped(
    "{start} and {each("credits > 0", "credits = 3", "credits = id", "fee = grade")}"
  ) == "the join does more than equate a column from each side"
  expect why_dropped("{start} and credits = fee") == "no relationship promises one"
}

test "a match is traced through chains of relationships, and through equal columns" {
  expect why_dropped(
    "from enrollments join accounts on accounts.student_id = enrollments.student_id"
  ) == ""
  expect why_dropped("""
    from visits join students on id = student_id dropping unmatched
    join accounts on accounts.student_id = visits.student_id
    """)
    == ""
}

test "equal columns are remembered through a left join, and through a report that's joined" {
  visitors = "from visits join students on id = student_id dropping unmatched"
  expect why_dropped("""
    {visitors} left join courses on credits = minutes
    join accounts on accounts.student_id = visits.student_id
    """)
    == ""
  expect why_dropped("""
    {visitors} select visits.student_id as visitor
    report second from courses join first on credits = 1 dropping unmatched
    join accounts on student_id = visitor
    """)
    == ""
}

test "a chain goes on through part of a relationship only if the rest can't be null" {
  term = each("term", "term?")
  reason = why_dropped("""
    from notes join sections on sections.course = notes.course
    table notes (course) table classes (course, {term}) table sections (course, term)
    relationship notes (course) -> classes (course)
    relationship classes (course, term) -> sections (course, term)
    """)
  expect reason == if term == "term" { "" } else { "no relationship promises one" }
}

test "a left join's condition doesn't make its left columns equal" {
  expect why_dropped("""
    from students left join visits on tuition = department_id
    join departments on departments.id = tuition
    """)
    == "no relationship promises one"
}

test "a report only promises a match if it still has all of the table's rows" {
  later = "report second from enrollments join first on first.id = enrollments.student_id"
  keeps = each(
    "join departments on departments.id = department_id",
    "left join visits on student_id = id",
  )
  expect why_dropped("from students {keeps} group by students.id {later}") == ""
  loses = each("filter tuition > 0", "join visits on student_id = id dropping unmatched")
  expect why_dropped("from students {loses} group by students.id {later}")
    == "first may have lost the row that would match"
}

test "a table's rows all match its own subtotals" {
  pipeline = """
    from visits group by student_id with sum(minutes) as total
    report second from visits join first on first.student_id = visits.student_id
    """

  expect verdicts(pipeline) == [:matches_once, :keeps_all]
  expect grain(pipeline) == ["row of visits"]
}

test "a sum of no rows is null, and a count isn't" {
  later = "with sum(tuition) as total, count(*) as n join courses on credits ="
  expect why_dropped("from students group all {later} total") == "total may be null"
  expect why_dropped("from students group all {later} n") == "no relationship promises one"
  expect why_dropped("from students group by department_id {later} total")
    == "no relationship promises one"
}

fn why_joined_rows_dropped(pipeline: Str) -> Text {
  said(pipeline, :may_drop_joined).cut_text(": ").1 else ""
}

const mentees = "from students left join students as s on s.mentor_id = students.id"

test "only a test that rules out a null link excuses the joined side" {
  other = each("s.email is not null", "s.mentor_id is null", "s.id = s.tuition")
  expect why_joined_rows_dropped("{mentees} and {other}") == "s.mentor_id may be null"
  excuse = each("s.mentor_id is not null", "s.mentor_id > 0", "s.mentor_id = s.id")
  expect verdicts("{mentees} and {excuse}")[1..] == [:keeps_all, :leaves_out]
}

test "joined rows that another test may lose only get the note" {
  other =
    each("students.tuition > 0", "s.tuition < students.tuition", "s.tuition = students.tuition")
  expect verdicts("{mentees} and {other}") == [:may_repeat, :keeps_all, :leaves_out]
}

test "a joined report's link may be null because of a left join inside it" {
  classes = """
    from students left join enrollments on student_id = id
    report second from courses left join first on first.course_id = courses.id
    """

  expect why_joined_rows_dropped(classes) == "first.course_id may be null"
  expect why_joined_rows_dropped("{classes} and first.grade is not null") == ""
}

test "a null link is named as the `on` names it" {
  name = each("mentor", "guide")
  expect why_joined_rows_dropped("""
    from students select mentor_id as mentor, mentor_id as guide
    report second from students left join first as f on {name} = id
    """)
    == "f.{name} may be null"
}

test "`is not null` leaves a match sure only if it's on a link of the joined side" {
  on = "courses on id = course_id"
  expect why_dropped("from enrollments join {on} and id is not null") == ""
  expect why_dropped("from enrollments left join {on} and id is not null filter credits > 0") == ""
  expect why_dropped("from enrollments join {on} and {each("credits", "course_id")} is not null")
    == "the join does more than equate a column from each side"
}

const housing = """
  table people (id, status, tutor_id?, age) key (id) row person
  table homes (owner, kind, town, sold?) key (owner) where kind = 'main' and sold is null
  table towns (id) key (id)
  table bills (payer)
  relationship bills (payer) -> people (id)
  relationship people (id) where status in ('active', 'away')
    -> homes (owner) where kind = 'main' and sold is null
  relationship people (tutor_id) where status = 'active' -> people (id) where age >= 18
  """

fn may_drop(pipeline: Str) -> Bool { verdicts("{pipeline} {housing}").has(:may_drop) }

test "a left-hand `where` applies to rows that are known to pass it before the join" {
  passing = each(
    "filter status = 'active'",
    "filter exists towns on towns.id = age and status = 'away'",
    "join towns on towns.id = age and status = 'away' dropping unmatched",
    "filter status = 'active' group by id",
    "select id, status as s filter s = 'away' select id report second from first as people",
    "left join towns on towns.id = age and status = 'away' filter towns.id is not null",
  )

  expect not may_drop("from people {passing} join homes on owner = people.id")
}

test "a left-hand `where` doesn't apply to rows that may not pass it" {
  other = each(
    "",
    "filter status in ('active', 'gone')",
    "filter id = 7",
    "left join towns on towns.id = age and status = 'away'",
    "group by id with max(status) as status filter status = 'active'",
    "join people as other on other.age = people.age and other.status = 'active'",
  )

  expect may_drop("from people {other} join homes on owner = people.id")
  expect may_drop("from people join homes on owner = id and status = 'active'")
}

test "a later link's left-hand `where` has to follow from the link before it" {
  promised = each("where kind = 1", "where kind = 3", "")
  is_sure = not may_drop("""
    from a filter kind = 1 join c on c.x = a.x
    table a (x, kind) table b (x, kind) table c (x)
    relationship a (x) -> b (x) {promised}
    relationship b (x) where kind in (1, 2) -> c (x)
    """)
  expect is_sure == (promised == "where kind = 1")
}

test "the joined side's own tests count towards a left-hand `where`, for its null link" {
  start = "from people left join people as pupil on pupil.tutor_id = people.id"
  expect why_joined_rows_dropped("{start} and pupil.status = 'active' {housing}")
    == "pupil.tutor_id may be null"
  expect why_joined_rows_dropped("{start} {housing}") == ""
}

const active = "from people filter status = 'active'"

test "tests on the joined side leave a match sure if they follow from the right-hand `where`" {
  start = "{active} join homes on owner = id and"
  expect not may_drop(
    "{start} {each("sold is null and kind = 'main'", "kind in ('main', 'other')", "kind is not null")}"
  )
  stricter = each("kind = 'other'", "kind = 'main' and town = 1", "kind != 'other'", "kind = town")
  expect why_dropped("{start} {stricter} {housing}")
    == "the join does more than equate a column from each side"
}

test "a left join that's sure of a match that passes its tests pads nothing" {
  rest = "left join homes on owner = id and kind = 'main' filter town = 1"
  expect not may_drop("{active} {rest}")
  expect may_drop("from people {rest}")
}

test "a joined report may have filters that follow from the right-hand `where`" {
  later = "report second {active} join first on owner = id"
  expect not may_drop("from homes filter kind = 'main' {later} and sold is null")
  expect not may_drop("from homes group by owner, kind as k filter k = 'main' {later}")
  loses = each(
    "filter kind = 'main' filter town = 1",
    "filter exists towns on kind = 'main'",
    "group by owner with max(kind) as kind filter kind = 'main'",
    "left join homes as h on h.town = homes.town filter h.kind = 'main' select homes.owner",
  )

  expect why_dropped("from homes {loses} {later} {housing}")
    == "first may have lost the row that would match"
}

test "only the last link of a chain says what the match passes" {
  tested = each("kind = 1", "kind = 2")
  is_sure = not may_drop("""
    from a join c on c.x = a.x and {tested}
    table a (x) table b (x, kind) table c (x, kind)
    relationship a (x) -> b (x) where kind = 1
    relationship b (x) -> c (x) where kind = 2
    """)
  expect is_sure == (tested == "kind = 2")
}

test "two relationships don't promise one row that passes both of their tests" {
  expect may_drop("""
    from a join b on b.x = a.x and y = 1 and z = 1
    table a (x) table b (x, y, z)
    relationship a (x) -> b (x) where y = 1
    relationship a (x) -> b (x) where z = 1
    """)
}

test "a null link is flagged if the report's own tests follow from the right-hand `where`" {
  pupils = "left join people as pupil on pupil.tutor_id = people.id and pupil.status = 'active'"
  age = each("18", "21")
  report =
    each("from people filter age >= {age} {pupils}", "from people {pupils} and people.age >= {age}")

  expect why_joined_rows_dropped("{report} {housing}")
    == if age == "18" { "pupil.tutor_id may be null" } else { "" }
}

test "a match that would be sure but for a left-hand `where` says so" {
  start = each("from people join homes on owner = id", "from bills join homes on owner = payer")
  expect why_dropped("{start} {each("", "and kind = 'main'")} {housing}")
    == "a relationship only promises one where status in ('active', 'away')"
  expect why_dropped("{start} and kind = 'other' {housing}")
    == "the join does more than equate a column from each side"
}

test "the `where` that's named is the first declared that's all that stands in the way" {
  tables = """
    table a (x, p) table b (x, q) table c (x, r)
    relationship b (x) where q = 0 -> c (x)
    relationship a (x) where p = 1 -> c (x) where r = 1
    relationship a (x) where p = 2 -> b (x)
    relationship a (x) where p = 3 -> c (x) where r = 3
    """

  only = "a relationship only promises one where"
  expect why_dropped("from a join c on c.x = a.x {tables}") == "{only} p = 1"
  expect why_dropped("from a join c on c.x = a.x and r = 3 {tables}") == "{only} p = 3"
  expect why_dropped("from a filter p = 2 join c on c.x = a.x {tables}") == "{only} q = 0"
}

test "a chain that lacks two conditions has the usual reason" {
  expect why_dropped("""
    from a join c on c.x = a.x
    table a (x, p) table b (x, q) table c (x)
    relationship a (x) where p = 1 -> b (x) relationship b (x) where q = 1 -> c (x)
    """)
    == "no relationship promises one"
}

test "null is the reason if it's the only doubt left, wherever its test is" {
  on = each(
    "tutor.id = people.tutor_id and tutor.age >= 18",
    "tutor.age >= 18 and tutor.id = people.tutor_id",
  )

  expect why_dropped("{active} join people as tutor on {on} {housing}")
    == "people.tutor_id may be null"
  expect why_dropped("""
    from towns left join people on age = towns.id and status = 'active'
    join homes on kind = 'main' and owner = people.id {housing}
    """)
    == "people.id may be null"
}

test "a left-hand `where` isn't blamed while a link may be null too" {
  expect why_dropped("from people join people as tutor on tutor.id = people.tutor_id {housing}")
    == "people.tutor_id may be null"
}
