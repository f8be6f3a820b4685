import ./campus { grain, mistake }

test "a table has one row per row, even without a key or with its key left out" {
  expect grain("from students select tuition") == ["student"]
  expect grain("from visits") == ["row of visits"]
}

test "names are looked up as they stand at that stage" {
  expect mistake("from students as s select s.id as n, tuition select n, s.tuition") == "none"
  expect mistake("from students as s select students.id")
    == "`students.id` isn't a column at this stage"
  expect mistake("from students select id as n select id") == "`id` isn't a column at this stage"
  expect mistake("from students select id, email as id select id")
    == "`id` could be students.id or id"
  expect mistake("from students select id as n, email as n")
    == "there's already a column called `n`"
  expect mistake("from students report first from courses") == "`first` is declared twice"
  expect mistake("from students report courses from courses") == "`courses` is declared twice"
  expect mistake("select id") == "expected `from`, but found `select`"
}
