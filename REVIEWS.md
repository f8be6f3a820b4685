# Reviews

Bugs 2 to 6 and gaps 1 to 3 have been mended. README.md gives the other findings as limits.

## 2027-01-07, of f26ee17

Two bugs. No sum that can count twice was accepted, and nothing panicked.

**Tried:**
- By hand: `per` with left joins, subtotals, averages, earlier reports and names out of reach, and
  the gaps that README.md and NOTES.md name.
- 200,000 random inputs, each run by a new engine on eight sets of data. No accepted sum, `per`, safe
  join, "keeps every", "at most one row" or `-d` line was false. Each was also checked with its
  declarations, columns and tests in another order, which changed a verdict in 97. The five that I read
  are bug 2.
- A file cut short at each byte, given twice or through a link, the output piped back in, a full disk,
  text that isn't UTF-8, and odd names, quotes and comments.
- 3,000 tables and reports (1.4 s), five levels that each left join four reports (3 s), and ten left
  joins of a table with 1,000 columns (3 s, or 15 s with `-d`).

### Bug 1: a sum with `per` is flagged if its value is an accepted average of subtotals

This forecasts credit hours by giving each applicant their department's usual load. Run it after
examples/campus.joins:

```
table applicants (id, department_id) row applicant key (id)
report usual_load
  from enrollments
  join students on students.id = student_id
  join courses on courses.id = course_id
  group by students.id, department_id with sum(credits) as load
  group by department_id with avg(load) as load
report forecast
  from applicants
  left join usual_load on usual_load.department_id = applicants.department_id
  group all with sum(load per applicants) as hours
```

**Right answer:** `ok: sum(load per applicants) counts each applicant at most once`, and exit 0. The
ticket says that it's judged as if each applicant held the value, and no applicant comes twice.
README.md's exception is for values that are "already inflated", but both earlier totals are right and
get `ok`. NOTES.md says that overlapping subtotals can be averaged, and that `per` lets them be added
up. With `max(load)` in place of `avg(load)`, it passes.

**What it did:** exit 1, with this, though no earlier total is flagged:

```
error: sum(load per applicants) adds up values that may already count the same course more than once
help: mend the earlier total
```

### Bug 2: the order of the tests in an `on` decides whether a later drop is flagged

It was seen where an `on` equates one column with two columns of another table.

```
table programs (id) row program key (id)
table students (id, program_id, first_choice) row student key (id)
table offers (student_id, program_id) row offer key (student_id, program_id)
relationship students (program_id) -> programs (id)
report placed
  from students
  left join offers on student_id = students.id
    and offers.program_id = first_choice
    and offers.program_id = students.program_id
  select students.id, offers.program_id
report headcount
  from programs
  left join placed on placed.program_id = programs.id
```

**Right answer:** `warning: silently drops any row of placed that matches nothing: placed.program_id
may be null`, and exit 1, by rule 7 in NOTES.md. Where that column isn't null, it's the student's
`program_id`, which is promised a match. So null is the only reason that a student is lost. Swap the two
`and` lines, which means the same, and that's what the program says.

**What it did:** exit 0, with `0 silent drops` and just the note `leaves out any row of placed…`.

It can be a false alarm too. In `placed`, write `join … dropping unmatched` for the left join, and
`join programs on programs.id = offers.program_id` for the `select`. That gets `silently drops any
student with no match in programs: no relationship promises one`. With the lines swapped, it passes.

### For the owner to decide

Each of these is as README.md or NOTES.md says, but exits with 0 and could hurt a user.

1. **Credit hours can be too high.** `from courses left join enrollments on course_id = courses.id group
   all with sum(credits per enrollments) as hours` includes the credits of every course that nobody
   takes. All that's said is "counts each enrollment at most once". Should it get a warning?
2. **An average with `per` may repeat a value in rows with no match.** Join sections to their teachers,
   and left join seats on both section and teacher. An empty section with two teachers now comes twice.
   `sum(credits per seats)` is flagged for that, but `avg(credits per seats)` gets `ok`.
3. **Any filter on the report's side ends the warning about a null link,** though rule 7 has no such
   exception. If `students.program_code` and `programs.code` may be null, `from programs left join
   students` on those is flagged. Put `filter code is not null` before the join, and it loses just the
   same students, with only a note.
4. **`per` on an earlier report lets overlapping subtotals through.** In examples/subtle.joins,
   `sum(tuition per tuition_by_course)` passes, and is the doubled tuition that SPEC.md is about.
5. **A sum of merged values gets `ok` and a note.** `from students group by tuition group all with
   sum(tuition) as t` adds each different amount once, so it's far too low. `-q` doesn't show the note.

## 2027-01-07, a second review, of 5d8a4e8

Four more bugs, numbered on from those above. Two lose students and exit with 0. No sum that can count
twice was accepted, and nothing panicked.

**Tried:**
- Warnings that should come and don't, and false alarms. 20,000 random inputs, on one schema with keys
  of two columns, null links and conditions, were each run on 250 sets of data, except for any that
  passed 3,000 rows. Every inflated sum was flagged, and I was told of every join that repeated or lost
  the report's own rows. In 812 joins, null was the only cause seen for a loss on the joined side, with
  no warning. I read about 20 of the shortest, which were self-joins, gap 3 above, and bugs 3 and 4.
- By hand: what rows are called in a later report, and one test moved between `on`, a filter and an
  earlier report.
- The command line: odd options and file names, a folder, pipes as files, closed standard streams, and
  5,000 files.
- 200 conditional relationships from one table, 120 left joined reports, a grouping by 1,000 columns,
  and an `in` with 200,000 constants. Each took about a second or less.

### Bug 3: a headcount loses its undeclared students, if a link's two columns come from two tables

```
table colleges (id) row college key (id)
table programs (college_id, code) row program key (college_id, code)
table students (id, college_id, program_code?) row student key (id)
relationship programs (college_id) -> colleges (id)
relationship students (college_id, program_code) -> programs (college_id, code)
report headcount
  from colleges
  left join programs on programs.college_id = colleges.id
  left join students on students.college_id = colleges.id and program_code = code
  group by colleges.id, code with count(students.id) as students
```

**Right answer:** `warning: silently drops any row of students that matches nothing:
students.program_code may be null`, and exit 1, by rule 7 in NOTES.md. Every program is in the report,
beside its college, so every student with a program matches. Null is the only reason that one is lost.

**What it did:** exit 0, with `0 silent drops` and just the note `leaves out any row of students…`.
With `students.college_id = programs.college_id`, which gives the same rows, it warns.

### Bug 4: the same loss, if an earlier join's `on` has the relationship's right-hand test

```
table colleges (id) row college key (id)
table programs (id, college_id, is_current) row program key (id) where is_current = true
table students (id, program_id?) row student key (id)
relationship programs (college_id) -> colleges (id)
relationship students (program_id) -> programs (id) where is_current = true
report headcount
  from colleges
  join programs on college_id = colleges.id and is_current = true dropping unmatched
  left join students on program_id = programs.id
```

**Right answer:** the warning that `students.program_id may be null`, and exit 1, by rule 7. Every
current program is in the report, and every student with a program is promised a current one. NOTES.md
says that a *joined report* which narrowed a table by an `on` may have lost any row, but no report is
joined here, and rule 7 has no such exception.

**What it did:** exit 0, with `0 silent drops` and just the note. It's the same with `left join
programs`. Move `is_current = true` to a `filter` after that join, which gives the same rows, and it warns.

### Bug 5: "one row per" names a column that can repeat

```
table staff (id, manager_id) row employee key (id)
relationship staff (manager_id) -> staff (id)
report teams
  from staff
  group by manager_id with count(*) as size
report managers
  from teams
  join staff on staff.id = teams.manager_id
  select staff.id, staff.manager_id, size
```

**Right answer:** after the join, one row per `teams.manager_id`, or per employee. By rule 5, what a row
is said to stand for is true of all data.

**What it did:** it says `one row per staff.manager_id` after the join and after the `select`. There,
that's the name of the manager's own manager. With staff (1, 1), (2, 1), (3, 1), (4, 2) and (5, 3), the
report has three rows, and `staff.manager_id` is 1 in all of them. A `count(*)` after it gets `ok:
count(*) counts each staff.manager_id once`. The list from `-d` is right.

### Bug 6: `is not null` on the link, in a joined report's filter, gives a false silent drop

```
table programs (id, code?) row program key (id) key (code)
table students (id, program_code) row student key (id)
relationship students (program_code) -> programs (code)
report coded
  from programs
  filter code is not null
report roster
  from students
  join coded on code = program_code
```

**Right answer:** `keeps every student`, and exit 0. The filter only removes programs that couldn't
match. NOTES.md says that "`is not null` on an equated column of the joined side never puts the report's
own rows in doubt". With that test in the `on`, and no filter, it passes.

**What it did:** exit 1, with `warning: silently drops any student with no match in coded: coded may
have lost the row that would match`.

### More for the owner to decide

NOTES.md allows each of these, but they exit with 0 and could hurt a user. The first two use
examples/campus.joins.

6. **A grouping can hide a repeat from an average.** After `from students left join enrollments on
   student_id = id`, `avg(tuition)` is flagged. `group by id, course_id with max(tuition) as t group all
   with avg(t) as a` is the same wrong number, weighted by courses taken, and gets `ok`.
7. **A test in `on` can undo a joined report's left join.** Let `bills` be `from students left join
   enrollments on student_id = id group by id, department_id with sum(lab_fee) as fees`. `from bills
   filter fees < 100` is flagged, as it loses the students with no enrollment. `from departments left
   join bills on department_id = departments.id and fees < 100` loses them too, with only a note.
8. **`min` or `max` of a link ends the warning about its nulls,** though rule 7 has no such exception.
   With bug 4's tables, let `chosen` be `from students group by id with max(program_id) as program_id`.
   `from programs left join chosen on program_id = programs.id` loses just the students with no program,
   with only a note. With `group by id, program_id`, it's flagged.
