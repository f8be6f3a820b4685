# Reviews

## 2027-01-07, of f26ee17

Two bugs. No sum that can count twice was accepted, and nothing panicked.

**Tried:**
- By hand: `per` with left joins, subtotals, averages, earlier reports and names out of reach, and
  the gaps that README.md and NOTES.md name.
- 200,000 random inputs, each run by a new engine on eight sets of data. No accepted sum, `per`, safe
  join, "keeps every", "at most one row" or `-d` line was false. Each was also checked with its
  declarations, columns and tests in another order, which changed a verdict in 97. The five that I read
  are bug 2.
- A file cut short at each byte, given twice or through a link, the output piped back in, a full disk,
  text that isn't UTF-8, and odd names, quotes and comments.
- 3,000 tables and reports (1.4 s), five levels that each left join four reports (3 s), and ten left
  joins of a table with 1,000 columns (3 s, or 15 s with `-d`).

### Bug 1: a sum with `per` is flagged if its value is an accepted average of subtotals

This forecasts credit hours by giving each applicant their department's usual load. Run it after
examples/campus.joins:

```
table applicants (id, department_id) row applicant key (id)
report usual_load
  from enrollments
  join students on students.id = student_id
  join courses on courses.id = course_id
  group by students.id, department_id with sum(credits) as load
  group by department_id with avg(load) as load
report forecast
  from applicants
  left join usual_load on usual_load.department_id = applicants.department_id
  group all with sum(load per applicants) as hours
```

**Right answer:** `ok: sum(load per applicants) counts each applicant at most once`, and exit 0. The
ticket says that it's judged as if each applicant held the value, and no applicant comes twice.
README.md's exception is for values that are "already inflated", but both earlier totals are right and
get `ok`. NOTES.md says that overlapping subtotals can be averaged, and that `per` lets them be added
up. With `max(load)` in place of `avg(load)`, it passes.

**What it did:** exit 1, with this, though no earlier total is flagged:

```
error: sum(load per applicants) adds up values that may already count the same course more than once
help: mend the earlier total
```

### Bug 2: the order of the tests in an `on` decides whether a later drop is flagged

It was seen where an `on` equates one column with two columns of another table.

```
table programs (id) row program key (id)
table students (id, program_id, first_choice) row student key (id)
table offers (student_id, program_id) row offer key (student_id, program_id)
relationship students (program_id) -> programs (id)
report placed
  from students
  left join offers on student_id = students.id
    and offers.program_id = first_choice
    and offers.program_id = students.program_id
  select students.id, offers.program_id
report headcount
  from programs
  left join placed on placed.program_id = programs.id
```

**Right answer:** `warning: silently drops any row of placed that matches nothing: placed.program_id
may be null`, and exit 1, by rule 7 in NOTES.md. Where that column isn't null, it's the student's
`program_id`, which is promised a match. So null is the only reason that a student is lost. Swap the two
`and` lines, which means the same, and that's what the program says.

**What it did:** exit 0, with `0 silent drops` and just the note `leaves out any row of placed…`.

It can be a false alarm too. In `placed`, write `join … dropping unmatched` for the left join, and
`join programs on programs.id = offers.program_id` for the `select`. That gets `silently drops any
student with no match in programs: no relationship promises one`. With the lines swapped, it passes.

### For the owner to decide

Each of these is as README.md or NOTES.md says, but exits with 0 and could hurt a user.

1. **Credit hours can be too high.** `from courses left join enrollments on course_id = courses.id group
   all with sum(credits per enrollments) as hours` includes the credits of every course that nobody
   takes. All that's said is "counts each enrollment at most once". Should it get a warning?
2. **An average with `per` may repeat a value in rows with no match.** Join sections to their teachers,
   and left join seats on both section and teacher. An empty section with two teachers now comes twice.
   `sum(credits per seats)` is flagged for that, but `avg(credits per seats)` gets `ok`.
3. **Any filter on the report's side ends the warning about a null link,** though rule 7 has no such
   exception. If `students.program_code` and `programs.code` may be null, `from programs left join
   students` on those is flagged. Put `filter code is not null` before the join, and it loses just the
   same students, with only a note.
4. **`per` on an earlier report lets overlapping subtotals through.** In examples/subtle.joins,
   `sum(tuition per tuition_by_course)` passes, and is the doubled tuition that SPEC.md is about.
5. **A sum of merged values gets `ok` and a note.** `from students group by tuition group all with
   sum(tuition) as t` adds each different amount once, so it's far too low. `-q` doesn't show the note.
