# Notes

README.md explains the language, and the words that are used here.

## Rules that must always hold
1. If my sum is accepted, no data that fits my declarations can make it count a value twice in one
   group, even through a subtotal, except once for each row of what I named with `per`. An accepted
   sum or average with `per` takes no value from a row that has no such row.
2. A join on a complete unique key is never said to multiply my rows. That includes a conditional key
   whose tests are in `on`.
3. A join on part of a key is never assumed to be safe.
4. A conditional key or relationship is never relied on for rows that may not pass its condition.
5. If a join can lose one of the students already in my report, I'm told, unless I wrote that it may.
6. If a join can lose students only because the column that links them may be null, I'm told,
   whichever side they're on, unless I wrote that they may go. A joined side whose equated columns
   can't be null never gets that warning. The known exceptions, which only get a note, are the null
   links under "Limits" in README.md.
7. What I'm told one row stands for, and which columns determine which, is true of all data that
   fits my declarations. A row is never called by a name that means another column at that stage.
8. Writing `per` in one total changes nothing that's said about that stage's other totals, or about
   any stage before it.
9. The order of the tests in an `on` or a filter never decides whether something is flagged.
10. Input that can't be understood is refused with its place, and never passes as checked. A check
    that exits with 0 has checked at least one report.

## Other rules that a user would notice

### What a row is called
- "One row per student" means at most one. "(or none)" marks a part that may be null. The row of
  `group all` stands for nothing else, even if at most one student went into it.
- A group is called by the column that it was grouped by. Once that name could mean another column,
  even an equal one, it's called by its column's present name, or if that won't do, "earlier" and the
  old one.
- Names that aren't a column's never change. Those are a `row` name, "value of …", and a name such as
  "enrollments.term as other", which a join gives its joined side if both sides would have the same.

### Keys and repeats
- Any number of rows may have null in a key. A join on that key is still safe, as null matches nothing.
- `a = 7` and `a in (7)` fix a column to a constant. A range doesn't, even if only one value fits it,
  and nor does `a in ('x', "x")`, though it meets a `where a = 'x'`.
- A join on part of a key is safe if a constant or another join fixes the rest.
- A table with no key may hold identical rows, so no join to it is safe.
- `=` is taken to be the equality that keys use. Types and collations aren't modeled.
- If a join would be safe were one key to have no condition, the reason that it may repeat is the
  first such key's `where`. Otherwise a key whose tests aren't known to pass isn't mentioned.
- `--dependencies` starts from constants, single columns and keys, so it isn't a full list.

### Matches and drops
- A relationship promises at least one match for each row that has no null in its columns. Its
  target needn't be a key, and only a key promises at most one. Relationships chain.
- In the first link of a chain, a column that can't be null meets a left-hand `where … is not null`.
- An inner join is only sure to keep its rows if it equates at least one column, those columns can't
  be null, and the other side still has the row that's promised to match. Any other test in `on`, and
  any filter in a report that's joined, has to be on that row's table and follow from the right-hand
  `where` of the chain's last link. `is not null` on an equated column of the joined side never puts
  the report's own rows in doubt, whether it's in `on` or in a joined report.
- If a join can only lose the rows of a side that fail its own tests in `on`, or have null in an
  equated column, later joins take that as a filter. After any other loss, or a `filter exists`, that
  side may have lost any row.
- A link's column stands for any that it's equal to wherever that one isn't null, as `colleges.id` does
  for `programs.college_id` after `colleges left join programs`.
- If a match would be sure but for one relationship's left-hand `where`, that's the reason for the
  drop, for the first such relationship declared. If it would be sure but for null in the report's
  own column, that's the reason. With several doubts, it's the first test in `on` that isn't an
  equated column or may be null, and failing that, the lack of a relationship or of rows.
- For the joined side of any join, but not of a `filter exists`, the tests that name only that side
  are set aside. The rows that pass them are flagged if an equated column may be null there, and
  they'd otherwise all be sure to match. Those tests count towards a left-hand `where`. That's one
  silent drop, which names the first such column in `on`, and follows any warning about the report's
  own rows. `dropping unmatched` doesn't excuse it.
- That drop isn't flagged once the report has been filtered, or if `on` has a test on the report's
  side alone. But a test isn't held against the match if it follows from the right-hand `where`, or is
  `is not null` on an equated column, or on a column of the match's table that's declared to have no
  null. Tables can't be marked as ones to keep whole.
- A `filter` or `filter exists` that compares a column from a left join's right side is flagged as
  a silent drop, unless that join is sure to match, or this stage or an earlier one has said that
  those rows go, as `is not null` does. The same goes for a sum, average, minimum or maximum of such
  a column, which is null where nothing matched, so a filter on a total isn't let off like SQL's
  HAVING. Other filters aren't flagged.
- A left join on a column that may be null is taken to be able to miss for any row, whatever a
  relationship promises, except in tracing a link and in asking whether a total with `per` takes a
  value from a row with no match. So a sum `per` the second of two chained left joins can be flagged
  for a repeat in such rows though it's safe. A filter with `is not null` on that side clears it.

### Totals
- A sum is traced to the original values, through any subtotal, count, average, minimum or maximum.
  `avg` and `count` of a column only ask that the values they're given aren't repeated, so
  overlapping subtotals can be averaged but not added up.
- `per` doesn't ask that a row of NAME determines the value. The only repeat that's held against an
  `avg` with `per` is two values from one row of NAME.
- If a sum has several faults, it's told the first of these: its values are already inflated, an
  original value or a row of NAME may come twice, a value may come again in a row with no NAME, or one
  may come from such a row at all. The last isn't held against a later total.
- `count(*)` is never flagged, and the output says what it counts.
- `min`, `max` and `count(distinct …)` get no verdict, and `sum(distinct …)` is refused.
- Counting a column whose equal values a grouping has merged gets no note, unlike a sum or an average.

### Input
- Tables and relationships may be declared anywhere. A report can only use reports before it, and
  only those whose columns all have different names.
- There's no limit on how deep a chain of reports goes. Real ones are under ten deep.
- Names are case-sensitive, line breaks don't matter, and no word is reserved. But `true` and
  `false` after a comparison, `exists` after `filter` and `distinct` in a total have their own
  meanings, so a column with such a name needs its table's name there.
- A name is made of letters, digits and `_`. A combining mark, as in a decomposed `é`, is refused.
- A total or a renamed column has no table's name, so it can't be named once a join brings in another
  column of that name. Give it a different one first.
- A line ends at LF, CR LF or CR. A `#` comment also stops at Unicode's other line breaks. Of those,
  a form feed counts as a space, and the rest are refused.
- Text goes in either kind of quote, on one line, with no escapes.
- The first mistake in the input ends the run, and no verdicts are printed.
- If all the files together have no mistake and no report, just `joincheck: no reports to check` is
  printed, on standard error.
