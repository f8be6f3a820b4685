# Notes

## Open questions
- **Which side of a join can "drop students"?** A join is flagged when it may lose rows that are
  already in the pipeline. Rows of the joined table that match nothing only get a note, or every
  lookup such as `from enrollments join courses` would be flagged.
- **Is a repeat ever meant?** Adding up `courses.credits` over all enrollments counts a course once
  for each student, which may be what the author wants. The spec says "only when", so it's flagged,
  and there's no way to overrule that.
- **Is part of a key unsafe even when the rest is fixed?** If a constant or another join fixes the
  rest of the key, the whole key is known and the join is safe. That's derived, and not assumed.

## Rules that must always hold
1. If my sum is accepted, no data that fits my declarations can make it count a value twice in one
   group, even through a subtotal.
2. A join on a complete unique key is never said to multiply my rows.
3. A join on part of a key is never assumed to be safe.
4. If a join can lose one of my students, I'm told, unless I wrote that it may.
5. What I'm told one row stands for, and which columns determine which, is true of all data that
   fits my declarations.
6. Input that can't be understood is refused with its place, and never passes as checked.
