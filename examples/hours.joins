# A course's credits are meant to be added once for each enrollment.
report credit_hours
  from enrollments
  join courses on courses.id = enrollments.course_id
  group by course_id with sum(credits per enrollments) as hours
  group all with sum(hours) as hours
