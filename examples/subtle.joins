# Each course's total is right, but a student can be in several of them.
report tuition_by_course
  from enrollments
  join students on students.id = enrollments.student_id
  group by course_id with sum(tuition) as tuition

report grand_total
  from tuition_by_course
  group all with sum(tuition) as tuition

# The filter removes the students that the left join was there to keep.
report lab_students
  from students
  left join enrollments on enrollments.student_id = students.id
  filter lab_fee > 0
