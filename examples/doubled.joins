report tuition_total
  from students
  join enrollments on enrollments.student_id = students.id
  group all with sum(students.tuition) as tuition
