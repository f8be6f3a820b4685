# Bring the enrollments down to one row per student first, and then join.
report lab_fees
  from enrollments
  group by student_id with sum(lab_fee) as fees

report income_by_department
  from students
  left join lab_fees on lab_fees.student_id = students.id
  join departments on departments.id = students.department_id
  group by departments.id, departments.name
    with sum(tuition) as tuition, sum(fees) as fees, count(*) as students

# If the courses only decide which students count, don't join them at all.
report tuition_of_enrolled_students
  from students
  filter exists enrollments on enrollments.student_id = students.id
  group all with sum(tuition) as tuition
