# What's true of the university's data. A `?` marks a column that may be null.
table departments (id, name)
  row department
  key (id)

table students (id, name, department_id, tuition)
  row student
  key (id)

table courses (id, title, credits)
  row course
  key (id)

table enrollments (student_id, course_id, lab_fee, grade?)
  row enrollment
  key (student_id, course_id)

relationship students (department_id) -> departments (id)
relationship enrollments (student_id) -> students (id)
relationship enrollments (course_id) -> courses (id)
