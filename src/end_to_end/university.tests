// Tables that the tests of several subjects share.
pub const declarations = """
  table students (id, email?, tuition) row student key (id) key (email)
  table courses (id, credits) row course key (id)
  table enrollments (student_id, course_id, fee) row enrollment key (student_id, course_id)
  table visits (student_id, minutes)
  relationship enrollments (student_id) -> students (id)
  relationship enrollments (course_id) -> courses (id)
  """
