// A small university, and ways to ask about a pipeline over its tables.
import ./checker { CheckedStage }
import ./output
import ./parser
import ./remarks { Verdict }
import ./syntax

const declarations = """
  table departments (id, name, budget) key (id) row department
  table students (id, email?, department_id, mentor_id?, tuition) key (id) key (email) row student
  table courses (id, department_id, credits) key (id) row course
  table enrollments (student_id, course_id, term, fee, grade?)
    key (student_id, course_id, term) row enrollment
  table visits (student_id, email?, minutes)
  table accounts (student_id, balance) key (student_id) row account
  table majors (student_id, program_id, is_primary) row major
    key (student_id, program_id)
    key (student_id) where is_primary = true
  table addresses (student_id, kind, valid_from, valid_to?, state) row address
    key (student_id, kind, valid_from)
    key (student_id, kind) where valid_to is null
  relationship students (department_id) -> departments (id)
  relationship students (mentor_id) -> students (id)
  relationship students (id) -> accounts (student_id)
  relationship enrollments (student_id) -> students (id)
  relationship enrollments (course_id) -> courses (id)
  """

// `pipeline` is a report without its heading, and starts on line 1. More reports may follow it.
pub fn last_stage(pipeline: Str) -> CheckedStage {
  var program = syntax.Program {}
  parser.parse(edit program, "tables", declarations)
  parser.parse(edit program, "reports", "report first {pipeline}")
  reports = checker.check(program, lists_dependencies: true)
  stages = reports[reports.size - 1].stages
  stages[stages.size - 1]
}

pub fn grain(pipeline: Str) -> List<Text> { last_stage(pipeline).grain }

pub fn listed(pipeline: Str) -> List<Text> {
  last_stage(pipeline).dependencies.map(output.describe_dependency)
}

pub fn verdicts(pipeline: Str) -> List<Verdict> {
  last_stage(pipeline).remarks.map(remark => remark.verdict)
}

pub fn said(pipeline: Str, verdict: Verdict) -> Text {
  remarks = last_stage(pipeline).remarks.filter(remark => remark.verdict == verdict)
  remarks.map(remark => remark.message).join("\n")
}

pub fn mistake(pipeline: Str) -> Text {
  _ = last_stage(pipeline) catch e { return e.message }
  "none"
}
