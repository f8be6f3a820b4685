// Writes a headcount of students by program in many ways, and runs each on real rows to see whether
// it can lose a student who has a program. The checker has to give just that answer, so a missed
// warning fails here as a false one does.
import random { Rng }
import ./campus
import ./catalogs { Catalog, Relationship, Rows, Table, column_names, pick }
import ./engine { Frame, Test, all_of }

const table_names: List<Text> = ["college", "program", "student"]

// In each table, `a` is the college and `b` is a program's code. A current program has 1 in `c`.
fn draw_catalog(edit rng: Rng, link: [Int]) -> Catalog {
  tables = table_names.map(name => Table {
    name,
    noun: none,
    is_nullable: [rng.chance(0.5), true, true],
    keys: [],
  })

  promised: List<Test> = if rng.chance(0.7) { [:constant("c", 1)] } else { [] }
  Catalog {
    tables,
    relationships: [
      Relationship { child: 2, from: link, parent: 1, to: link, promised },
      Relationship { child: 1, from: [0], parent: 0, to: [0] },
    ],
  }
}

// Joins the programs and their colleges, in either order.
type Earlier { from: Text, joined: Text, is_left: Bool, on: List<Test> }

fn Earlier.draw(edit rng: Rng) -> Earlier {
  order = rng.sample(table_names[..2], 2)
  Earlier {
    from: order[0],
    joined: order[1],
    is_left: rng.chance(0.5),
    on: [:equal("program.a", "college.a")],
  }
}

// The programs go through `earlier` and `filter`, and meet the students on `links` and
// `beside_links`.
type Headcount {
  catalog: Catalog,
  earlier: Earlier?,
  filter: List<Test> = [],
  links: List<Test>,
  beside_links: List<Test> = [],
}

fn Headcount.draw(edit rng: Rng) -> Headcount {
  var links: List<Test> = [:equal("student.b", "program.b")]
  var tests: List<Test> = [
    :not_null("program.b"),
    :not_null("program.c"),
    :constant("program.c", 1),
    :constant("program.b", 1),
  ]

  earlier: Earlier? = if rng.chance(0.8) { Earlier.draw(edit rng) } else { none }
  var colleges: List<Text> = ["program.a"]
  if earlier is not none {
    colleges.push("college.a")
    tests.push(:not_null("college.c"))
  }

  has_two_links = rng.chance(0.6)
  if has_two_links {
    links.push(:equal("student.a", pick(edit rng, colleges)))
    tests.append(colleges.map(label => Test.not_null(label)))
  }

  link: List<Int> = if has_two_links { [0, 1] } else { [1] }
  var drawn = Headcount { catalog: draw_catalog(edit rng, link), earlier, links }
  for test in rng.sample(tests, pick(edit rng, [0, 1, 1, 2, 2, 3])) {
    match rng.below(4) {
      0 => drawn.beside_links.push(test)
      1 => drawn.filter.push(test)
      else => if edit drawn.earlier is some(join) { join.on.push(test) }
    }
  }

  drawn
}

fn filter_stage(tests: [Test]) -> Text {
  if tests.is_empty() { "" } else { "filter {all_of(tests)}" }
}

fn Headcount.stages(self) -> Text {
  join = @earlier else return "from program {filter_stage(@filter)}"
  kind = if join.is_left { "left join" } else { "join" }
  "from {join.from} {kind} {join.joined} on {all_of(join.on)} {filter_stage(@filter)}"
}

fn scan(name: Str, tables: [Rows]) -> Frame {
  engine.scan(name, name, column_names, tables[table_names.find(name) else panic("it's a table")])
}

fn Headcount.programs(self, tables: [Rows]) -> Frame {
  join = @earlier else return scan("program", tables).filtered(@filter)
  scan(join.from, tables).joined(scan(join.joined, tables), join.on, join.is_left).filtered(@filter)
}

// The tests that a student with a program passes.
fn Headcount.has_program(self) -> List<Test> {
  @links.map(link => Test.not_null(link.compared()[0]))
}

fn Headcount.loses_student_with_program(self, tables: [Rows]) -> Bool {
  programs = @programs(tables)
  students = scan("student", tables).filtered(@has_program())
  students.lines.any(line => line.matches(programs, @links + @beside_links).is_empty())
}

fn Headcount.text(self, join: Str) -> Text {
  "{@stages()} {join} student on {all_of(@links + @beside_links)}\n{@catalog.text()}"
}

// The same matches, from the side of the students who have a program.
fn Headcount.roster(self) -> Text {
  columns = @links.map(link => link.compared()[1]).join(", ")
  on = @links.map(link => link.relabeled(label => {
    if label.starts_with("student.") { label } else { "first.{label.last_bytes(1)}" }
  }))

  """
    {@stages()} {filter_stage(@beside_links)} select {columns}
    report roster from student {filter_stage(@has_program())} join first on {all_of(on)}
    {@catalog.text()}
    """
}

const headcount_count = 2000
const data_sets_per_headcount = 100

test "null is blamed, and a roster is sure, just when no student with a program can be lost" {
  set_time_limit(120s)
  var losing = 0
  for seed in 0..headcount_count {
    var rng = random.new(seed)
    drawn = Headcount.draw(edit rng)
    data_sets = List.filled_by(data_sets_per_headcount, _ => drawn.catalog.any_data(edit rng))
    loses = data_sets.any(tables => drawn.loses_student_with_program(tables))
    if loses { losing += 1 }

    headcount = drawn.text(pick(edit rng, ["join", "left join"]))
    if campus.verdicts(headcount).has(:may_drop_joined) == loses {
      panic("seed {seed}: the wrong verdict on a null link\n{headcount}")
    }

    if campus.verdicts(drawn.roster()).has(:may_drop) != loses {
      panic("seed {seed}: the wrong verdict on a drop\n{drawn.roster()}")
    }
  }

  expect headcount_count / 4 < losing < headcount_count * 3 / 4
}
