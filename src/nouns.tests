// Takes a grouping's rows through stages that draw on very few names, so that those often clash.
import random { Rng }
import ./campus { last_stage }
import ./catalogs { pick }

const aliases: List<Text> = ["t", "u", "v"]
const column_names: List<Text> = ["a", "b", "c"]

type Named { label: Text, is_grouped_by: Bool = false }

fn Named.answers_to(self, name: Str) -> Bool { @label == name or @label.ends_with(".{name}") }

// There's always one row for each group of `first`, and a total `n` besides these columns.
type Story { text: Text, columns: List<Named> = [], first_alias: Text? = none }

fn Story.means_another(self, name: Str) -> Bool {
  @columns.any(column => column.answers_to(name) and not column.is_grouped_by)
}

fn Story.nameable(self) -> List<Named> {
  @columns.filter(column => @columns.count(other => other.answers_to(column.label)) == 1)
}

// Reads at most one row of `t`.
fn Story.add_table(edit self, verb: Str, alias: Str) {
  @text.add(" {verb} t as {alias} {if verb == "from" { "filter" } else { "on" }} {alias}.a = 1")
  @columns.extend([Named { label: "{alias}.a" }, Named { label: "{alias}.b" }])
}

// Keeps just these columns, gives some of them the new names, and returns the list as it's written.
fn Story.keep(edit self, edit rng: Rng, chosen: [Named], new_names: [Text]) -> List<Text> {
  var list = chosen.map(column => column.label)
  @columns = chosen
  for at, edit column in @columns {
    // One with no table's name always gets a new one, since two columns can't share a label.
    if column.label.contains(".") and rng.chance(0.5) { continue }
    list[at].add(" as {new_names[at]}")
    column.label = new_names[at]
  }

  list
}

fn Story.add_stage(edit self, edit rng: Rng) {
  new_names = rng.sample(column_names, column_names.size)
  alias = pick(edit rng, aliases)
  nameable = @nameable()
  is_free =
    @first_alias != alias and not @columns.any(column => column.label.starts_with("{alias}."))
  if is_free and rng.chance(0.6) {
    @add_table("left join", alias)
  } else if rng.chance(0.5) {
    chosen = rng.sample(nameable, min(nameable.size, rng.between(1, 3)))
    @text.add(" select {(@keep(edit rng, chosen, new_names) + ["n as n"]).join(", ")}")
  } else if nameable.first_where(column => column.is_grouped_by) is some(by) {
    list = @keep(edit rng, [by], new_names)
    per = if @first_alias is some(name) and rng.chance(0.5) { " per {name}" } else { "" }
    @text.add(" group by {list[0]} with avg(n{per}) as n, count(*) as {new_names[1]}")
    @columns.push(Named { label: new_names[1] })
    @first_alias = none
  }
}

test "a row keeps its name until that means another column, and each message uses the same one" {
  var changes = 0
  for seed in 0..2000 {
    var rng = random.new(seed)
    var name = pick(edit rng, column_names + ["t.b"])
    by = if name == "t.b" { "b" } else { "b as {name}" }
    var story = Story {
      text: "from t group by {by} with count(*) as n table t (a, b) key (a) report r",
    }

    order = rng.sample(aliases, 2)
    if rng.chance(0.5) {
      story.text.add(" from first as {order[0]}")
    } else {
      story.add_table("from", order[1])
      story.text.add(" join first as {order[0]} on n > 0")
    }

    story.first_alias = order[0]
    story.columns.push(Named { label: "{order[0]}.{name.last_bytes(1)}", is_grouped_by: true })
    for step in 0..5 {
      stage = last_stage(story.text)
      expect (story.text, story.means_another(stage.grain[0])) == (story.text, false)
      expect (story.text, stage.grain != [name]) == (story.text, story.means_another(name))
      if stage.grain != [name] { changes += 1 }
      name = stage.grain[0]
      for remark in stage.remarks.filter(remark => step > 0 and remark.verdict != :leaves_out) {
        expect remark.message.contains("each {name} ") or remark.message == "keeps every {name}"
      }

      story.add_stage(edit rng)
    }
  }

  expect changes > 1000
}
