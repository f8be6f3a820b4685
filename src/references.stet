// Looks up the names that a stage uses, and gives columns the new names that it chooses.
import ./conditions { Condition }
import ./facts { Column, Row }
import ./lineage { SourceUse }
import ./meaning { describes, is_visible }
import ./relation { Field, Relation }
import ./syntax { Reference, Selected }
import ./tokens { Mistake, Name, Place }

spec fn answers_to(field: Field, reference: Reference) -> Bool {
  field.name == reference.name and match reference.qualifier {
    none => true
    some(written) => field.qualifier is some(own) and own == written
  }
}

pub fn find_field(fields: [Field], reference: Reference) -> Field {
  // A name means the one field that answers to it, and is refused if there are none or several.
  claim succeeds == (fields.count(field => answers_to(field, reference)) == 1)
  claim if succeeds { fields.has(result) and answers_to(result, reference) }

  matches = fields.filter(field => field.is_called(reference.qualifier, reference.name))
  if matches.size == 1 { return matches[0] }
  problem = if matches.is_empty() {
    "isn't a column at this stage"
  } else {
    "could be {matches.map(field => field.label()).join(" or ")}"
  }

  fail Mistake { place: reference.place, message: "`{reference.text()}` {problem}" }
}

pub fn find_source(rows: Relation, name: Name) -> SourceUse {
  claim succeeds == any used in rows.sources { used.alias == name.text }
  claim if succeeds { rows.sources.has(result) and result.alias == name.text }

  rows.sources.last_where(used => used.alias == name.text) else fail name.mistake(
    "`{name.text}` isn't the name of a `from` or a join since this report's start or last grouping"
  )
}

// Returns the fields that a list chooses, under their new names.
pub fn selection(rows: Relation, list: [Selected]) -> List<Field> {
  claim if succeeds {
    every field in result { field.is_among(rows.fields) }
  }

  var fields = List<Field>(), labels = Set<Text>()
  for selected in list {
    var field = find_field(rows.fields, selected.reference)
    if selected.new_name is some(name) { (field.qualifier, field.name) = (none, name.text) }
    add_label(edit labels, field.label(), selected.new_name?.place else selected.reference.place)
    fields.push(field)
  }

  fields
}

pub fn select(edit rows: Relation, list: [Selected]) {
  // Only the fields and the names change, and each field keeps its lineage.
  claim identical(rows, Relation { ..old rows, fields: rows.fields, names: rows.names })
  claim every field in rows.fields { field.is_among((old rows).fields) }
  claim every members: List<Row> {
    if describes(old rows, members) { describes(rows, members) }
  }

  rows.fields = selection(rows, list)
  rows.names = rows.names.among(rows.fields)
}

pub fn add_label(edit labels: Set<Text>, label: Str, place: Place) {
  if not labels.add(label) {
    fail Mistake { place, message: "there's already a column called `{label}`" }
  }
}

pub fn resolve(fields: [Field], written: [Condition<Reference>]) -> List<Condition<Column>> {
  claim if succeeds {
    every column: Column {
      if conditions.is_tested(result, column) { is_visible(fields, column) }
    }
  }

  written.map(
    condition => conditions.resolve(condition, reference => find_field(fields, reference).column)
  )
}
