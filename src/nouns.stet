// What messages call a row. A group goes by the name of the column that it was grouped by, which a
// later stage may give to another column. So each stage has its own `Names` for such nouns.
import ./facts { Column }
import ./relation { Field }
import ./syntax

pub type Noun =
  | fixed(Text)  // It isn't a column's name, so no stage has to change it.
  | grouped_by(Column)

pub fn Noun.shifted(self, by: Int) -> Noun {
  if self is :grouped_by(column) { :grouped_by(column + by) } else { self }
}

// One of the things that a row is made of.
pub data Thing { noun: Noun, may_be_none: Bool = false }

pub fn Thing.shifted(self, by: Int) -> Thing { Thing { ..self, noun: @noun.shifted(by) } }

type Label { qualifier: Text?, name: Text }

fn Label.of(field: Field) -> Label { Label { qualifier: field.qualifier, name: field.name } }

fn Label.may_mean_another(self, column: Column, fields: [Field]) -> Bool {
  fields.any(field => field.column != column and field.is_called(@qualifier, @name))
}

// The name in use for each column that the rows have been grouped by.
pub type Names { labels: Map<Column, Label> = Map() }

pub fn Names.new() -> Names { Names {} }

pub fn Names.shifted(self, by: Int) -> Names {
  Names { labels: Map.of_pairs(@labels.map((column, label) => (column + by, label))) }
}

pub fn Names.beside(self, other: Names) -> Names {
  var names = self
  for column, label in other.labels { names.labels[column] = label }
  names
}

// A column that has been grouped by before keeps the name that it has.
pub fn Names.grouped_by(self, fields: [Field]) -> Names {
  var names = self
  for field in fields {
    _ = names.labels.get_or_insert(field.column, Label.of(field))
  }

  names
}

// The names at a stage that has these fields. Only those that may mean another column change.
pub fn Names.among(self, fields: [Field]) -> Names {
  var names = copy self
  for column, label in @labels {
    if not label.may_mean_another(column, fields) { continue }
    own = fields.filter(field => field.column == column).map(field => Label.of(field))
    names.labels[column] = own.first_where(other => not other.may_mean_another(column, fields))
      else Label { qualifier: none, name: "earlier {@text(:grouped_by(column))}" }
  }

  names
}

pub fn Names.text(self, noun: Noun) -> Text {
  match noun {
    :fixed(text) => text
    :grouped_by(column) => syntax.qualified(@labels[column].qualifier, @labels[column].name)
  }
}

// Tells a joined side's noun from the same one in the report, as in "enrollments.term as other". No
// column can have such a name, so it's fixed from here on, even for a group.
pub fn Names.with_alias(self, noun: Noun, alias: Str) -> Noun { :fixed("{@text(noun)} as {alias}") }

// What to call each thing, with "(or none)" after any that a row may lack.
pub fn Names.list(self, things: [Thing]) -> List<Text> {
  things.map(thing => @text(thing.noun) + if thing.may_be_none { " (or none)" } else { "" })
}

// Names a row that's made of these things, in a phrase that can follow "each".
pub fn Names.phrase(self, things: [Thing]) -> Text {
  match @list(things) {
    [] => "row"
    [text] => text
    all => "combination of {all.join(" and ")}"
  }
}
