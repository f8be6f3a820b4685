// The language, as it's written. Nothing here has been looked up yet.
import ./conditions { Condition }
import ./tokens { Name, Place }

pub data Program {
  tables: List<Table> = [],
  relationships: List<Relationship> = [],
  reports: List<Report> = [],
}

pub data Table {
  name: Name,
  columns: List<ColumnDeclaration>,
  noun: Text? = none,  // What to call one row, such as "student".
  keys: List<Key> = [],
}

pub data Key { columns: List<Name>, condition: Where }

// The tests after a `where`, which are none if there isn't one.
pub data Where { text: Text = "", tests: List<Condition<Reference>> = [] }

pub data ColumnDeclaration { name: Name, is_nullable: Bool }

pub data Relationship { from: TableColumns, to: TableColumns }

pub data TableColumns { table: Name, columns: List<Name>, condition: Where }

pub data Report { name: Name, start: Stage<Source>, stages: List<Stage<Step>> }

pub data Stage<T> { place: Place, text: Text, step: T }

pub type Step =
  | select(List<Selected>)
  | filter(List<Condition<Reference>>)
  | exists(Exists)
  | join(Join)
  | group(Group)

// `by` is empty for `group all`.
pub data Group { by: List<Selected>, aggregates: List<Aggregate> }

pub data Aggregate { text: Text, measure: Measure<Reference>, per: Name?, name: Name }

pub type Measure<C> = count_rows | of(Function, C)

pub type Function = sum | avg | count | count_distinct | min | max

// `dropping` is an inner join whose author wrote `dropping unmatched`.
pub type JoinKind = inner | dropping | left

pub data Join { kind: JoinKind, source: Source, on: List<Condition<Reference>> }

pub data Exists { source: Source, on: List<Condition<Reference>> }

pub data Source { name: Name, alias: Name }

pub data Reference { qualifier: Text?, name: Text, place: Place }

pub fn Reference.text(self) -> Text { qualified(@qualifier, @name) }

pub fn qualified(qualifier: Text?, name: Str) -> Text {
  if qualifier is some(prefix) { "{prefix}.{name}" } else { name }
}

pub data Selected { reference: Reference, new_name: Name? }
