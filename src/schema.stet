// What the declarations promise about the data.
import ./syntax
import ./tokens { Name }

pub data TableColumn { name: Text, is_nullable: Bool }

// Columns are given by their position in `columns`.
pub data Table { name: Text, noun: Text?, columns: List<TableColumn>, keys: List<List<Int>> = [] }

pub type Schema { pub readonly tables: Map<Text, Table> }

pub fn Schema.new(program: syntax.Program) -> Schema {
  var tables = Map<Text, Table>()
  for declared in program.tables {
    name = declared.name
    if tables.has(name.text) { fail name.mistake("`{name.text}` is declared twice") }
    tables[name.text] = Table.new(declared)
  }

  Schema { tables }
}

fn refuse_repeats(names: [Name]) {
  var seen = Set<Text>()
  for name in names {
    if not seen.add(name.text) { fail name.mistake("`{name.text}` is listed twice") }
  }
}

fn Table.new(declared: syntax.Table) -> Table {
  refuse_repeats(declared.columns.map(column => column.name))
  columns = declared.columns.map(column => TableColumn {
    name: column.name.text,
    is_nullable: column.is_nullable,
  })

  keyless = Table { name: declared.name.text, noun: declared.noun, columns }
  keys = declared.keys.map(key => keyless.positions(key))
  Table { ..keyless, keys }
}

fn Table.positions(self, names: [Name]) -> List<Int> {
  refuse_repeats(names)
  names.map(name => {
    @columns.find_where(column => column.name == name.text)
      else fail name.mistake("`{@name}` has no column `{name.text}`")
  })
}
