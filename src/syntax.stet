// The language, as it's written. Nothing here has been looked up yet.
import ./tokens { Name }

pub data Program { tables: List<Table> = [] }

pub data Table {
  name: Name,
  columns: List<ColumnDeclaration>,
  noun: Text? = none,  // What to call one row, such as "student".
  keys: List<List<Name>> = [],
}

pub data ColumnDeclaration { name: Name, is_nullable: Bool }
