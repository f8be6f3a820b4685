// Makes up declarations, and then any number of sets of data that fit them.
import random { Rng }
import ./engine { Operator, Test }

// Few columns and few values, so that rows often collide.
pub const column_names: List<Text> = ["a", "b", "c"]
pub const value_count = 3

// The tests of a `where` are on the names in `column_names`.
pub data Key { positions: List<Int>, condition: List<Test> = [] }

pub data Table { name: Text, noun: Text?, is_nullable: List<Bool>, keys: List<Key> }

// `child` and `parent` are positions in the catalog.
pub data Relationship {
  child: Int,
  from: List<Int>,
  parent: Int,
  to: List<Int>,
  condition: List<Test> = [],  // The left-hand `where`.
  promised: List<Test> = [],   // The right-hand one.
}

pub data Catalog { tables: List<Table>, relationships: List<Relationship> }

// The rows of one table.
pub type Rows = List<List<Int?>>

pub fn pick<T: Copy>(edit rng: Rng, items: [T]) -> T { items[rng.below(items.size)] }

fn some_positions(edit rng: Rng, count: Size) -> List<Int> { rng.sample([0, 1, 2], count) }

pub fn Catalog.draw(edit rng: Rng) -> Catalog {
  tables = List.filled_by(pick(edit rng, [2, 2, 3]), index => Table {
    name: "t{index}",
    noun: if rng.chance(0.4) { pick(edit rng, ["student", "course"]) } else { none },
    is_nullable: column_names.map(_ => rng.chance(0.3)),
    keys: List.filled_by(pick(edit rng, [0, 1, 1, 1, 2]), _ => Key {
      positions: some_positions(edit rng, pick(edit rng, [1, 1, 2])),
    }),
  })

  relationships = List.filled_by(rng.below(6), _ => {
    count = pick(edit rng, [1, 1, 2])
    Relationship {
      child: rng.below(tables.size),
      from: some_positions(edit rng, count),
      parent: rng.below(tables.size),
      to: some_positions(edit rng, count),
    }
  })

  Catalog { tables, relationships }
}

fn any_condition(edit rng: Rng) -> List<Test> {
  List.filled_by(pick(edit rng, [1, 1, 1, 2]), _ => {
    name = pick(edit rng, column_names)
    match rng.below(7) {
      0 => Test.null(name)
      1 => :not_null(name)
      2 => :bound(name, pick(edit rng, Operator.all), 1)
      3 | 4 => :among(name, rng.sample([0, 1, 2], 2))
      else => :constant(name, rng.below(value_count))
    }
  })
}

// Gives most of the declarations a `where`.
pub fn Catalog.add_conditions(edit self, edit rng: Rng) {
  for edit declared in @tables {
    for edit key in declared.keys {
      if rng.chance(0.7) { key.condition = any_condition(edit rng) }
    }
  }

  for edit link in @relationships {
    if rng.chance(0.4) { link.condition = any_condition(edit rng) }
    if rng.chance(0.6) { link.promised = any_condition(edit rng) }
  }
}

// Each `where` that's about this table.
pub fn Catalog.conditions_on(self, index: Int) -> List<List<Test>> {
  all = @tables[index].keys.map(key => key.condition)
    + @relationships.filter(link => link.child == index).map(link => link.condition)
    + @relationships.filter(link => link.parent == index).map(link => link.promised)
  all.filter(condition => not condition.is_empty())
}

pub fn position_of(name: Str) -> Int { column_names.find(name) else panic("it's a column") }

fn passes(row: [Int?], condition: [Test]) -> Bool {
  condition.all(test => test.accepts(name => row[position_of(name)]))
}

fn written(condition: [Test]) -> Text {
  if condition.is_empty() { "" } else { " where {engine.all_of(condition)}" }
}

fn listed(positions: [Int]) -> Text {
  "({positions.map(position => column_names[position]).join(", ")})"
}

fn Table.text(self) -> Text {
  columns = List.filled_by(3, at => column_names[at] + if @is_nullable[at] { "?" } else { "" })
  keys = @keys.map(key => " key {listed(key.positions)}{written(key.condition)}").join("")
  row = if @noun is some(noun) { " row {noun}" } else { "" }
  "table {@name} ({columns.join(", ")}){keys}{row}\n"
}

pub fn Catalog.text(self) -> Text {
  relationships = @relationships.map(link => {
    from = "{@tables[link.child].name} {listed(link.from)}{written(link.condition)}"
    to = "{@tables[link.parent].name} {listed(link.to)}{written(link.promised)}"
    "relationship {from} -> {to}\n"
  })

  (@tables.map(declared => declared.text()) + relationships).join("")
}

fn values_at(row: [Int?], positions: [Int]) -> List<Int?> {
  positions.map(position => row[position])
}

fn has_match(row: [Int?], from: [Int], rows: Rows, to: [Int]) -> Bool {
  rows.any(other => values_at(other, to) == values_at(row, from))
}

fn Table.any_row(self, edit rng: Rng) -> List<Int?> {
  @is_nullable.map(may_be_null => {
    if may_be_null and rng.chance(0.4) { none } else { some(rng.below(value_count)) }
  })
}

fn Key.is_broken_by(self, row: [Int?], rows: Rows) -> Bool {
  passes(row, @condition)
    and not values_at(row, @positions).has(none)
    and has_match(row, @positions, rows.filter(other => passes(other, @condition)), @positions)
}

// Adds the row, unless that would break a key.
fn Table.offer(self, edit rows: Rows, row: [Int?]) {
  if not @keys.any(key => key.is_broken_by(row, rows)) { rows.push(copy row) }
}

fn Relationship.is_kept_for(self, row: [Int?], tables: [Rows]) -> Bool {
  values_at(row, @from).has(none)
    or not passes(row, @condition)
    or has_match(row, @from, tables[@parent].filter(other => passes(other, @promised)), @to)
}

fn Relationship.orphans(self, tables: [Rows]) -> Rows {
  tables[@child].filter(row => not @is_kept_for(row, tables))
}

// Returns the rows of each table. A row that lacks a promised match is given one if the keys allow
// that, and is otherwise removed.
pub fn Catalog.any_data(self, edit rng: Rng) -> List<Rows> {
  var tables = List<Rows>()
  for declared in @tables {
    var rows: Rows = []
    for _ in 0..rng.below(9) { declared.offer(edit rows, declared.any_row(edit rng)) }
    tables.push(rows)
  }

  for link in @relationships + @relationships {
    for orphan in link.orphans(tables) {
      if link.is_kept_for(orphan, tables) { continue }
      for _ in 0..10 {
        var row = @tables[link.parent].any_row(edit rng)
        for at, position in link.to { row[position] = orphan[link.from[at]] }
        if not passes(row, link.promised) { continue }
        @tables[link.parent].offer(edit tables[link.parent], row)
        break
      }
    }
  }

  while @relationships.first_where(link => not link.orphans(tables).is_empty()) is some(link) {
    orphans = link.orphans(tables)
    tables[link.child].retain(row => not orphans.has(row))
  }

  tables
}

test "most tables still have rows once their relationships hold" {
  has_conditions = each(false, true)
  var sizes = List<Int>()
  for seed in 0..300 {
    var rng = random.new(seed)
    var catalog = Catalog.draw(edit rng)
    if has_conditions { catalog.add_conditions(edit rng) }
    if catalog.relationships.size >= 3 {
      sizes.append(catalog.any_data(edit rng).map(rows => rows.size))
    }
  }

  expect sizes.count(size => size >= 2) > sizes.size / 2 and sizes.has(0)
}
