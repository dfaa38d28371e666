import ./databases { Stamp }

const columns: List<Column> = [Column { name: "name" }, Column { name: "price", kind: :number }]

fn row(digest: Int, name: Str, price: Str) -> Row {
  Row { stamp: Stamp { key: 1, digest, version: "1" }, values: [name, price] }
}

fn altered(key: Int, name: Str, price: Str) -> WrongRow {
  WrongRow.of(columns, key, [row(1, "Ann", "5")], [row(2, name, price)])
}

test "a row is missing, extra or altered by how many each side has" {
  ann = row(1, "Ann", "5")
  expect WrongRow.of(columns, 1, [ann], []).problem() == :missing
  expect WrongRow.of(columns, 1, [], [ann]).problem() == :extra
  expect WrongRow.of(columns, 1, [ann], [ann, ann]).problem() == :extra
  expect altered(1, "ANN", "5").problem() == :altered
  expect altered(1, "ANN", "5").alterations == [Alteration { column: 0, change: :letter_case }]
}

test "patterns are counted by column, and by the columns that changed together" {
  rows = [
    altered(10, "Ann", "7"),
    altered(20, "ANN", "6"),
    altered(30, "ann", "6"),
    altered(40, "Ann", "6"),
    altered(50, "Ann", "8"),
  ]
  both = Group { rows: 2, keys: Range { low: 20, high: 30 } }
  expect column_patterns(rows) == [
    ColumnPattern {
      column: 1,
      group: Group { rows: 5, keys: Range { low: 10, high: 50 } },
      changes: [(:offset("+1"), 3), (:other, 2)],
    },
    ColumnPattern { column: 0, group: both, changes: [(:letter_case, 2)] },
  ]
  expect combinations(rows) == [Combination { columns: [0, 1], group: both }]
}
