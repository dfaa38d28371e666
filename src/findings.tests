import ./databases { Stamp }

const columns: List<Column> = [Column { name: "name" }, Column { name: "price", kind: :number }]

fn row(digest: Int, name: Str, price: Str) -> Row {
  Row { stamp: Stamp { key: 1, digest, version: "1" }, values: [name, price] }
}

fn altered(key: Int, name: Str, price: Str) -> WrongRow {
  WrongRow.of(columns, key, [row(1, "Ann", "5")], [row(2, name, price)])
}

test "a row is missing, extra or altered by how many each side has" {
  ann = row(1, "Ann", "5")
  expect WrongRow.of(columns, 1, [ann], []).problem() == :missing
  expect WrongRow.of(columns, 1, [], [ann]).problem() == :extra
  expect WrongRow.of(columns, 1, [ann], [ann, ann]).problem() == :extra
  expect altered(1, "ANN", "5").problem() == :altered
  expect altered(1, "ANN", "5").alterations == [Alteration { column: 0, change: :letter_case }]
}

// Each line of an order has a name and a price of its own, and the order of their digests is drawn.
type Copies = Int where 1 <= it <= 3
data Line { copies: Copies, altered_copies: u8, digest: u8, altered_digest: u8 }
type Lines = List<Line> where 1 <= it.size <= 5

test "whatever rows share a key, the change that's described is one that happened" (lines: Lines) {
  var source = List<Row>(), warehouse = List<Row>()
  for at, line in lines {
    original = row(Int(line.digest) * 10 + at, "item {at}", "{at * 100}")
    damaged = row(Int(line.altered_digest) * 10 + at + 5, "item {at}", "{at * 100 + 7}")
    for number in 0..line.copies {
      source.push(original)
      warehouse.push(if number < line.altered_copies % 4 { damaged } else { original })
    }
  }

  source.sort_by(each => each.stamp.digest)
  warehouse.sort_by(each => each.stamp.digest)
  if source == warehouse { return }
  expect WrongRow.of(columns, 1, source, warehouse).alterations
    == [Alteration { column: 1, change: :offset("+7") }]
}

test "patterns are counted by column, and by the columns that changed together" {
  rows = [
    altered(10, "Ann", "7"),
    altered(20, "ANN", "6"),
    altered(30, "ann", "6"),
    altered(40, "Ann", "6"),
    altered(50, "Ann", "8"),
  ]
  both = Group { rows: 2, keys: Range { low: 20, high: 30 } }
  expect column_patterns(rows) == [
    ColumnPattern {
      column: 1,
      group: Group { rows: 5, keys: Range { low: 10, high: 50 } },
      changes: [(:offset("+1"), 3), (:other, 2)],
    },
    ColumnPattern { column: 0, group: both, changes: [(:letter_case, 2)] },
  ]
  expect combinations(rows) == [Combination { columns: [0, 1], group: both }]
}
