// The rows that were confirmed as wrong, and the patterns among their altered columns.
import ./changes { Change, Column }
import ./databases { Row }
import ./ranges { Range }

pub type Problem = missing | extra | altered

// `column` is a position among the compared columns.
pub data Alteration { column: Size, change: Change }

pub data WrongRow {
  key: Int,
  in_source: Size,  // How many rows have this key.
  in_warehouse: Size,
  alterations: List<Alteration> = [],
}

pub fn WrongRow.problem(self) -> Problem {
  if @in_warehouse < @in_source {
    :missing
  } else if @in_warehouse > @in_source {
    :extra
  } else {
    :altered
  }
}

// The rows have this key. Their values aren't kept.
pub fn WrongRow.of(columns: [Column], key: Int, source: [Row], warehouse: [Row]) -> WrongRow {
  var wrong = WrongRow { key, in_source: source.size, in_warehouse: warehouse.size }
  if source.size != warehouse.size { return wrong }

  // If the key is repeated, one row that has no copy is set beside the stray that's most like it.
  original = left_over(source, warehouse).first() else panic("a wrong key's rows differ")
  candidates = left_over(warehouse, source).map(copied => alterations(columns, original, copied))
  wrong.alterations = candidates.min_by(found => found.size) else panic("both sides have as many")
  wrong
}

// What's left of `rows` when each of `others` has taken away one that's the same.
fn left_over(rows: [Row], others: [Row]) -> List<Row> {
  var unpaired = Map<Int, Int>(), left = List<Row>()
  for other in others { unpaired.increment(other.stamp.digest) }
  for row in rows {
    edit count = unpaired.get_or_insert(row.stamp.digest, 0)
    if count > 0 { count -= 1 } else { left.push(row) }
  }

  left
}

fn alterations(columns: [Column], original: Row, copied: Row) -> List<Alteration> {
  var found = List<Alteration>()
  for index, column in columns {
    change =
      changes.between(column.kind, original.values[index], copied.values[index]) else continue
    found.push(Alteration { column: index, change })
  }

  found
}

// The rows in which one column was altered, or one set of columns and no others.
pub data Group { rows: Size, keys: Range }

pub data ColumnPattern { column: Size, group: Group, changes: List<(Change, Size)> }
pub data Combination { columns: List<Size>, group: Group }

// For each altered column, how it was altered. Both are listed from the most common down.
pub fn column_patterns(rows: [WrongRow]) -> List<ColumnPattern> {
  var keys = Map<Size, List<Int>>(), counts = Map<Size, Map<Change, Int>>()
  for row in rows {
    for alteration in row.alterations {
      keys.get_or_insert(alteration.column, []).push(row.key)
      counts.get_or_insert(alteration.column, Map()).increment(alteration.change)
    }
  }

  patterns = counts.map((column, by_change) => {
    ColumnPattern { column, group: group_of(keys[column]), changes: common_changes(by_change) }
  })

  patterns.sorted_by(pattern => (-pattern.group.rows, pattern.column))
}

// An offset that only one row has is no pattern, and there could be as many of those as rows.
fn common_changes(counts: Map<Change, Int>) -> List<(Change, Size)> {
  var merged = Map<Change, Size>()
  for change, count in counts {
    merged.get_or_insert(
      if change is :offset(_) and count == 1 { :other } else { change },
      0,
    ) += count
  }

  merged.map((change, count) => (change, count)).sorted_by(((_, count)) => -count)
}

// The sets of two or more columns that were altered together, from the most common down.
pub fn combinations(rows: [WrongRow]) -> List<Combination> {
  var keys = Map<List<Size>, List<Int>>()
  for row in rows {
    if row.alterations.size < 2 { continue }
    keys.get_or_insert(row.alterations.map(alteration => alteration.column), []).push(row.key)
  }

  found = keys.map((columns, their_keys) => Combination { columns, group: group_of(their_keys) })
  found.sorted_by(combination => -combination.group.rows)
}

fn group_of(keys: [Int]) -> Group {
  (some(low), some(high)) = (keys.min(), keys.max()) else panic("a group has at least one row")
  Group { rows: keys.size, keys: Range { low, high } }
}
