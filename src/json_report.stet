// The report for a program to read. Unlike the text, it lists the matching ranges too.
import json { Json, QuotedInt }
import ./changes { Column }
import ./comparison { Outcome }
import ./coverage { Reason, Stretch }
import ./findings { Group, WrongRow }
import ./report

// Keys are in quotes, since many readers of JSON round large numbers.
data Document is Json {
  conclusion: Text,
  stopped_because: Text?,
  cleared_suspects: Size,
  keyless_in_source: Size?,
  keyless_in_warehouse: Size?,
  ranges: List<RangeEntry>,
  wrong_rows: List<RowEntry>,
  altered_columns: List<ColumnEntry>,
  altered_together: List<CombinationEntry>,
}

data RangeEntry { low: QuotedInt, high: QuotedInt, verdict: Text, reason: Reason? }

data RowEntry {
  key: QuotedInt,
  problem: Text,
  in_source: Size,
  in_warehouse: Size,
  columns: Map<Text, Text>,
}

data ColumnEntry { column: Text, group: GroupEntry, changes: Map<Text, Size> }
data CombinationEntry { columns: List<Text>, group: GroupEntry }
data GroupEntry { rows: Size, low: QuotedInt, high: QuotedInt }

pub fn text(columns: [Column], outcome: Outcome) -> Text {
  document = Document {
    conclusion: report.conclude(outcome).name,
    stopped_because: outcome.stop?.name,
    cleared_suspects: outcome.cleared,
    keyless_in_source: outcome.keyless.source,
    keyless_in_warehouse: outcome.keyless.warehouse,
    ranges: outcome.coverage.stretches.map(range_entry),
    wrong_rows: outcome.wrong.map(row => row_entry(columns, row)),
    altered_columns: findings.column_patterns(outcome.wrong).map(pattern => ColumnEntry {
      column: columns[pattern.column].name,
      group: group_entry(pattern.group),
      changes: Map.of(pattern.changes, ((change, count)) => (change.describe(), count)),
    }),
    altered_together: findings.combinations(outcome.wrong).map(combination => CombinationEntry {
      columns: combination.columns.map(column => columns[column].name),
      group: group_entry(combination.group),
    }),
  }

  json.encode(document) + "\n"
}

fn range_entry(stretch: Stretch) -> RangeEntry {
  (verdict, reason): (Str, Reason?) = match stretch.verdict {
    :matching => ("matching", none)
    :differing => ("differing", none)
    :unexamined(why) => ("unexamined", why)
  }

  RangeEntry {
    low: QuotedInt(stretch.range.low),
    high: QuotedInt(stretch.range.high),
    verdict,
    reason,
  }
}

fn row_entry(columns: [Column], row: WrongRow) -> RowEntry {
  RowEntry {
    key: QuotedInt(row.key),
    problem: row.problem().name,
    in_source: row.in_source,
    in_warehouse: row.in_warehouse,
    columns: Map.of(row.alterations, each => (columns[each.column].name, each.change.describe())),
  }
}

fn group_entry(group: Group) -> GroupEntry {
  GroupEntry { rows: group.rows, low: QuotedInt(group.keys.low), high: QuotedInt(group.keys.high) }
}
