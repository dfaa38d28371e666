// The report for a person to read, and the exit code.
import unicode
import ./changes { Column }
import ./comparison { Keyless, Outcome }
import ./findings { Group, Problem, WrongRow }
import ./ranges { Range }

pub table Conclusion | exit_code: u8 {
  all_match          | 0
  wrong_rows         | 1
  incomplete         | 3
}

pub fn conclude(outcome: Outcome) -> Conclusion {
  claim (result is :wrong_rows) == (outcome.wrong.size > 0)

  // Nobody is told that all is well while any row is in doubt.
  claim if result is :all_match {
    outcome.keyless.source == 0
      and outcome.keyless.warehouse == 0
      and every stretch in outcome.coverage.stretches { stretch.verdict is :matching }
  }

  if not outcome.wrong.is_empty() { return :wrong_rows }
  if outcome.keyless != (Keyless { source: 0, warehouse: 0 }) { return :incomplete }
  is_all_matching = outcome.coverage.stretches.all(stretch => stretch.verdict is :matching)
  if is_all_matching { :all_match } else { :incomplete }
}

pub fn text(columns: [Column], outcome: Outcome) -> Text {
  var report = summary(outcome)
  report += section("Altered columns", column_lines(columns, outcome.wrong))
  report += section("Columns altered together", combination_lines(columns, outcome.wrong))
  report += section("Unexamined keys", unexamined_lines(outcome))
  report += section("Wrong rows", outcome.wrong.map(row => row_line(columns, row)))
  report
}

fn summary(outcome: Outcome) -> Text {
  var lines: List<Text> = [headline(outcome)]
  stretches = outcome.coverage.stretches
  matching = stretches.count(stretch => stretch.verdict is :matching)
  differing = stretches.count(stretch => stretch.verdict is :differing)
  unexamined = stretches.count(stretch => stretch.verdict is :unexamined(_))
  lines.push("Key ranges: {matching} matching, {differing} differing, {unexamined} unexamined.")
  if outcome.cleared > 0 {
    lines.push("Differences that were only changes on their way: {outcome.cleared}.")
  }

  for (side, keyless) in [
    ("source", outcome.keyless.source),
    ("warehouse", outcome.keyless.warehouse),
  ] {
    match keyless {
      some(0) => {}
      some(count) =>
        lines.push("Rows in the {side} that have no key, and weren't compared: {count}.")
      none => lines.push("Rows in the {side} that have no key couldn't be counted.")
    }
  }

  if outcome.stop is some(stop) {
    lines.push("The run stopped early, because {stop.explanation}.")
  }

  lines.join("\n") + "\n"
}

fn headline(outcome: Outcome) -> Text {
  match conclude(outcome) {
    :all_match => "Every row matches."
    :incomplete => "No wrong rows were confirmed, but the comparison is incomplete."
    :wrong_rows => {
      counts = Problem.all.map(
        problem => "{outcome.wrong.count(row => row.problem() == problem).with_commas()} {problem}"
      )
      "Found {outcome.wrong.size.with_noun("wrong row", "wrong rows")}: {counts.join(", ")}."
    }
  }
}

fn section(title: Str, lines: [List<Text>]) -> Text {
  if lines.is_empty() {
    ""
  } else {
    "\n{title}:\n{unicode.format_table(lines.map(cells => [""] + cells), [])}"
  }
}

fn column_lines(columns: [Column], rows: [WrongRow]) -> List<List<Text>> {
  findings.column_patterns(rows).map(pattern => {
    how = pattern.changes.map(((change, count)) => "{change.describe()} ({count})").join(", ")
    [columns[pattern.column].name, row_count(pattern.group), keys(pattern.group.keys), how]
  })
}

fn combination_lines(columns: [Column], rows: [WrongRow]) -> List<List<Text>> {
  findings.combinations(rows).map(combination => {
    names = combination.columns.map(column => columns[column].name).join(" + ")
    [names, row_count(combination.group), keys(combination.group.keys)]
  })
}

fn unexamined_lines(outcome: Outcome) -> List<List<Text>> {
  var lines = List<List<Text>>()
  for stretch in outcome.coverage.stretches {
    if stretch.verdict is :unexamined(reason) {
      lines.push([keys(stretch.range), reason.explanation])
    }
  }

  lines
}

fn row_line(columns: [Column], row: WrongRow) -> List<Text> {
  var details =
    row.alterations.map(each => "{columns[each.column].name} ({each.change.describe()})")
  if row.in_source > 1 or row.in_warehouse > 1 {
    details.push("{row.in_warehouse} in the warehouse, {row.in_source} in the source")
  }

  var cells: List<Text> = ["{row.key}", row.problem().name]
  if not details.is_empty() { cells.push(details.join(", ")) }
  cells
}

fn row_count(group: Group) -> Text { group.rows.with_noun("row", "rows") }

fn keys(range: Range) -> Text {
  if range.is_single_key() { return "key {range.low}" }
  match (range.low == Int.min_value(), range.high == Int.max_value()) {
    (true, true) => "all keys"
    (true, false) => "keys up to {range.high}"
    (false, true) => "keys from {range.low}"
    (false, false) => "keys {range.low} to {range.high}"
  }
}
