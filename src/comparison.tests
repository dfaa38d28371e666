import ./coverage { Verdict }
import ./databases { Databases }
import ./fakes { FakeDatabases, usual_values }
import ./findings { Problem }
import ./ranges { Range }

fn keys_up_to(last: Int) -> List<Int> { List.filled_by(last, at => at + 1) }

fn small_plan() -> Plan {
  Plan {
    columns: [Column { name: "name" }, Column { name: "price", kind: :number }],
    pace: Pace { timeout: 30s },
    narrowing: Narrowing { pieces: 3, list_up_to: 4 },
    source_slots: 2,
    warehouse_slots: 3,
    max_wait: 10m,
    max_rechecks: 3,
  }
}

fn Outcome.problems(self) -> List<(Int, Problem)> { @wrong.map(row => (row.key, row.problem())) }

fn Outcome.not_matching(self) -> List<(Int, Int, Verdict)> {
  stretches = @coverage.stretches.filter(stretch => stretch.verdict != :matching)
  stretches.map(stretch => (stretch.range.low, stretch.range.high, stretch.verdict))
}

test "equal tables match, even if they're empty"
    with Databases = FakeDatabases.with_keys(keys_up_to(each(0, 1, 100))) {
  outcome = run(small_plan())
  expect outcome.wrong.is_empty() and outcome.not_matching().is_empty()
  expect Databases.source.rows_sent == 0 and Databases.warehouse.rows_sent == 0
}

test "wrong rows are found by downloading only their neighbors"
    with Databases = FakeDatabases.with_keys(keys_up_to(500)) {
  Databases.delete(:warehouse, 7)
  Databases.put(:warehouse, 250, ["name 250", "11"])
  Databases.add(:warehouse, 251, usual_values(251))
  Databases.put(:warehouse, Int.max_value(), usual_values(1))
  Databases.put(:source, Int.min_value(), usual_values(1))

  outcome = run(small_plan())
  expect outcome.problems() == [
    (Int.min_value(), :missing),
    (7, :missing),
    (250, :altered),
    (251, :extra),
    (Int.max_value(), :extra),
  ]
  expect outcome.not_matching() == [
    (Int.min_value(), Int.min_value(), :differing),
    (7, 7, :differing),
    (250, 251, :differing),
    (Int.max_value(), Int.max_value(), :differing),
  ]
  expect Databases.warehouse.rows_sent <= 5 * 4 + 5
}

test "ranges that time out are split until they're answered"
    with Databases = FakeDatabases.with_keys(keys_up_to(100)) {
  Databases.warehouse.slow_above = 10
  Databases.delete(:warehouse, 50)
  expect run(small_plan()).not_matching() == [(50, 50, :differing)]
}

test "keys that always time out are unexamined, though their rows are equal"
    with Databases = FakeDatabases.with_keys(keys_up_to(100)) {
  Databases.source.slow_keys = Range { low: 40, high: 42 }
  expect run(small_plan()).not_matching() == [(40, 42, :unexamined(:timed_out))]
}

test "suspects are unexamined if the warehouse never catches up"
    with Databases = FakeDatabases.with_keys(keys_up_to(20)) {
  Databases.delete(:source, 5)
  Databases.source.position = 1
  outcome = run(small_plan())
  expect outcome.wrong.is_empty()
  expect outcome.not_matching() == [(5, 5, :unexamined(:copying_behind))]
}

test "a row that changes before every recheck is unexamined"
    with Databases = FakeDatabases.with_keys(keys_up_to(20)) {
  Databases.put(:source, 5, ["busy", "0"])
  outcome = tasks.cancel_when(
    () => run(small_plan()),
    () => {
      while tasks.sleep(1ms) is :woke { Databases.put(:source, 5, ["busy", "0"]) }
    },
  )
  expect outcome.not_matching() == [(5, 5, :unexamined(:kept_changing))]
}
