import sim
import ./coverage { Verdict }
import ./databases { Databases, Side }
import ./fakes { FakeDatabases, usual_values }
import ./findings { Problem }
import ./ranges { Range }

with Databases = FakeDatabases.with_keys(keys_up_to(12))

fn keys_up_to(last: Int) -> List<Int> { List.filled_by(last, at => at + 1) }

fn small_plan() -> Plan {
  Plan {
    columns: [Column { name: "name" }, Column { name: "price", kind: :number }],
    pace: Pace { timeout: 30s },
    narrowing: Narrowing { pieces: 3, list_up_to: 4 },
    source_slots: 2,
    warehouse_slots: 3,
    max_wait: 10m,
    max_rechecks: 3,
    patience: Patience { max_failures: 5 },
  }
}

fn Outcome.problems(self) -> List<(Int, Problem)> { @wrong.map(row => (row.key, row.problem())) }

fn Outcome.not_matching(self) -> List<(Int, Int, Verdict)> {
  stretches = @coverage.stretches.filter(stretch => stretch.verdict != :matching)
  stretches.map(stretch => (stretch.range.low, stretch.range.high, stretch.verdict))
}

test "equal tables match, even if they're empty"
    with Databases = FakeDatabases.with_keys(keys_up_to(each(0, 1, 100))) {
  outcome = run(small_plan())
  expect outcome.wrong.is_empty() and outcome.not_matching().is_empty()
  expect Databases.source.rows_sent == 0 and Databases.warehouse.rows_sent == 0
}

test "wrong rows are found by downloading only their neighbors"
    with Databases = FakeDatabases.with_keys(keys_up_to(500)) {
  Databases.delete(:warehouse, 7)
  Databases.put(:warehouse, 250, ["name 250", "11"])
  Databases.add(:warehouse, 251, usual_values(251))
  Databases.put(:warehouse, Int.max_value(), usual_values(1))
  Databases.put(:source, Int.min_value(), usual_values(1))

  outcome = run(small_plan())
  expect outcome.problems() == [
    (Int.min_value(), :missing),
    (7, :missing),
    (250, :altered),
    (251, :extra),
    (Int.max_value(), :extra),
  ]
  expect outcome.not_matching() == [
    (Int.min_value(), Int.min_value(), :differing),
    (7, 7, :differing),
    (250, 251, :differing),
    (Int.max_value(), Int.max_value(), :differing),
  ]
  expect Databases.warehouse.rows_sent <= 5 * 4 + 5
}

test "ranges that time out are split until they're answered"
    with Databases = FakeDatabases.with_keys(keys_up_to(100)) {
  Databases.warehouse.slow_above = 10
  Databases.delete(:warehouse, 50)
  expect run(small_plan()).not_matching() == [(50, 50, :differing)]
}

test "keys that always time out are unexamined, though their rows are equal"
    with Databases = FakeDatabases.with_keys(keys_up_to(100)) {
  Databases.source.slow_keys = Range { low: 40, high: 42 }
  expect run(small_plan()).not_matching() == [(40, 42, :unexamined(:timed_out))]
}

test "suspects are unexamined if the warehouse never catches up"
    with Databases = FakeDatabases.with_keys(keys_up_to(20)) {
  Databases.delete(:source, 5)
  Databases.source.position = 1
  outcome = run(small_plan())
  expect outcome.wrong.is_empty()
  expect outcome.not_matching() == [(5, 5, :unexamined(:copying_behind))]
}

test "suspects are unexamined if the source can't give its position" {
  Databases.delete(:source, 5)
  for _ in 0..3 { Databases.position.answer_next(:ok(:problem(:failed))) }
  expect run(small_plan()).not_matching() == [(5, 5, :unexamined(:failed))]
}

test "a row that changes before every recheck is unexamined"
    with Databases = FakeDatabases.with_keys(keys_up_to(20)) {
  Databases.put(:source, 5, ["busy", "0"])
  outcome = tasks.cancel_when(
    () => run(small_plan()),
    () => {
      while tasks.sleep(1ms) is :woke { Databases.put(:source, 5, ["busy", "0"]) }
    },
  )
  expect outcome.not_matching() == [(5, 5, :unexamined(:kept_changing))]
}

test "the run gives up on a table that never answers, and none of it matches" {
  if each(true, false) {
    Databases.source.slow_keys = every_key
  } else {
    Databases.warehouse.failures_left = 1000
  }

  outcome = run(Plan { ..small_plan(), patience: Patience { max_failures: 2 } })
  expect outcome.stop == :unanswered
  expect outcome.coverage.stretches.all(stretch => stretch.verdict is :unexamined(_))
  expect Databases.source.queries < 1000
}

test "rows with no key that can't be counted aren't taken for none" {
  Databases.warehouse.failures_left = 3
  expect run(small_plan()).keyless == Keyless { source: 0, warehouse: none }
}

test "a recheck that times out is split, so that one slow row doesn't hide the others" {
  for key in 1..=4 { Databases.delete(:warehouse, key) }
  Databases.source.position = 1
  (outcome, _) = tasks.all(
    () => run(small_plan()),
    () => {
      _ = tasks.sleep(1m)
      Databases.slow_down(:source, Range.of_key(3))
      Databases.move_to(:warehouse, 1)
    },
  )
  expect outcome.not_matching()
    == [(1, 2, :differing), (3, 3, :unexamined(:timed_out)), (4, 4, :differing)]
}

test "the run gives up on rechecks that never answer" {
  for key in 1..=12 { Databases.delete(:warehouse, key) }
  Databases.source.position = 1
  (outcome, _) = tasks.all(
    () => run(small_plan()),
    () => {
      _ = tasks.sleep(1m)
      Databases.slow_down(:source, every_key)
      Databases.move_to(:warehouse, 1)
    },
  )
  expect outcome.stop == :unanswered
  expect outcome.not_matching()
    == [(1, 5, :unexamined(:timed_out)), (6, 12, :unexamined(:not_reached))]
}

test "the search stops once it has enough wrong rows"
    with Databases = FakeDatabases.with_keys(keys_up_to(200)) {
  Databases.warehouse.rows.clear()
  outcome = run(Plan { ..small_plan(), patience: Patience { max_failures: 5, max_wrong: 3 } })
  expect outcome.stop == :enough_wrong and 3 <= outcome.wrong.size < 100
  expect keys_up_to(200)
    .all(key => outcome.verdict_on(key) is :differing | :unexamined(:not_reached))
}

test "the search rests while many suspects are waiting for the warehouse"
    with Databases = FakeDatabases.with_keys(keys_up_to(200)) {
  Databases.warehouse.rows.clear()
  Databases.source.position = 1
  plan = Plan { ..small_plan(), patience: Patience { max_failures: 5, max_waiting: 10 } }
  (outcome, downloaded_meanwhile) = tasks.all(
    () => run(plan),
    () => {
      _ = tasks.sleep(5m)
      downloaded = Databases.rows_sent_by_source()
      Databases.move_to(:warehouse, 1)
      downloaded
    },
  )
  expect downloaded_meanwhile < 50
  expect outcome.not_matching() == [(1, 200, :differing)]
}

const awkward_keys: List<Int> = [
  Int.min_value(),
  Int.min_value() + 1,
  -1,
  0,
  1,
  2,
  1000,
  Int.max_value(),
]

// With so few keys and prices, the sides often agree on a key, and often have several rows for one.
type Holder = both | source | warehouse
type KeyIndex = Int where 0 <= it <= 7
type Price = Int where 1 <= it <= 3
type Few = Int where 2 <= it <= 5
data Placed { holder: Holder, key_at: KeyIndex, price: Price }
type Placements = List<Placed> where it.size <= 20

fn prices_on(side: Holder, key: Int, rows: [Placed]) -> List<Price> {
  held = rows.filter(
    row => awkward_keys[row.key_at] == key and (row.holder is :both or row.holder == side)
  )
  held.map(row => row.price).sorted()
}

test "a comparison of quiet tables agrees with a plain one of every key" (
  rows: Placements,
  pieces: Few,
  list_up_to: Few,
) with Databases = FakeDatabases.with_keys([]) {
  // The warehouse gets its rows in the opposite order.
  for row in rows.filter(row => row.holder is not :warehouse) {
    Databases.add(:source, awkward_keys[row.key_at], ["item", "{row.price}"])
  }

  for row in rows.filter(row => row.holder is not :source).reversed() {
    Databases.add(:warehouse, awkward_keys[row.key_at], ["item", "{row.price}"])
  }

  // One recheck has to be enough, since nothing changes.
  outcome =
    run(Plan { ..small_plan(), narrowing: Narrowing { pieces, list_up_to }, max_rechecks: 1 })

  var expected = List<(Int, Problem)>()
  for key in awkward_keys {
    (source, warehouse) = (prices_on(:source, key, rows), prices_on(:warehouse, key, rows))
    expect outcome.verdict_on(key)
      == if source == warehouse { Verdict.matching } else { :differing }
    if source.size > warehouse.size {
      expected.push((key, :missing))
    } else if source.size < warehouse.size {
      expected.push((key, :extra))
    } else if source != warehouse {
      expected.push((key, :altered))
    }
  }

  expect outcome.problems() == expected
  expect outcome.not_matching().all(((_, _, verdict)) => verdict is :differing)
  expect outcome.cleared == 0 and outcome.stop is none
}

test "more suspects than fit in one batch are all rechecked"
    with Databases = FakeDatabases.with_keys([]) {
  for key in 1..=1001 { Databases.add(:source, key, usual_values(key)) }
  outcome = run(Plan { ..small_plan(), narrowing: Narrowing { pieces: 2, list_up_to: 2000 } })
  expect outcome.not_matching() == [(1, 1001, :differing)]
}

// A query holds its slot for the fake's 10 ms and then for the pause, and every kind is asked here.
test "searches and rechecks together use all of each side's slots, and no more"
    with Databases = FakeDatabases.with_keys(keys_up_to(60)) {
  sim.set_max_delay(0ms)
  for key in 1..=60 by 4 { Databases.delete(:warehouse, key) }
  (source_slots, warehouse_slots) = each((1, 1), (1, 3), (3, 2))
  pace = Pace { timeout: 30s, source_pause: each(0ms, 25ms), warehouse_pause: each(0ms, 40ms) }

  expect run(Plan { ..small_plan(), pace, source_slots, warehouse_slots }).wrong.size == 15
  expect Databases.source.most_begun_within(10ms + pace.source_pause) == source_slots
  expect Databases.warehouse.most_begun_within(10ms + pace.warehouse_pause) == warehouse_slots
}

// In the tests below, keys 1 to 3 are written to during the run and are copied late but correctly.
// Keys 4 to 12 stay as they are in the source, and their copies may be damaged.
type BusyKey = Int where 1 <= it <= 3
type QuietKey = Int where 4 <= it <= 12
type Millis = Int where 0 <= it <= 400

// A price of none deletes the row. With only two prices, a row often changes back.
data Write { after: Millis, key: BusyKey, is_dear: Bool?, lag: Millis }
type Writes = List<Write> where it.size <= 30

fn apply(side: Side, write: Write) {
  if write.is_dear is some(is_dear) {
    Databases.put(side, write.key, ["busy", if is_dear { "20" } else { "10" }])
  } else {
    Databases.delete(side, write.key)
  }
}

fn write_and_copy(writes: [Write]) {
  _ = tasks.all(
    () => for at, write in writes {
      if tasks.sleep(1ms * write.after) is not :woke { return }
      apply(:source, write)
      Databases.move_to(:source, at + 1)
    },
    () => for at, write in writes {
      while (Databases.position_of(:source) else 0) <= at {
        if tasks.sleep(5ms) is not :woke { return }
      }

      if tasks.sleep(1ms * write.lag) is not :woke { return }
      apply(:warehouse, write)
      Databases.move_to(:warehouse, at + 1)
    },
  )
}

// Returns the problems that a plain comparison of every row would report.
fn damage(wanted: [(QuietKey, Problem)]) -> List<(Int, Problem)> {
  var done = List<(Int, Problem)>()
  for (key, problem) in wanted {
    if done.any(((earlier, _)) => earlier == key) { continue }
    done.push((key, problem))
    match problem {
      :missing => Databases.delete(:warehouse, key)
      :extra => Databases.delete(:source, key)
      :altered => Databases.put(:warehouse, key, ["damaged", none])
    }
  }

  done.sorted_by(((key, _)) => key)
}

fn run_during(writes: [Write]) -> Outcome {
  tasks.cancel_when(
    () => run(small_plan()),
    () => {
      write_and_copy(writes)
      _ = tasks.sleep(forever)
    },
  )
}

fn Outcome.verdict_on(self, key: Int) -> Verdict {
  [stretch] = @coverage.stretches.filter(each => each.range.has(key)) else panic("not covered once")
  stretch.verdict
}

test "just the damaged rows are reported, while others are being written and copied" (
  wanted: List<(QuietKey, Problem)>,
  writes: Writes,
) {
  damaged = damage(wanted)
  outcome = run_during(writes)
  expect outcome.problems() == damaged
  for key in 0..=13 {
    is_damaged = damaged.any(((each, _)) => each == key)
    expect outcome.verdict_on(key) == (if is_damaged { Verdict.differing } else { :matching })
      or (BusyKey.of(key) is not none and outcome.verdict_on(key) == :unexamined(:kept_changing))
  }
}

test "whatever is lost or fails, no good row is blamed and no wrong row is hidden" {
  damaged = damage([(4, :missing), (8, :altered), (12, :extra)])
  writes = List.filled_by(12, at => {
    Write { after: 20, key: at % 3 + 1, is_dear: if at % 2 == 0 { none } else { true }, lag: 150 }
  })

  outcome = simulate(() => run_during(writes))
  expect outcome.problems().all(problem => damaged.has(problem))
  for (key, problem) in damaged {
    expect outcome.problems().has((key, problem)) or outcome.verdict_on(key) is :unexamined(_)
  }
}

test "a run that's cut off at any moment hides no wrong row" (cut_off: Millis) {
  damaged = damage([(4, :missing), (8, :altered), (12, :extra)])
  outcome = tasks.limit_waits(1ms * cut_off, () => run(small_plan()))
  expect outcome.problems().all(problem => damaged.has(problem))
  for (key, problem) in damaged {
    expect outcome.problems().has((key, problem))
      or (outcome.verdict_on(key) == :unexamined(:not_reached) and outcome.stop == :out_of_time)
  }
}
