// A source and a warehouse in memory, for the other modules' tests.
import sim
import ./databases { Databases, Reply, Row, Side, Stamp, Summary }
import ./ranges { Range, hull }

pub data FakeSide {
  rows: List<Row> = [],
  position: Int? = 0,
  slow_above: Int? = none,   // A checksum of more rows than this takes an hour.
  slow_keys: Range? = none,  // So does reading any of these keys.
  failures_left: Int = 0,
  queries: Int = 0,
  started: List<MonotonicTime> = [],  // When each query began.
  rows_sent: Int = 0,
}

pub shared type FakeDatabases {
  pub source: FakeSide = FakeSide {},
  pub warehouse: FakeSide = FakeSide {},
  writes: Int = 0,
}

// Both sides start with the same row for each key.
pub fn FakeDatabases.with_keys(keys: [Int]) -> FakeDatabases {
  var fake = FakeDatabases {}
  for key in keys {
    for side in Side.all { fake.put(side, key, usual_values(key)) }
  }

  fake
}

pub fn usual_values(key: Int) -> List<Text?> { ["name {key}", "10"] }

// Adds a row, even if there's one with this key.
pub fn FakeDatabases.add(edit self, side: Side, key: Int, values: List<Text?>) {
  @writes += 1
  stamp = Stamp { key, digest: digest_of(key, values), version: "{@writes}" }
  edit fake = if side is :source { @source } else { @warehouse }
  fake.rows.push(Row { stamp, values })
}

pub fn FakeDatabases.delete(edit self, side: Side, key: Int) {
  edit fake = if side is :source { @source } else { @warehouse }
  fake.rows.retain(row => row.stamp.key != key)
}

pub fn FakeDatabases.put(edit self, side: Side, key: Int, values: List<Text?>) {
  @delete(side, key)
  @add(side, key, values)
}

pub fn FakeDatabases.move_to(edit self, side: Side, position: Int) {
  edit fake = if side is :source { @source } else { @warehouse }
  fake.position = position
}

pub fn FakeDatabases.position_of(self, side: Side) -> Int? {
  if side is :source { @source.position } else { @warehouse.position }
}

pub fn FakeDatabases.slow_down(edit self, side: Side, keys: Range) {
  edit fake = if side is :source { @source } else { @warehouse }
  fake.slow_keys = keys
}

pub fn FakeDatabases.rows_sent_by_source(self) -> Int { @source.rows_sent }

fn digest_of(key: Int, values: [Text?]) -> Int {
  text = "{key}|" + values.map(value => value else "(null)").join("|")
  var hash: Int = 17
  for byte in text.bytes { hash = (hash ^ Int(byte)) *% 1_099_511_628_211 }
  hash ^ (hash >> 29)
}

// The most queries that began less than `span` apart.
pub fn FakeSide.most_begun_within(self, span: Duration) -> Int {
  @started.map(first => @started.count(other => first <= other < first + span)).max() else 0
}

fn FakeSide.stamps_in(self, range: Range) -> List<Stamp> {
  @rows.map(row => row.stamp).filter(stamp => range.has(stamp.key))
}

fn FakeSide.occupied_in(self, range: Range) -> Range? {
  var occupied: Range? = none
  for stamp in @stamps_in(range) { occupied = hull(occupied, Range.of_key(stamp.key)) }
  occupied
}

fn FakeSide.has_slow_key(self, range: Range) -> Bool {
  @slow_keys is some(slow) and slow.low <= range.high and range.low <= slow.high
}

fn FakeSide.reply<T: Owned>(edit self, take answer: T, is_slow: Bool = false) -> Reply<T> {
  @queries += 1
  @started.push(Clock.monotonic())
  Sim.delay(if is_slow { 3_600_000 } else { 10 })
  if @failures_left > 0 {
    @failures_left -= 1
    return :problem(:failed)
  }

  if sim.should_fail("query") { :problem(:failed) } else { :answer(answer) }
}

pub FakeDatabases is Databases {
  fn occupied(edit self, side: Side, range: Range) -> Databases.occupied {
    edit fake = if side is :source { @source } else { @warehouse }
    :ok(fake.reply(fake.occupied_in(range)))
  }

  fn summary(edit self, side: Side, range: Range) -> Databases.summary {
    edit fake = if side is :source { @source } else { @warehouse }
    stamps = fake.stamps_in(range)
    checksum = stamps.sum(stamp => i128(stamp.digest))
    summary = Summary { count: stamps.size, checksum, occupied: fake.occupied_in(range) }
    is_too_large = fake.slow_above is some(most) and stamps.size > most
    :ok(fake.reply(summary, is_too_large or fake.has_slow_key(range)))
  }

  fn stamps(edit self, side: Side, range: Range) -> Databases.stamps {
    edit fake = if side is :source { @source } else { @warehouse }
    stamps = fake.stamps_in(range)
    fake.rows_sent += stamps.size
    :ok(fake.reply(stamps, fake.has_slow_key(range)))
  }

  fn rows(edit self, side: Side, keys: [Int]) -> Databases.rows {
    edit fake = if side is :source { @source } else { @warehouse }
    rows = fake.rows.filter(row => keys.has(row.stamp.key))
    fake.rows_sent += rows.size
    :ok(fake.reply(rows, keys.any(key => fake.has_slow_key(Range.of_key(key)))))
  }

  fn keyless(edit self, side: Side) -> Databases.keyless {
    edit fake = if side is :source { @source } else { @warehouse }
    :ok(fake.reply(0))
  }

  fn position(edit self, side: Side) -> Databases.position {
    edit fake = if side is :source { @source } else { @warehouse }
    :ok(fake.reply(fake.position))
  }
}
