import sim
import ./fakes { FakeDatabases }
import ./ranges { every_key }

with Databases = FakeDatabases.with_keys([1, 2, 3]),
  SourceSlots = Semaphore.new(2),
  WarehouseSlots = Semaphore.new(3)

const pace = Pace { timeout: 30s }

// How long 12 tasks take to get an answer each. The fake takes 10 ms for a query.
fn time_for_12_queries(chosen: Pace, side: Side) -> Duration {
  sim.set_max_delay(0ms)
  start = Clock.monotonic()
  counts = tasks.map_index(12, _ => summary(chosen, side, every_key).count)
  expect counts == List.filled(12, 3)
  Clock.monotonic() - start
}

test "each side runs only as many queries at once as it has slots" {
  expect time_for_12_queries(pace, :source) == 60ms
  expect time_for_12_queries(pace, :warehouse) == 40ms
}

test "a slot rests after each query, and waiting for one isn't a timeout" {
  gentle = Pace { timeout: 15ms, source_pause: 1s }
  expect time_for_12_queries(gentle, :source) == 6060ms
  expect time_for_12_queries(gentle, :warehouse) == 40ms
}

test "a query that times out isn't sent again" {
  Databases.source.slow_above = 2
  expect summary(pace, :source, every_key) fails :timed_out
  expect Databases.source.queries == 1
}

test "a query that fails is tried three times" {
  Databases.source.failures_left = 2
  expect summary(pace, :source, every_key).count == 3

  Databases.source.failures_left = 3
  expect summary(pace, :source, every_key) fails :failed
  expect Databases.source.queries == 6
}

test "the end of the run isn't taken for a slow query" {
  Databases.source.slow_above = 2
  expect tasks.limit_waits(1s, () => summary(pace, :source, every_key)) fails :stopped
}
