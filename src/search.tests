import semaphore { Semaphore }
import ./ask { SourceSlots, WarehouseSlots }
import ./fakes { FakeDatabases }

with Databases = FakeDatabases.with_keys([1, 2, 3, 4, 5, 6, 7, 8]),
  SourceSlots = Semaphore.new(2),
  WarehouseSlots = Semaphore.new(2)

fn range(low: Int, high: Int) -> Range { Range { low, high } }

fn step_for(low: Int, high: Int) -> Step {
  examine(Pace { timeout: 30s }, Narrowing { pieces: 2, list_up_to: 4 }, range(low, high))
}

test "a range with equal checksums matches, and no row is downloaded" {
  expect step_for(1, 100) == :matches
  expect Databases.source.rows_sent == 0 and Databases.warehouse.rows_sent == 0
}

test "a large range that disagrees is split where its rows are" {
  Databases.put(:warehouse, 3, ["other", "10"])
  expect step_for(1, 100) == :split([range(1, 4), range(5, 8), range(9, 100)])
}

test "a small range that disagrees is compared row by row" {
  Databases.put(:warehouse, 3, ["other", "10"])
  :listed(matching, suspects) = step_for(1, 4) else panic("it wasn't listed")
  expect matching == [range(1, 2), range(4, 4)]
  expect suspects.map(seen => seen.key) == [3]
}

test "a single key is listed, however many rows it has" {
  for _ in 0..9 { Databases.add(:warehouse, 3, fakes.usual_values(3)) }
  expect step_for(3, 3) is :listed([], [_])
}

test "a range that times out is split, and a single key that does is unexamined" {
  if each(true, false) {
    Databases.source.slow_keys = range(3, 3)
  } else {
    Databases.warehouse.slow_keys = range(3, 3)
  }

  expect step_for(1, 100) == :split([range(1, 4), range(5, 8), range(9, 100)])
  expect step_for(3, 3) == :unexamined(:timed_out)
}

test "a range whose rows can't be listed in time is split" {
  Databases.delete(:warehouse, 3)
  Databases.stamps.answer_next(:ok(:problem(:timed_out)))
  expect step_for(1, 4) == :split([range(1, 2), range(3, 4)])
}

test "a range whose query keeps failing is unexamined" {
  Databases.warehouse.failures_left = 3
  expect step_for(1, 100) == :unexamined(:failed)
}
