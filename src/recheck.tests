import semaphore { Semaphore }
import ./ask { SourceSlots, WarehouseSlots }
import ./databases { Databases }
import ./fakes { FakeDatabases }
import ./ranges { every_key }

with Databases = FakeDatabases.with_keys([1, 2, 3]),
  SourceSlots = Semaphore.new(2),
  WarehouseSlots = Semaphore.new(2)

const pace = Pace { timeout: 30s }

// Changes every row in the source, at position 7.
fn suspects_after_changes() -> List<Suspect> {
  for key in 1..=3 { Databases.put(:source, key, ["new", "10"]) }
  Databases.source.position = 7
  in_warehouse = ask.stamps(pace, :warehouse, every_key)
  sightings.pair_up(ask.stamps(pace, :source, every_key), in_warehouse)
    .map(seen => Suspect { seen })
}

test "suspects are looked at only after the warehouse catches up" {
  suspects = suspects_after_changes()
  (batches, _) = tasks.all(
    () => wait_for_copying(pace, 10m, suspects),
    () => {
      _ = tasks.sleep(5m)
      Databases.put(:warehouse, 1, ["new", "10"])
      Databases.put(:source, 3, ["newer", "10"])
      Databases.move_to(:warehouse, 7)
    },
  )

  expect look_again(pace, batches[0]) is [:cleared, :wrong([_], [_]), :changed(_)]
}

test "the wait ends if the warehouse stays behind, or has copied nothing" {
  suspects = suspects_after_changes()
  Databases.warehouse.position = if each(true, false) { 6 } else { none }
  expect wait_for_copying(pace, 1m, suspects) fails :copying_behind
}

test "the wait outlasts a short outage of the warehouse, but not a long one" {
  suspects = suspects_after_changes()
  Databases.move_to(:warehouse, 7)
  Databases.warehouse.failures_left = 10
  expect wait_for_copying(pace, 1m, suspects).size == 1

  Databases.warehouse.failures_left = 1000
  expect wait_for_copying(pace, 1m, suspects) fails :failed
}

test "nothing is rechecked if the source has no position" {
  suspects = suspects_after_changes()
  Databases.source.position = none
  expect wait_for_copying(pace, 1m, suspects) fails :failed
}
