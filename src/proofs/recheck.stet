// Steps in the proof that each outcome of a second look follows from its own key's rows.
part of recheck

spec fn is_grouped(by_key: Map<Int, List<Row>>, rows: [Row]) -> Bool {
  every key: Int {
    if by_key.get(key) is some(group) {
      group == rows.filter(row => row.stamp.key == key)
    } else {
      rows.all(row => row.stamp.key != key)
    }
  }
}

// `rows` are the listing's stamps for this key, with their versions.
spec fn are_stamps_of(rows: [Stamp], listing: [Stamp], key: Int) -> Bool {
  rows.all(stamp => listing.has(stamp))
    and listing.all(stamp => stamp.key != key or rows.has(stamp))
}

// Like `is_fair`, where `source` and `warehouse` are just this key's rows.
spec fn follows_from(
  outcome: Outcome,
  first: Sighting,
  source: [Stamp],
  warehouse: [Stamp],
) -> Bool {
  match outcome {
    :cleared => have_same_digests(source, warehouse) or have_same_digests(warehouse, first.source)
    :wrong(_, _) => not have_same_digests(source, warehouse)
      and first.source == source
      and (source.size > 0 or first.warehouse == warehouse)
    :changed(second) =>
      second.key == first.key and second.source == source and second.warehouse == warehouse
  }
}

proof fn own_rows_are_enough(
  first: Sighting,
  source: [Stamp],
  warehouse: [Stamp],
  all_source: [Stamp],
  all_warehouse: [Stamp],
) {
  require are_rows_of(source, all_source, first.key),
    are_rows_of(warehouse, all_warehouse, first.key)
  require are_stamps_of(source, all_source, first.key),
    are_stamps_of(warehouse, all_warehouse, first.key)
  claim every outcome: Outcome {
    if follows_from(outcome, first, source, warehouse) {
      is_fair(outcome, first, all_source, all_warehouse)
    }
  }

  sightings.digests_show_agreement(source, warehouse, all_source, all_warehouse, first.key)
}
