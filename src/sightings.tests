fn stamp(key: Int, digest: Int, version: Str = "1") -> Stamp { Stamp { key, digest, version } }

fn differing_keys(source: [Stamp], warehouse: [Stamp]) -> List<Int> {
  pair_up(source, warehouse).filter(seen => seen.differs()).map(seen => seen.key)
}

test "missing, extra, altered and repeated rows differ" {
  source = [stamp(5, 50), stamp(1, 10), stamp(2, 20), stamp(4, 40)]
  warehouse = [stamp(1, 10), stamp(3, 30), stamp(4, 41), stamp(5, 50), stamp(5, 50)]
  expect differing_keys(source, warehouse) == [2, 3, 4, 5]
}

test "versions and the order of rows make no difference" {
  source = [stamp(1, 10, "a"), stamp(1, 11, "b")]
  warehouse = [stamp(1, 11, "c"), stamp(1, 10, "d")]
  expect differing_keys(source, warehouse).is_empty()
}
