fn stamp(key: Int, digest: Int, version: Str = "1") -> Stamp { Stamp { key, digest, version } }

fn differing_keys(source: [Stamp], warehouse: [Stamp]) -> List<Int> {
  find_differing(source, warehouse).map(seen => seen.key)
}

test "missing, extra, altered and repeated rows differ" {
  source = [stamp(5, 50), stamp(1, 10), stamp(2, 20), stamp(4, 40)]
  warehouse = [stamp(1, 10), stamp(3, 30), stamp(4, 41), stamp(5, 50), stamp(5, 50)]
  expect differing_keys(source, warehouse) == [2, 3, 4, 5]
}

test "versions and the order of rows make no difference" {
  source = [stamp(1, 10, "a"), stamp(1, 11, "b")]
  warehouse = [stamp(1, 11, "c"), stamp(1, 10, "d")]
  expect differing_keys(source, warehouse).is_empty()
}

// Each row is written as its digest and then its version, as in "7a", with spaces between rows.
fn seen(source: Str, warehouse: Str) -> Sighting {
  Sighting { key: 1, source: parse_stamps(source), warehouse: parse_stamps(warehouse) }
}

fn parse_stamps(text: Str) -> List<Stamp> {
  text.words().map(word => stamp(1, Int(word[0]), word[1..]))
}

test "a change that has arrived is cleared" {
  expect rule_on(seen("2b", "1x"), seen("2b", "2y")) == :cleared
  expect rule_on(seen("2b", ""), seen("2b", "2y")) == :cleared
  expect rule_on(seen("", "1x"), seen("", "")) == :cleared
  expect rule_on(seen("2b", "1x"), seen("3c", "2y")) == :cleared
}

test "a row that still differs is wrong" {
  expect rule_on(seen("2b", "1x"), seen("2b", "1x")) == :wrong
  expect rule_on(seen("2b", "1x"), seen("2b", "5y")) == :wrong
  expect rule_on(seen("2b", ""), seen("2b", "")) == :wrong
  expect rule_on(seen("", "1x"), seen("", "1x")) == :wrong
  expect rule_on(seen("1a", "1x 1y"), seen("1a", "1x 1y")) == :wrong
}

test "a row that changed and changed back isn't wrong" {
  expect rule_on(seen("2b", "1x"), seen("2d", "3y")) == :changed
  expect rule_on(seen("", "1x"), seen("", "1y")) == :changed
}
