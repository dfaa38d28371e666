import ./coverage { Coverage, Stretch, Verdict }

fn stretch(low: Int, high: Int, verdict: Verdict) -> Stretch {
  Stretch { range: Range { low, high }, verdict }
}

fn outcome_with(
  found: [Stretch],
  keyless: Keyless = Keyless { source: 0, warehouse: 0 },
) -> Outcome {
  Outcome { coverage: Coverage.of(found), wrong: [], cleared: 0, keyless, stop: none }
}

// A reader takes the keys that a report doesn't list as matching.
test "every unexamined range is listed, with its reason" {
  found = [
    stretch(-5, 0, :matching),
    stretch(1, 1, :unexamined(:timed_out)),
    stretch(2, 4, :unexamined(:failed)),
    stretch(5, 5, :unexamined(:copying_behind)),
    stretch(6, 6, :unexamined(:kept_changing)),
    stretch(7, 9, :matching),
  ]
  expected = """
    No wrong rows were confirmed, but the comparison is incomplete.
    Key ranges: 2 matching, 0 differing, 6 unexamined.

    Unexamined keys:
      keys up to -6  the run stopped first
      key 1          a query timed out
      keys 2 to 4    a query failed
      key 5          the warehouse didn't catch up in time
      key 6          the row changed before each recheck
      keys from 10   the run stopped first

    """
  expect text([], outcome_with(found)) == expected
  expect text([], outcome_with([])).ends_with("  all keys  the run stopped first\n")
}

test "rows with no key that couldn't be counted keep a comparison from matching" {
  all_keys = [stretch(Int.min_value(), Int.max_value(), :matching)]
  expect conclude(outcome_with(all_keys)) == :all_match

  uncounted = outcome_with(all_keys, Keyless { source: none, warehouse: 0 })
  expect conclude(uncounted) == :incomplete
  expect text([], uncounted).ends_with("Rows in the source that have no key couldn't be counted.\n")
}
