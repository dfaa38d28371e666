fn stretch(low: Int, high: Int, verdict: Verdict) -> Stretch {
  Stretch { range: Range { low, high }, verdict }
}

const not_reached = Verdict.unexamined(:not_reached)

test "when nothing was found, every key is unexamined" {
  expect Coverage.of([]).stretches == [stretch(Int.min_value(), Int.max_value(), not_reached)]
}

test "stretches are put in order and joined, and gaps are unexamined" {
  found = [
    stretch(6, 9, :matching),
    stretch(20, 20, :differing),
    stretch(1, 5, :matching),
    stretch(21, 21, :unexamined(:timed_out)),
  ]
  expect Coverage.of(found).stretches == [
    stretch(Int.min_value(), 0, not_reached),
    stretch(1, 9, :matching),
    stretch(10, 19, not_reached),
    stretch(20, 20, :differing),
    stretch(21, 21, :unexamined(:timed_out)),
    stretch(22, Int.max_value(), not_reached),
  ]
}

test "the smallest and the largest key can have verdicts" {
  found = [stretch(Int.min_value(), -1, :matching), stretch(0, Int.max_value(), :differing)]
  expect Coverage.of(found).stretches == found
}
