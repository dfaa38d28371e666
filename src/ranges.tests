fn range(low: Int, high: Int) -> Range { Range { low, high } }

test "a range is split evenly" {
  expect range(1, 9).split(none, 3) == [range(1, 3), range(4, 6), range(7, 9)]
  expect range(1, 2).split(none, 16) == [range(1, 1), range(2, 2)]
}

test "the cuts go where the rows are" {
  expect range(0, 1000).split(range(11, 20), 2)
    == [range(0, 10), range(11, 15), range(16, 20), range(21, 1000)]
  expect range(0, 9).split(range(9, 9), 4) == [range(0, 8), range(9, 9)]
  expect range(0, 9).split(range(5, 50), 2) == [range(0, 4), range(5, 9)]
}

test "the widest range is split without overflow" {
  expect every_key.split(every_key, 2) == [range(Int.min_value(), -1), range(0, Int.max_value())]
}

test "each key lands in one piece" (whole: Range, occupied: Range?, count: PieceCount, key: Int) {
  if whole.is_single_key() { return }
  pieces = whole.split(occupied, count)
  expect pieces.count(piece => piece.has(key)) == if whole.has(key) { 1 } else { 0 }
  expect not pieces.has(whole)
}

test hull {
  none, none               => none
  range(1, 2), none        => range(1, 2)
  none, range(1, 2)        => range(1, 2)
  range(7, 9), range(1, 2) => range(1, 9)
}

test "taking keys out leaves the runs between them" {
  expect range(1, 9).without([1, 4, 5]) == [range(2, 3), range(6, 9)]
  expect range(1, 1).without([1]).is_empty()
  expect every_key.without([Int.min_value(), Int.max_value()])
    == [range(Int.min_value() + 1, Int.max_value() - 1)]
}
