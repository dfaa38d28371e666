// Ranges of keys, and how to split one.

// Both ends are included, so that a range can reach the largest key.
pub data Range { low: Int, high: Int } where low <= high

pub const every_key = Range { low: Int.min_value(), high: Int.max_value() }

pub type PieceCount = Int where 2 <= it <= 1000

pub fn Range.of_key(key: Int) -> Range { Range { low: key, high: key } }

pub fn Range.has(self, key: Int) -> Bool { @low <= key <= @high }

pub fn Range.is_single_key(self) -> Bool { @low == @high }

// The smallest range that has all the keys of both.
pub fn hull(a: Range?, b: Range?) -> Range? {
  first = a else return b
  second = b else return a
  Range { low: min(first.low, second.low), high: max(first.high, second.high) }
}

// The pieces are in order, and run from one end of `whole` to the other with no gap or overlap.
pub spec fn tiles(pieces: [Range], whole: Range) -> Bool {
  pieces.size > 0
    and pieces[0].low == whole.low
    and pieces[pieces.size - 1].high == whole.high
    and every i in 1..pieces.size { pieces[i].low == pieces[i - 1].high + 1 }
}

// Splits a range so that `occupied`, where its rows were last seen, falls into `count` even pieces.
// The keys on either side of that get pieces too, since rows may have arrived there since.
pub fn Range.split(self, occupied: Range?, count: PieceCount) -> List<Range> {
  require @low < @high
  claim tiles(result, self)

  // Every piece is smaller than the range, so splitting can't go on forever.
  claim result.size >= 2

  focus = if occupied is some(seen) and @has(seen.low) and @has(seen.high) { seen } else { self }
  width = i128(focus.high) - focus.low + 1

  var pieces = List<Range>(), low = @low
  for step in 0..=count {
    cut = width * step / count + focus.low
    if low < cut <= @high {
      pieces.push(Range { low, high: Int(cut - 1) })
      low = Int(cut)
    }
  }

  pieces.push(Range { low, high: @high })
  pieces
}

// The runs of this range that are left when `keys`, which are in it and in order, are taken out.
pub fn Range.without(self, keys: [Int]) -> List<Range> {
  require keys.all(key => @has(key)), every i in 1..keys.size { keys[i - 1] < keys[i] }
  claim every key: Int {
    result.any(run => run.has(key)) == (@has(key) and not keys.has(key))
  }

  var runs = List<Range>(), low = i128(@low)
  for at, taken in keys {
    invariant low == if at == 0 { @low } else { keys[at - 1] + 1 }
    invariant every key: Int {
      runs.any(run => run.has(key)) == (@low <= key < low and not keys.has(key))
    }

    if low < taken { runs.push(Range { low: Int(low), high: taken - 1 }) }
    low = i128(taken) + 1
  }

  if low <= @high { runs.push(Range { low: Int(low), high: @high }) }
  runs
}
