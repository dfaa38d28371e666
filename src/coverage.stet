// What's known about every key: the matching, differing and unexamined ranges of a report.
import ./ranges { Range }

pub type Verdict = matching | differing | unexamined(Reason)

pub table Reason | explanation: Str {
  not_reached    | "the run stopped first"
  timed_out      | "a query timed out"
  failed         | "a query failed"
  copying_behind | "the warehouse didn't catch up in time"
  kept_changing  | "the row changed before each recheck"
}

pub data Stretch { range: Range, verdict: Verdict }

// The stretches run from the smallest key to the largest, and each starts just after the last.
pub type Coverage { pub readonly stretches: List<Stretch> }
  claim is_unbroken(@stretches) and end_of(@stretches) == Int.max_value() + 1

// The first key that the stretches don't reach.
spec fn end_of(stretches: [Stretch]) -> Int {
  if stretches.size == 0 { Int.min_value() } else { stretches[stretches.size - 1].range.high + 1 }
}

spec fn is_unbroken(stretches: [Stretch]) -> Bool {
  (stretches.size == 0 or stretches[0].range.low == Int.min_value())
    and every i in 1..stretches.size { stretches[i].range.low == stretches[i - 1].range.high + 1 }
}

pub spec fn says(stretches: [Stretch], key: Int, verdict: Verdict) -> Bool {
  any stretch in stretches {
    stretch.range.low <= key <= stretch.range.high and stretch.verdict == verdict
  }
}

// Puts what was found in order, and fills the gaps with keys that weren't reached.
pub fn Coverage.of(found: [Stretch]) -> Coverage {
  // No verdict is made up or lost.
  claim every key: Int, verdict: Verdict {
    if verdict != :unexamined(:not_reached) {
      says(result.stretches, key, verdict) == says(found, key, verdict)
    }
  }

  in_order = found.sorted_by(stretch => stretch.range.low)
  var stretches = List<Stretch>()
  for at, stretch in in_order {
    invariant every key: Int, verdict: Verdict {
      if verdict != :unexamined(:not_reached) {
        says(stretches, key, verdict) == says(in_order[..at], key, verdict)
      }
    }

    if stretches.last() is some(last) and last.range.high >= stretch.range.low {
      panic("a key was given two verdicts")
    }

    if stretch.range.low > Int.min_value() { fill_to(edit stretches, stretch.range.low - 1) }
    append(edit stretches, stretch)
  }

  fill_to(edit stretches, Int.max_value())
  Coverage { stretches }
}

// Marks the keys after the last stretch, up to `high`, as not reached.
fn fill_to(edit stretches: List<Stretch>, high: Int) {
  proved require is_unbroken(stretches) and end_of(stretches) <= high + 1
  claim is_unbroken(stretches) and end_of(stretches) == high + 1
  claim every key: Int, verdict: Verdict {
    if verdict != :unexamined(:not_reached) {
      says(stretches, key, verdict) == says(old stretches, key, verdict)
    }
  }

  var low = Int.min_value()
  if stretches.last() is some(last) {
    if last.range.high == high { return }
    low = last.range.high + 1
  }

  append(edit stretches, Stretch { range: Range { low, high }, verdict: :unexamined(:not_reached) })
}

// Neighbors with the same verdict are joined.
fn append(edit stretches: List<Stretch>, next: Stretch) {
  proved require is_unbroken(stretches) and next.range.low == end_of(stretches)
  claim is_unbroken(stretches) and end_of(stretches) == next.range.high + 1
  claim every key: Int, verdict: Verdict {
    says(stretches, key, verdict)
      == (says(old stretches, key, verdict) or (next.range.has(key) and next.verdict == verdict))
  }

  if stretches.last() is some(last) and last.verdict == next.verdict {
    stretches[stretches.size - 1].range = Range { low: last.range.low, high: next.range.high }
  } else {
    stretches.push(next)
  }
}

pub proof fn every_key_is_covered_once(coverage: Coverage, key: Int) {
  claim coverage.stretches.count(stretch => stretch.range.has(key)) == 1

  count_in_unbroken(coverage.stretches, key)
}

proof fn count_in_unbroken(stretches: [Stretch], key: Int) {
  require is_unbroken(stretches), Int.min_value() <= key <= Int.max_value()
  claim stretches.count(stretch => stretch.range.has(key))
    == if key < end_of(stretches) { 1 } else { 0 }

  if stretches.size > 0 { count_in_unbroken(stretches[..stretches.size - 1], key) }
}
