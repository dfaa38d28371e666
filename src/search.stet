// Examines one range of keys: it matches, or is split, or is small enough to compare row by row.
import tasks
import ./ask { Pace }
import ./coverage { Reason }
import ./databases { Databases, Reply, Side, Summary, Unanswered }
import ./ranges { PieceCount, Range, hull }
import ./sightings { Sighting }

pub data Narrowing {
  pieces: PieceCount = 16,
  list_up_to: Int = 1000,  // A range with more rows than this on either side is split instead.
}

pub type Step =
  | matches
  | split(List<Range>)
  | listed(matching: List<Range>, suspects: List<Sighting>)
  | unexamined(Reason)

pub fn examine(pace: Pace, narrowing: Narrowing, range: Range) -> Step {
  // A range matches only if both sides answered for it, with the same count and checksum.
  claim if result is :matches {
    any ask.summary(_, side, asked) returned source {
      side is :source
        and asked == range
        and any ask.summary(_, other_side, other_asked) returned warehouse {
          other_side is :warehouse
            and other_asked == range
            and source.count == warehouse.count
            and source.checksum == warehouse.checksum
        }
    }
  }

  // Part of a range matches only if both sides listed its rows, and then no suspect is in that
  // part.
  claim if result is :listed(matching, suspects) {
    ask.stamps(side: :source, range: range) returned _
      and ask.stamps(side: :warehouse, range: range) returned _
      and every key: Int {
        matching.any(run => run.has(key))
          == (range.has(key) and not suspects.any(seen => seen.key == key))
      }
  }

  // The suspects are exactly the keys on which those two listings differ.
  claim if result is :listed(_, suspects) {
    any ask.stamps(_, side, asked) returned source {
      side is :source
        and asked == range
        and any ask.stamps(_, other_side, other_asked) returned warehouse {
          other_side is :warehouse
            and other_asked == range
            and sightings.are_differences(suspects, source, warehouse)
        }
    }
  }

  // A question that went unanswered never leads to a match, of the range or of any part of it.
  claim if ask.summary failed _ or ask.stamps failed _ { result is :split(_) | :unexamined(_) }
  claim if result is :split(pieces) { pieces.size >= 2 and ranges.tiles(pieces, range) }

  // The warehouse has to be read first, or a row that was inserted and copied between the two
  // reads, and is deleted soon after, could be confirmed as extra.
  claim before ask.stamps(_, side, _) {
    if side is :source { ask.stamps(side: :warehouse) returned _ }
  }

  compare(pace, narrowing, range) catch problem {
    if problem is :timed_out and not range.is_single_key() {
      :split(split_unseen(pace, narrowing, range))
    } else {
      :unexamined(reason_for(problem))
    }
  }
}

pub table reason_for(problem: Unanswered) -> Reason {
  :timed_out => :timed_out
  :failed    => :failed
  :stopped   => :not_reached
}

fn compare(pace: Pace, narrowing: Narrowing, range: Range) -> Step {
  (source, warehouse) = ask.both(side => ask.summary(pace, side, range))
  if source.count == warehouse.count and source.checksum == warehouse.checksum { return :matches }

  if max(source.count, warehouse.count) > narrowing.list_up_to and not range.is_single_key() {
    return :split(range.split(hull(source.occupied, warehouse.occupied), narrowing.pieces))
  }

  in_warehouse = ask.stamps(pace, :warehouse, range)
  in_source = ask.stamps(pace, :source, range)
  suspects = sightings.find_differing(in_source, in_warehouse)
  :listed(range.without(suspects.map(seen => seen.key)), suspects)
}

// Splits a range that has no summary. Where its rows are only decides where to cut, so a side that
// can't say is left out.
pub fn split_unseen(pace: Pace, narrowing: Narrowing, range: Range) -> List<Range> {
  require not range.is_single_key()

  (source, warehouse) = tasks.all(
    () => ask.occupied(pace, :source, range) catch _ { none },
    () => ask.occupied(pace, :warehouse, range) catch _ { none },
  )
  range.split(hull(source, warehouse), narrowing.pieces)
}
