// Looks at suspects again, once the warehouse has caught up with the source.
part proofs/recheck

import tasks
import ./ask { Pace }
import ./coverage { Reason }
import ./databases { Row, Stamp, Unanswered }
import ./search { reason_for }
import ./sightings { Sighting, agree_on, are_rows_of, have_same_digests }

const poll_interval = 1s
const batch_size = 500

pub data Suspect { seen: Sighting, rechecks: Size = 0 }

// Suspects whose changes the warehouse has passed. Only `wait_for_copying` adds to one, and only a
// Batch can be looked at again, so no row can be found wrong without that wait.
pub type Batch { pub readonly suspects: List<Suspect> }

pub fn Batch.halves(self) -> List<Batch> {
  claim result.size == 2 and result[0].suspects + result[1].suspects == @suspects

  middle = @suspects.size / 2
  [Batch { suspects: copy @suspects[..middle] }, Batch { suspects: copy @suspects[middle..] }]
}

pub type Outcome = cleared | wrong(source: List<Row>, warehouse: List<Row>) | changed(Sighting)

// Waits until the warehouse has passed every change that the source had made by now, and so the
// last change that was seen to each of these rows. It fails with the Reason if it can't tell.
pub fn wait_for_copying(pace: Pace, max_wait: Duration, suspects: [Suspect]) -> List<Batch> {
  claim if succeeds {
    any ask.position(_, side) returned needed {
      side is :source and any ask.position(_, other_side) returned copied {
        other_side is :warehouse and has_passed(copied, needed)
      }
    }
  }

  // The batches hold only suspects that it waited for.
  claim if succeeds {
    every batch in result { batch.suspects.all(each => suspects.has(each)) }
  }

  source_position = ask.position(pace, :source) catch problem { fail reason_for(problem) }
  needed = source_position else {
    Log.line("rowdiff: the source's position is null, so suspects can't be rechecked")
    fail Reason.failed
  }

  deadline = Clock.monotonic() + max_wait
  loop {
    var reason = Reason.copying_behind
    copied = ask.position(pace, :warehouse) catch problem {
      reason = reason_for(problem)
      none
    }

    if copied is some(position) and position >= needed {
      return suspects.chunks(batch_size).map(chunk => Batch { suspects: copy chunk })
    }

    if Clock.monotonic() >= deadline { fail reason }
    if tasks.sleep(poll_interval) is not :woke { fail Reason.not_reached }
  }
}

spec fn has_passed(copied: Int?, needed: Int?) -> Bool {
  copied is some(position) and needed is some(mark) and position >= mark
}

// Returns an outcome for each suspect, in order.
pub fn look_again(pace: Pace, batch: Batch) -> List<Outcome> {
  // This look may be the first of another recheck, so it too has to read the warehouse first.
  claim before ask.rows(_, side, _) {
    if side is :source { ask.rows(side: :warehouse) returned _ }
  }

  // Each outcome is about its own suspect, and follows from the rows that the two sides sent.
  claim if succeeds {
    any ask.rows(_, side, keys) returned source {
      side is :source
        and keys == batch.suspects.map(suspect => suspect.seen.key)
        and any ask.rows(_, other_side, other_keys) returned warehouse {
          other_side is :warehouse
            and other_keys == keys
            and result.size == batch.suspects.size
            and every at, suspect in batch.suspects {
              is_fair(result[at], suspect.seen, stamps_of(source), stamps_of(warehouse))
            }
        }
    }
  }

  keys = batch.suspects.map(suspect => suspect.seen.key)
  warehouse = ask.rows(pace, :warehouse, keys)
  source = ask.rows(pace, :source, keys)
  outcomes_of(batch.suspects, source, warehouse)
}

spec fn stamps_of(rows: [Row]) -> [Stamp] { rows.map(row => row.stamp) }

// `source` and `warehouse` are all the rows that the second look found, for any key.
spec fn is_fair(outcome: Outcome, first: Sighting, source: [Stamp], warehouse: [Stamp]) -> Bool {
  match outcome {
    :cleared =>
      agree_on(source, warehouse, first.key) or are_rows_of(first.source, warehouse, first.key)
    :wrong(_, _) => not agree_on(source, warehouse, first.key)
      and are_rows_of(first.source, source, first.key)
      and is_untouched(first, source, warehouse)
    :changed(second) => second.key == first.key
      and are_rows_of(second.source, source, first.key)
      and are_rows_of(second.warehouse, warehouse, first.key)
  }
}

// The source still has the very versions that it had at the first look. If it had none, and so may
// have inserted and deleted a row unseen, the warehouse has no version that it didn't have then.
spec fn is_untouched(first: Sighting, source: [Stamp], warehouse: [Stamp]) -> Bool {
  first.source.all(stamp => source.has(stamp))
    and (first.source.size > 0
      or warehouse.all(stamp => stamp.key != first.key or first.warehouse.has(stamp)))
}

fn outcomes_of(suspects: [Suspect], source: [Row], warehouse: [Row]) -> List<Outcome> {
  claim result.size == suspects.size and every at, suspect in suspects {
    is_fair(result[at], suspect.seen, stamps_of(source), stamps_of(warehouse))
  }

  in_source = source.group_by(row => row.stamp.key)
  in_warehouse = warehouse.group_by(row => row.stamp.key)
  prove is_grouped(in_source, source) and is_grouped(in_warehouse, warehouse)
  suspects.map(suspect => {
    key = suspect.seen.key
    (original, copied) = (rows_of(key, in_source), rows_of(key, in_warehouse))
    proof own_rows_are_enough(
      suspect.seen,
      stamps_of(original),
      stamps_of(copied),
      stamps_of(source),
      stamps_of(warehouse),
    )
    outcome_of(suspect.seen, original, copied)
  })
}

fn rows_of(key: Int, by_key: Map<Int, List<Row>>) -> List<Row> {
  claim every all: List<Row> {
    if is_grouped(by_key, all) { are_rows_of(stamps_of(result), stamps_of(all), key) }
  }

  claim every all: List<Row> {
    if is_grouped(by_key, all) { are_stamps_of(stamps_of(result), stamps_of(all), key) }
  }

  rows = by_key.get(key) else return []
  rows.sorted_by(row => (row.stamp.digest, row.stamp.version[..]))
}

fn outcome_of(first: Sighting, take source: List<Row>, take warehouse: List<Row>) -> Outcome {
  claim if result is :wrong(in_source, in_warehouse) {
    in_source.map(row => row.stamp) == first.source
      and (in_source.size != in_warehouse.size
        or any i in 0..in_source.size { in_source[i].stamp.digest != in_warehouse[i].stamp.digest })
  }

  claim follows_from(result, first, stamps_of(old source), stamps_of(old warehouse))

  second = Sighting {
    key: first.key,
    source: source.map(row => row.stamp),
    warehouse: warehouse.map(row => row.stamp),
  }

  match sightings.rule_on(first, second) {
    :cleared => :cleared
    :wrong => :wrong(source, warehouse)
    :changed => :changed(second)
  }
}
