// Looks at suspects again, once the warehouse has caught up with the source.
import tasks
import ./ask { Pace }
import ./coverage { Reason }
import ./databases { Row, Unanswered }
import ./search { reason_for }
import ./sightings { Sighting }

const poll_interval = 1s
const batch_size = 500

pub data Suspect { seen: Sighting, rechecks: Size = 0 }

// Suspects whose changes the warehouse has passed. Only `wait_for_copying` adds to one, and only a
// Batch can be looked at again, so no row can be found wrong without that wait.
pub type Batch { pub readonly suspects: List<Suspect> }

pub fn Batch.halves(self) -> List<Batch> {
  middle = @suspects.size / 2
  [Batch { suspects: copy @suspects[..middle] }, Batch { suspects: copy @suspects[middle..] }]
}

pub type Outcome = cleared | wrong(source: List<Row>, warehouse: List<Row>) | changed(Sighting)

// Waits until the warehouse has passed every change that the source had made by now, and so the
// last change that was seen to each of these rows. It fails with the Reason if it can't tell.
pub fn wait_for_copying(pace: Pace, max_wait: Duration, suspects: [Suspect]) -> List<Batch> {
  claim if succeeds {
    any ask.position(_, side) returned needed {
      side is :source and any ask.position(_, other_side) returned copied {
        other_side is :warehouse and has_passed(copied, needed)
      }
    }
  }

  source_position = ask.position(pace, :source) catch problem { fail reason_for(problem) }
  needed = source_position else {
    Log.line("rowdiff: the source's position is null, so suspects can't be rechecked")
    fail Reason.failed
  }

  deadline = Clock.monotonic() + max_wait
  loop {
    var reason = Reason.copying_behind
    copied = ask.position(pace, :warehouse) catch problem {
      reason = reason_for(problem)
      none
    }

    if copied is some(position) and position >= needed {
      return suspects.chunks(batch_size).map(chunk => Batch { suspects: copy chunk })
    }

    if Clock.monotonic() >= deadline { fail reason }
    if tasks.sleep(poll_interval) is not :woke { fail Reason.not_reached }
  }
}

spec fn has_passed(copied: Int?, needed: Int?) -> Bool {
  copied is some(position) and needed is some(mark) and position >= mark
}

// Returns an outcome for each suspect, in order.
pub fn look_again(pace: Pace, batch: Batch) -> List<Outcome> {
  // This look may be the first of another recheck, so it too has to read the warehouse first.
  claim before ask.rows(_, side, _) {
    if side is :source { ask.rows(side: :warehouse) returned _ }
  }

  keys = batch.suspects.map(suspect => suspect.seen.key)
  in_warehouse = ask.rows(pace, :warehouse, keys).group_by(row => row.stamp.key)
  in_source = ask.rows(pace, :source, keys).group_by(row => row.stamp.key)

  batch.suspects.map(suspect => {
    key = suspect.seen.key
    outcome_of(suspect.seen, rows_of(key, in_source), rows_of(key, in_warehouse))
  })
}

fn rows_of(key: Int, by_key: Map<Int, List<Row>>) -> List<Row> {
  rows = by_key.get(key) else return []
  rows.sorted_by(row => (row.stamp.digest, row.stamp.version[..]))
}

fn outcome_of(first: Sighting, take source: List<Row>, take warehouse: List<Row>) -> Outcome {
  claim if result is :wrong(in_source, in_warehouse) {
    in_source.map(row => row.stamp) == first.source
      and (in_source.size != in_warehouse.size
        or any i in 0..in_source.size { in_source[i].stamp.digest != in_warehouse[i].stamp.digest })
  }

  second = Sighting {
    key: first.key,
    source: source.map(row => row.stamp),
    warehouse: warehouse.map(row => row.stamp),
  }

  match sightings.rule_on(first, second) {
    :cleared => :cleared
    :wrong => :wrong(source, warehouse)
    :changed => :changed(second)
  }
}
