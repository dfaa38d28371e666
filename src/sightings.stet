// What the two sides held for a key, at one look.
import ./databases { Side, Stamp }

// A side normally has one row for a key or none, but a copier that repeats itself can leave more.
// Each list is in order of digest, so that two of them can be compared item by item.
pub data Sighting { key: Int, source: List<Stamp> = [], warehouse: List<Stamp> = [] }

pub fn Sighting.differs(self) -> Bool { not same_contents(@source, @warehouse) }

fn same_contents(a: [Stamp], b: [Stamp]) -> Bool {
  a.size == b.size and every i in 0..a.size { a[i].digest == b[i].digest }
}

// Returns a sighting for each key that has a row on either side, in order of key.
pub fn pair_up(source: [Stamp], warehouse: [Stamp]) -> List<Sighting> {
  var stamps =
    source.map(stamp => (Side.source, stamp)) + warehouse.map(stamp => (Side.warehouse, stamp))
  stamps.sort_by(((_, stamp)) => (stamp.key, stamp.digest, stamp.version[..]))

  var sightings = List<Sighting>()
  for (side, stamp) in take stamps {
    if sightings.last()?.key != stamp.key { sightings.push(Sighting { key: stamp.key }) }
    edit sighting = sightings[sightings.size - 1]
    match side {
      :source => sighting.source.push(stamp)
      :warehouse => sighting.warehouse.push(stamp)
    }
  }

  sightings
}

pub type Ruling = cleared | wrong | changed

// Rules on a suspect. The warehouse has to have caught up between the two looks with all that the
// source had done by the first.
pub fn rule_on(first: Sighting, second: Sighting) -> Ruling {
  // A row is wrong only if it still differs, and the source hasn't written to it since.
  claim if result is :wrong { second.differs() and second.source == first.source }

  // A row that differs, and that nothing has touched, is never let off.
  claim if second.differs() and second == first { result is :wrong }

  // A busy row may never be equal at one look, but it's enough that the copy of it arrived.
  if not second.differs() or same_contents(second.warehouse, first.source) { return :cleared }
  if second.source != first.source { return :changed }

  // A row that the source inserted and deleted between the looks leaves no version there, so an
  // extra row also has to be one that the warehouse held all along.
  is_extra = second.warehouse.size > second.source.size
  if is_extra and second.warehouse != first.warehouse { :changed } else { :wrong }
}

// A warehouse that's merely late is never blamed. `history` is what the source held for a key at
// each position, and the warehouse replays it. Each look finds the two sides at some positions.
pub proof fn lateness_is_never_wrong(
  history: [List<Stamp>],
  first: Sighting,
  second: Sighting,
  copied_first: Size,
  read_first: Size,
  copied_second: Size,
  read_second: Size,
) {
  require copied_first <= read_first <= copied_second <= read_second < history.size
  require history.all(rows => rows.size <= 1)

  // Once a version is replaced or deleted, it never comes back.
  require every early in 0..history.size {
    every late in early..history.size {
      if history[early].size == 1 and history[early] == history[late] {
        every between in early..late { history[between] == history[early] }
      }
    }
  }

  require first.warehouse == history[copied_first], first.source == history[read_first]
  require second.warehouse == history[copied_second], second.source == history[read_second]
  claim rule_on(first, second) is not :wrong
}
