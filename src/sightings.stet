// What the two sides held for a key, at one look.
import ./databases { Side, Stamp }

// A side normally has one row for a key or none, but a copier that repeats itself can leave more.
// Each list is in order of digest, so that two of them can be compared item by item.
pub data Sighting { key: Int, source: List<Stamp> = [], warehouse: List<Stamp> = [] }

pub fn Sighting.differs(self) -> Bool {
  @source.map(stamp => stamp.digest) != @warehouse.map(stamp => stamp.digest)
}

// Returns a sighting for each key that has a row on either side, in order of key.
pub fn pair_up(source: [Stamp], warehouse: [Stamp]) -> List<Sighting> {
  var stamps =
    source.map(stamp => (Side.source, stamp)) + warehouse.map(stamp => (Side.warehouse, stamp))
  stamps.sort_by(((_, stamp)) => (stamp.key, stamp.digest, stamp.version[..]))

  var sightings = List<Sighting>()
  for (side, stamp) in take stamps {
    if sightings.last()?.key != stamp.key { sightings.push(Sighting { key: stamp.key }) }
    edit sighting = sightings[sightings.size - 1]
    match side {
      :source => sighting.source.push(stamp)
      :warehouse => sighting.warehouse.push(stamp)
    }
  }

  sightings
}
