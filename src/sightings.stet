// What the two sides held for a key, at one look.
part proofs/sightings

import ./databases { Side, Stamp }

// A side normally has one row for a key or none, but a copier that repeats itself can leave more.
// Each list is in order of digest, so that two of them can be compared item by item.
pub data Sighting { key: Int, source: List<Stamp> = [], warehouse: List<Stamp> = [] }

pub fn Sighting.differs(self) -> Bool { not same_contents(@source, @warehouse) }

fn same_contents(a: [Stamp], b: [Stamp]) -> Bool {
  a.size == b.size and every i in 0..a.size { a[i].digest == b[i].digest }
}

// How many of a listing's rows have this key and these contents.
spec fn copies(listing: [Stamp], key: Int, digest: Int) -> Int {
  listing.count(stamp => stamp.key == key and stamp.digest == digest)
}

// The two listings have the same rows for this key, each the same number of times.
pub spec fn agree_on(source: [Stamp], warehouse: [Stamp], key: Int) -> Bool {
  every digest: Int {
    copies(source, key, digest) == copies(warehouse, key, digest)
  }
}

// `rows` are the listing's rows for this key, in order of digest.
pub spec fn are_rows_of(rows: [Stamp], listing: [Stamp], key: Int) -> Bool {
  is_in_order(rows)
    and every digest: Int { with_digest(rows, digest) == copies(listing, key, digest) }
}

spec fn with_digest(rows: [Stamp], digest: Int) -> Int {
  rows.count(stamp => stamp.digest == digest)
}

spec fn is_in_order(rows: [Stamp]) -> Bool {
  every late in 0..rows.size {
    every early in 0..late { rows[early].digest <= rows[late].digest }
  }
}

pub spec fn have_same_digests(a: [Stamp], b: [Stamp]) -> Bool {
  a.size == b.size and every i in 0..a.size { a[i].digest == b[i].digest }
}

// There's a sighting for each key on which the listings differ, with its rows, and for no other.
pub spec fn are_differences(found: [Sighting], source: [Stamp], warehouse: [Stamp]) -> Bool {
  (every key: Int {
    found.any(seen => seen.key == key) == not agree_on(source, warehouse, key)
  })
    and every seen in found {
      are_rows_of(seen.source, source, seen.key)
        and are_rows_of(seen.warehouse, warehouse, seen.key)
    }
}

// The sightings are in order of key.
pub fn find_differing(source: [Stamp], warehouse: [Stamp]) -> List<Sighting> {
  claim are_differences(result, source, warehouse)

  paired = pair_up(source, warehouse)
  prove every seen in paired { seen.differs() == not agree_on(source, warehouse, seen.key) } by {
    digests_show_agreement(seen.source, seen.warehouse, source, warehouse, seen.key)
  }

  paired.filter(seen => seen.differs())
}

// Returns a sighting for each key that has a row on either side, in order of key.
pub fn pair_up(source: [Stamp], warehouse: [Stamp]) -> List<Sighting> {
  claim every key: Int {
    result.any(seen => seen.key == key)
      == (source.any(stamp => stamp.key == key) or warehouse.any(stamp => stamp.key == key))
  }

  claim every seen in result {
    are_rows_of(seen.source, source, seen.key) and are_rows_of(seen.warehouse, warehouse, seen.key)
  }

  stamps = merge(source, warehouse)
  spec merged = stamps
  var sightings = List<Sighting>()
  for at, (side, stamp) in take stamps {
    invariant (at == 0) == (sightings.size == 0)
    invariant if at > 0 { ends_at(sightings[sightings.size - 1], merged[at - 1].1) }
    invariant every late in 0..sightings.size {
      every early in 0..late { sightings[early].key < sightings[late].key }
    }

    invariant every key: Int {
      sightings.any(seen => seen.key == key) == merged[..at].any(each => each.1.key == key)
    }

    invariant every seen in sightings { holds(seen.source, merged[..at], :source, seen.key) }
    invariant every seen in sightings { holds(seen.warehouse, merged[..at], :warehouse, seen.key) }

    if sightings.last()?.key != stamp.key { sightings.push(Sighting { key: stamp.key }) }
    edit sighting = sightings[sightings.size - 1]
    match side {
      :source => sighting.source.push(stamp)
      :warehouse => sighting.warehouse.push(stamp)
    }
  }

  sightings
}

// Both listings as one, in order of key and then of digest.
fn merge(source: [Stamp], warehouse: [Stamp]) -> List<(Side, Stamp)> {
  claim is_merge_of(result, source, warehouse)

  var stamps =
    source.map(stamp => (Side.source, stamp)) + warehouse.map(stamp => (Side.warehouse, stamp))

  // Each side's rows can still be counted by their label, and sorting changes no count.
  proof labels_keep_copies(source, :source)
  proof labels_keep_copies(warehouse, :warehouse)
  stamps.sort_by(((_, stamp)) => (stamp.key, stamp.digest, stamp.version[..]))
  stamps
}

pub type Ruling = cleared | wrong | changed

// Rules on a suspect. The warehouse has to have caught up between the two looks with all that the
// source had done by the first.
pub fn rule_on(first: Sighting, second: Sighting) -> Ruling {
  // A row is wrong only if it still differs, and the source hasn't written to it since.
  claim if result is :wrong { second.differs() and second.source == first.source }

  // A row that differs, and that nothing has touched, is never let off.
  claim if second.differs() and second == first { result is :wrong }

  // Nor is one whose copy is neither what the source has, nor what it had.
  claim (result is :cleared)
    == (have_same_digests(second.warehouse, second.source)
      or have_same_digests(second.warehouse, first.source))

  // A busy row may never be equal at one look, but it's enough that the copy of it arrived.
  if not second.differs() or same_contents(second.warehouse, first.source) { return :cleared }
  if second.source != first.source { return :changed }

  // A row that the source inserted and deleted between the looks leaves no version there, so an
  // extra row also has to be one that the warehouse held all along.
  is_extra = second.warehouse.size > second.source.size
  if is_extra and second.warehouse != first.warehouse { :changed } else { :wrong }
}

// A warehouse that's merely late is never blamed. `history` is what the source held for a key at
// each position, and the warehouse replays it. Each look finds the two sides at some positions.
pub proof fn lateness_is_never_wrong(
  history: [List<Stamp>],
  first: Sighting,
  second: Sighting,
  copied_first: Size,
  read_first: Size,
  copied_second: Size,
  read_second: Size,
) {
  require copied_first <= read_first <= copied_second <= read_second < history.size
  require history.all(rows => rows.size <= 1)

  // Once a version is replaced or deleted, it never comes back.
  require every early in 0..history.size {
    every late in early..history.size {
      if history[early].size == 1 and history[early] == history[late] {
        every between in early..late { history[between] == history[early] }
      }
    }
  }

  require first.warehouse == history[copied_first], first.source == history[read_first]
  require second.warehouse == history[copied_second], second.source == history[read_second]
  claim rule_on(first, second) is not :wrong
}
