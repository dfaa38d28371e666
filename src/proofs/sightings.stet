// Steps in the proof that `find_differing` finds exactly the keys on which two listings differ.
part of sightings

spec fn copies_on(side: Side, merged: [(Side, Stamp)], key: Int, digest: Int) -> Int {
  merged.count(each => each.0 == side and each.1.key == key and each.1.digest == digest)
}

spec fn may_precede(early: Stamp, late: Stamp) -> Bool {
  early.key < late.key or (early.key == late.key and early.digest <= late.digest)
}

spec fn is_merge_of(merged: [(Side, Stamp)], source: [Stamp], warehouse: [Stamp]) -> Bool {
  (every late in 0..merged.size {
    every early in 0..late { may_precede(merged[early].1, merged[late].1) }
  })
    and (every key: Int, digest: Int {
      copies_on(:source, merged, key, digest) == copies(source, key, digest)
    })
    and (every key: Int, digest: Int {
      copies_on(:warehouse, merged, key, digest) == copies(warehouse, key, digest)
    })
    and every key: Int {
      merged.any(each => each.1.key == key)
        == (source.any(stamp => stamp.key == key) or warehouse.any(stamp => stamp.key == key))
    }
}

// `rows` are one side's rows for this key among those that were merged, in order of digest.
spec fn holds(rows: [Stamp], merged: [(Side, Stamp)], side: Side, key: Int) -> Bool {
  is_in_order(rows) and every digest: Int {
    with_digest(rows, digest) == copies_on(side, merged, key, digest)
  }
}

// The sighting is of this stamp's key, and has no later digest.
spec fn ends_at(seen: Sighting, latest: Stamp) -> Bool {
  seen.key == latest.key
    and seen.source.all(stamp => stamp.digest <= latest.digest)
    and seen.warehouse.all(stamp => stamp.digest <= latest.digest)
}

proof fn labels_keep_copies(listing: [Stamp], label: Side) {
  claim every side: Side, key: Int, digest: Int {
    copies_on(side, listing.map(stamp => (label, stamp)), key, digest)
      == if side == label { copies(listing, key, digest) } else { 0 }
  }
}

// Two listings agree on a key just when their rows for it have the same digests, item by item.
pub proof fn digests_show_agreement(
  a: [Stamp],
  b: [Stamp],
  listing_a: [Stamp],
  listing_b: [Stamp],
  key: Int,
) {
  require are_rows_of(a, listing_a, key), are_rows_of(b, listing_b, key)
  claim have_same_digests(a, b) == agree_on(listing_a, listing_b, key)

  same_digests_have_same_counts(a, b)  // There's a lemma for each direction.
  same_counts_have_same_digests(a, b)
}

spec fn have_same_counts(a: [Stamp], b: [Stamp]) -> Bool {
  every digest: Int { with_digest(a, digest) == with_digest(b, digest) }
}

proof fn same_digests_have_same_counts(a: [Stamp], b: [Stamp]) {
  claim if have_same_digests(a, b) { have_same_counts(a, b) }

  if a.size > 0 and b.size > 0 {
    same_digests_have_same_counts(a[..a.size - 1], b[..b.size - 1])
  }
}

proof fn same_counts_have_same_digests(a: [Stamp], b: [Stamp]) {
  require is_in_order(a), is_in_order(b)
  claim if have_same_counts(a, b) { have_same_digests(a, b) }

  if have_same_counts(a, b) {
    if a.size > 0 { prove with_digest(a, a[a.size - 1].digest) > 0 }

    if b.size > 0 { prove with_digest(b, b[b.size - 1].digest) > 0 }

    if a.size > 0 and b.size > 0 {
      // Each list's last digest is its largest and is in the other, so those two are equal.
      prove a[a.size - 1].digest == b[b.size - 1].digest
      same_counts_have_same_digests(a[..a.size - 1], b[..b.size - 1])
    }
  }
}
