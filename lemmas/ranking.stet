part of ranking

// What changes when a sighting is kept whose hash is larger than all those so far.
proof fn effect_of_push(kept: [Sighting], next: Sighting) {
  require every each in kept { each.hash < next.hash }
  claim rank(kept, next.hash, next.at) == sightings_since(kept, next.at)
  claim every hash: Hash, at: Moment {
    if hash <= next.hash { rank(kept + [next], hash, at) == rank(kept, hash, at) }
  }

  claim every since: Moment {
    sightings_since(kept + [next], since) == sightings_since(kept, since) + Int(next.at >= since)
  }
}

// A sketch that accounts for all of another's hashes is no higher than it at any position.
pub proof fn no_higher(sketch: [Hash], other: [Hash], position: Int, size: Int) {
  require is_rising(sketch), is_rising(other), 0 <= position < other.size <= size
  require every hash in other { accounts_for(sketch, hash, size) }
  claim position < sketch.size and sketch[position] <= other[position]
  decreases position

  if position > 0 { no_higher(sketch, other, position - 1, size) }
}

// No more sightings can outrank one than there are hashes for them to have.
proof fn rank_at_most(ordered: [Sighting], hash: Int, at: Moment, hashes: [Hash]) {
  require is_ordered(ordered)
  require every each in ordered {
    if each.hash < hash and each.at >= at { hashes.has(each.hash) }
  }

  claim rank(ordered, hash, at) <= hashes.size

  pigeonhole(ordered.filter(each => each.hash < hash and each.at >= at), each => each.hash, hashes)
}

// What outranks a sighting also outranks any with a hash that's no smaller and a time no later.
pub proof fn rank_grows(sightings: [Sighting], better: Sighting, worse: Sighting) {
  require better.hash <= worse.hash, better.at >= worse.at
  claim rank(sightings, better.hash, better.at) <= rank(sightings, worse.hash, worse.at)
}

// This is why dropping is safe: if what outranked a sighting is dropped in turn, whatever took its
// place outranks that sighting too.
pub proof fn stays_covered(before: [Sighting], after: [Sighting], sighting: Sighting, size: Int) {
  require is_ordered(before), covers(before, sighting, size)
  require every each in before { each.at < sighting.at or covers(after, each, size) }
  claim covers(after, sighting, size)

  if before.first_where(
    each => each.hash <= sighting.hash
      and each.at >= sighting.at
      and rank(after, each.hash, each.at) >= size
  ) is some(outranked) {
    // One that's at least as good is now outranked, by sightings that outrank this one too.
    rank_grows(after, outranked, sighting)
  } else {
    // Otherwise each hash that outranked it is still there, and no older.
    better = after.filter(each => each.hash < sighting.hash and each.at >= sighting.at)
    rank_at_most(before, sighting.hash, sighting.at, better.map(each => each.hash))
  }
}

// A sketch of what's kept also accounts for the sightings that were dropped.
pub proof fn accounts_for_covered(
  hashes: [Hash],
  kept: [Sighting],
  sighting: Sighting,
  size: SketchSize,
) {
  require is_ordered(kept), covers(kept, sighting, size), is_rising(hashes), hashes.size <= size
  require every each in kept {
    each.at < sighting.at or accounts_for(hashes, each.hash, size)
  }

  claim accounts_for(hashes, sighting.hash, size)

  if hashes.size < size {
    rank_at_most(kept, sighting.hash, sighting.at, hashes)
  } else if sighting.hash <= hashes[size - 1] {
    rank_at_most(kept, sighting.hash, sighting.at, hashes[..size - 1])
  }
}

// Two lists of useful sightings that cover each other are the same, here up to some position.
pub proof fn same_useful(a: [Sighting], b: [Sighting], end: Int, size: Int) {
  require is_ordered(a), is_ordered(b), 0 <= end <= max(a.size, b.size)
  require every each in a { rank(a, each.hash, each.at) < size and covers(b, each, size) }
  require every each in b { rank(b, each.hash, each.at) < size and covers(a, each, size) }
  claim end <= a.size and end <= b.size and a[..end] == b[..end]
  decreases end

  if end > 0 {
    last = end - 1
    same_useful(a, b, last, size)

    // The next sighting with the smaller hash has the same rank in both, so both have it.
    if last < a.size and (last == b.size or a[last].hash <= b[last].hash) {
      rank_in_prefix(a, last, a[last])
      rank_in_prefix(b, last, a[last])
      prove was_seen(b, a[last].hash, a[last].at)
    }

    if last < b.size and (last == a.size or b[last].hash <= a[last].hash) {
      rank_in_prefix(a, last, b[last])
      rank_in_prefix(b, last, b[last])

      // This mirrors the case above.
      prove was_seen(a, b[last].hash, b[last].at)
    }
  }
}

// Only the part of a list that has smaller hashes can outrank a sighting.
proof fn rank_in_prefix(ordered: [Sighting], end: Int, sighting: Sighting) {
  require is_ordered(ordered), 0 <= end <= ordered.size
  require end == ordered.size or sighting.hash <= ordered[end].hash
  claim rank(ordered, sighting.hash, sighting.at)
    == rank(ordered[..end], sighting.hash, sighting.at)
}

// A sighting is outranked if a full sketch of smaller hashes, that are no older, is covered.
pub proof fn outranked_by_all(kept: [Sighting], sighting: Sighting, hashes: [Hash]) {
  require is_rising(hashes)
  require every hash in hashes {
    hash < sighting.hash and covers(kept, Sighting { hash, at: sighting.at }, hashes.size)
  }

  claim rank(kept, sighting.hash, sighting.at) >= hashes.size

  if hashes.first_where(hash => not was_seen(kept, hash, sighting.at)) is some(hash) {
    // One of them was dropped, and what outranks it outranks this sighting too.
    rank_grows(kept, Sighting { hash, at: sighting.at }, sighting)
  } else {
    // Otherwise they're all kept, and each outranks it.
    better = kept.filter(each => each.hash < sighting.hash and each.at >= sighting.at)
    pigeonhole(hashes, hash => hash, better.map(each => each.hash))
  }
}

// A span's sketch is full just when that many of the sightings that are kept are in the span.
pub proof fn is_full_with_its_span(hashes: [Hash], kept: [Sighting], since: Moment, size: Int) {
  require is_ordered(kept), is_rising(hashes), hashes.size <= size
  require every each in kept { each.at < since or accounts_for(hashes, each.hash, size) }
  require every hash in hashes { covers(kept, Sighting { hash, at: since }, size) }
  claim (hashes.size == size) == (sightings_since(kept, since) >= size)

  in_span = kept.filter(each => each.at >= since)
  if hashes.size < size {
    pigeonhole(in_span, each => each.hash, hashes)
  } else if in_span.size < size {
    prove every hash in hashes { was_seen(kept, hash, since) }
    pigeonhole(hashes, hash => hash, in_span.map(each => each.hash))
  }
}

// A span that isn't full has dropped nothing, so fewer than `size` hashes can be covered in it.
pub proof fn covers_few(kept: [Sighting], covered: [Sighting], since: Moment, size: Int) {
  require is_ordered(covered), sightings_since(kept, since) < size
  require every each in covered { each.at >= since and covers(kept, each, size) }
  claim covered.size < size

  in_span = kept.filter(each => each.at >= since)
  pigeonhole(covered, each => each.hash, in_span.map(each => each.hash))
}
