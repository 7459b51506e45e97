// Decides which sightings are worth keeping.
//
// One sighting outranks another if its hash is smaller and it's no older. Every span that has the
// second then has the first too. So once `size` different hashes outrank a sighting, it can never
// again be among the `size` smallest of any span.

part lemmas/ranking

// A hash has 63 bits, so that it and every count that's estimated from it fit in an Int.
pub type Hash = Int where it >= 0

// How many of a span's smallest hashes its count is estimated from. With fewer than 3, the
// estimate's variance would be infinite.
pub type SketchSize = Int where it >= 3

pub data Sighting { hash: Hash, at: Moment }

// Returns the useful sightings of two lists, in order of hash. The first has to be in that order
// already, with each hash once. Those before `since` are no longer useful.
pub fn compact(
  ordered: [Sighting],
  others: [Sighting],
  since: Moment,
  size: SketchSize,
) -> List<Sighting> {
  proved require is_ordered(ordered)
  claim is_ordered(result)
  claim every each in result { (ordered.has(each) or others.has(each)) and each.at >= since }
  claim every each in result { rank(result, each.hash, each.at) < size }
  claim every each in ordered { each.at < since or covers(result, each, size) }
  claim every each in others { each.at < since or covers(result, each, size) }

  prune(combine(ordered, others), since, size)
}

// Puts sightings in any order together with a list that's already in order of hash. The result is
// in that order too, and has each hash once, with its latest time.
fn combine(ordered: [Sighting], take others: List<Sighting>) -> List<Sighting> {
  proved require is_ordered(ordered)
  claim is_ordered(result)
  claim every each in result { ordered.has(each) or (old others).has(each) }
  claim every each in ordered { was_seen(result, each.hash, each.at) }
  claim every each in old others { was_seen(result, each.hash, each.at) }

  others.sort_by_int(sighting => sighting.hash)

  var combined = List<Sighting>(), i = 0, j = 0
  while i < ordered.size or j < others.size {
    // Nothing that's been taken from either list is lost.
    invariant every n in 0..i { was_seen(combined, ordered[n].hash, ordered[n].at) }
    invariant every n in 0..j { was_seen(combined, others[n].hash, others[n].at) }

    // Whichever list the next sighting comes from, it belongs at the end.
    invariant i == ordered.size or every each in combined { each.hash <= ordered[i].hash }
    invariant j == others.size or every each in combined { each.hash <= others[j].hash }
    decreases ordered.size - i + others.size - j

    if j == others.size or (i < ordered.size and ordered[i].hash <= others[j].hash) {
      push_latest(edit combined, ordered[i])
      i += 1
    } else {
      push_latest(edit combined, others[j])
      j += 1
    }
  }

  combined
}

// Adds a sighting at the end, or if its hash is already there, keeps the later of the two.
fn push_latest(edit ordered: List<Sighting>, sighting: Sighting) {
  proved require is_ordered(ordered), every each in ordered { each.hash <= sighting.hash }
  claim is_ordered(ordered) and was_seen(ordered, sighting.hash, sighting.at)
  claim every each in ordered { each == sighting or (old ordered).has(each) }
  claim every hash: Hash, since: Moment {
    if was_seen(old ordered, hash, since) { was_seen(ordered, hash, since) }
  }

  if ordered.last() is some(last) and last.hash == sighting.hash {
    if last.at < sighting.at { ordered[ordered.size - 1] = sighting }
  } else {
    ordered.push(sighting)
  }
}

// Returns the sightings at `since` or later that fewer than `size` others outrank. They have to be
// in order of hash, with each hash once.
fn prune(ordered: [Sighting], since: Moment, size: SketchSize) -> List<Sighting> {
  proved require is_ordered(ordered)
  claim is_ordered(result)
  claim every each in result { ordered.has(each) and each.at >= since }
  claim every each in result { rank(result, each.hash, each.at) < size }
  claim every each in ordered { each.at < since or covers(result, each, size) }

  var kept = List<Sighting>(), newest = Heap<Moment>()
  for index, sighting in ordered {
    invariant every each in kept { ordered[..index].has(each) and each.at >= since }

    // All that are kept have smaller hashes than the next, so the heap says if it's outranked.
    invariant every start: Moment {
      times_since(newest.items(), start) == min(size, sightings_since(kept, start))
    }

    proof effect_of_push(kept, sighting)
    if sighting.at >= since and admit(edit newest, sighting.at, size) { kept.push(sighting) }
  }

  kept
}

// Returns the start of the shortest span that has `size` of the sightings, or none if there are
// fewer. No later sighting can have been outranked that many times.
pub fn latest_full_start(sightings: [Sighting], size: SketchSize) -> Moment? {
  claim every since: Moment {
    (sightings_since(sightings, since) >= size) == (result is some(start) and since <= start)
  }

  var newest = Heap<Moment>()
  for index, sighting in sightings {
    invariant every start: Moment {
      times_since(newest.items(), start) == min(size, sightings_since(sightings[..index], start))
    }

    _ = admit(edit newest, sighting.at, size)
  }

  if newest.size < size { return none }
  newest.peek()
}

// Adds a time to a heap of the `size` newest ones. Returns false if that many are already as new.
fn admit(edit newest: Heap<Moment>, at: Moment, size: SketchSize) -> Bool {
  proved require is_heap(newest.items(), is_older), newest.size <= size
  claim is_heap(newest.items(), is_older) and newest.size <= size
  claim result == (times_since((old newest).items(), at) < size)
  claim every start: Moment {
    times_since(newest.items(), start)
      == min(size, times_since((old newest).items(), start) + Int(result and at >= start))
  }

  if newest.size < size {
    newest.push(at, is_older)
    return true
  }

  oldest = newest.peek() else panic("a full heap isn't empty")
  if at <= oldest { return false }
  newest.replace_first(at, is_older)
  true
}

fn is_older(a: Moment, b: Moment) -> Bool { a < b }

// Returns the `size` smallest hashes that were seen at `since` or later, in rising order. They
// come from a list that's in order of hash, with each hash once, and from others in any order.
pub fn smallest_since(
  ordered: [Sighting],
  others: [Sighting],
  since: Moment,
  size: SketchSize,
) -> List<Hash> {
  proved require is_ordered(ordered)
  claim is_sketch(result, ordered + others, since, size)

  var hashes = first_since(ordered, since, size)
  spec first = hashes

  // Few of the others are small enough to matter, so this saves sorting the rest.
  ceiling = if hashes.size == size { hashes[size - 1] } else { Int.max_value() }
  for index, sighting in others {
    invariant every hash in first { hashes.has(hash) }
    invariant every hash in hashes { first.has(hash) or was_seen(others, hash, since) }
    invariant every each in others[..index] {
      each.hash > ceiling or each.at < since or hashes.has(each.hash)
    }

    if sighting.hash <= ceiling and sighting.at >= since { hashes.push(sighting.hash) }
  }

  spec candidates = hashes
  hashes.sort()
  hashes.dedup()
  prove is_rising(hashes)
  prove every hash in candidates { hashes.has(hash) }
  prove every hash in hashes { candidates.has(hash) }
  hashes.truncate(size)
  prove every hash in candidates { accounts_for(hashes, hash, size) }
  proof if first.size == size { no_higher(hashes, first, size - 1, size) }
  hashes
}

// Returns the hashes of the first `size` sightings that are at `since` or later.
fn first_since(ordered: [Sighting], since: Moment, size: SketchSize) -> List<Hash> {
  proved require is_ordered(ordered)
  claim is_sketch(result, ordered, since, size)

  var hashes = List<Hash>()
  for index, sighting in ordered {
    invariant is_rising(hashes) and hashes.size <= size
    invariant every hash in hashes { was_seen(ordered[..index], hash, since) }
    invariant every each in ordered[..index] { each.at < since or hashes.has(each.hash) }

    if hashes.size == size { break }
    if sighting.at >= since { hashes.push(sighting.hash) }
  }

  hashes
}

// The claims are written in terms of these definitions, which are never compiled.

pub spec fn was_seen(sightings: [Sighting], hash: Int, since: Moment) -> Bool {
  any each in sightings { each.hash == hash and each.at >= since }
}

pub spec fn sightings_since(sightings: [Sighting], since: Moment) -> Int {
  sightings.count(each => each.at >= since)
}

spec fn times_since(times: [Moment], since: Moment) -> Int { times.count(at => at >= since) }

// The sightings are in order of hash, and have each hash once.
pub spec fn is_ordered(sightings: [Sighting]) -> Bool {
  every j in 0..sightings.size {
    every i in 0..j { sightings[i].hash < sightings[j].hash }
  }
}

// How many of the sightings would outrank one of this hash, at this time.
pub spec fn rank(sightings: [Sighting], hash: Int, at: Moment) -> Int {
  sightings.count(each => each.hash < hash and each.at >= at)
}

// A sighting would add nothing to those that are kept: it's a repeat, or it's outranked.
pub spec fn covers(kept: [Sighting], sighting: Sighting, size: Int) -> Bool {
  was_seen(kept, sighting.hash, sighting.at) or rank(kept, sighting.hash, sighting.at) >= size
}

// The hashes are the `size` smallest that were seen in a span, or all of them if there are fewer.
pub spec fn is_sketch(hashes: [Hash], sightings: [Sighting], since: Moment, size: Int) -> Bool {
  is_rising(hashes)
    and hashes.size <= size
    and (every hash in hashes { was_seen(sightings, hash, since) })
    and every each in sightings { each.at < since or accounts_for(hashes, each.hash, size) }
}

pub spec fn is_rising(hashes: [Hash]) -> Bool {
  every j in 0..hashes.size {
    every i in 0..j { hashes[i] < hashes[j] }
  }
}

// A sketch has this hash, or else is full of smaller ones.
pub spec fn accounts_for(hashes: [Hash], hash: Int, size: Int) -> Bool {
  hashes.has(hash) or (hashes.size == size and every each in hashes { each < hash })
}
