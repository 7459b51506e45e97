// Decides which sightings are worth keeping.
//
// One sighting outranks another if its hash is smaller and it's no older. Every span that has the
// second then has the first too. So once `size` different hashes outrank a sighting, it can never
// again be among the `size` smallest of any span.

// A hash has 63 bits, so that it and every count that's estimated from it fit in an Int.
pub type Hash = Int where it >= 0

// How many of a span's smallest hashes its count is estimated from. With fewer than 3, the
// estimate's variance would be infinite.
pub type SketchSize = Int where it >= 3

pub data Sighting { hash: Hash, at: Moment }

// Puts sightings in any order together with a list that's already in order of hash. The result is
// in that order too, and has each hash once, with its latest time.
pub fn combine(ordered: [Sighting], take others: List<Sighting>) -> List<Sighting> {
  others.sort_by_int(sighting => sighting.hash)

  var combined = List<Sighting>(), i = 0, j = 0
  while i < ordered.size or j < others.size {
    if j == others.size or (i < ordered.size and ordered[i].hash <= others[j].hash) {
      push_latest(edit combined, ordered[i])
      i += 1
    } else {
      push_latest(edit combined, others[j])
      j += 1
    }
  }

  combined
}

// Adds a sighting at the end, or if its hash is already there, keeps the later of the two.
fn push_latest(edit ordered: List<Sighting>, sighting: Sighting) {
  if ordered.last() is some(last) and last.hash == sighting.hash {
    if last.at < sighting.at { ordered[ordered.size - 1] = sighting }
  } else {
    ordered.push(sighting)
  }
}

// Returns the sightings at `since` or later that fewer than `size` others outrank. They have to be
// in order of hash, with each hash once.
pub fn prune(ordered: [Sighting], since: Moment, size: SketchSize) -> List<Sighting> {
  var kept = List<Sighting>(), newest = Heap<Moment>()
  for sighting in ordered {
    if sighting.at >= since and admit(edit newest, sighting.at, size) { kept.push(sighting) }
  }

  kept
}

// Adds a time to a heap of the `size` newest ones. Returns false if that many are already as new.
fn admit(edit newest: Heap<Moment>, at: Moment, size: SketchSize) -> Bool {
  if newest.size < size {
    newest.push(at, (a, b) => a < b)
    return true
  }

  oldest = newest.peek() else panic("a full heap isn't empty")
  if at <= oldest { return false }
  newest.replace_first(at, (a, b) => a < b)
  true
}

// Returns the `size` smallest hashes that were seen at `since` or later, in rising order. They
// come from a list that's in order of hash, with each hash once, and from others in any order.
pub fn smallest_since(
  ordered: [Sighting],
  others: [Sighting],
  since: Moment,
  size: SketchSize,
) -> List<Hash> {
  var hashes = first_since(ordered, since, size)

  // Few of the others are small enough to matter, so this saves sorting the rest.
  ceiling = if hashes.size == size { hashes[size - 1] } else { Int.max_value() }
  for sighting in others {
    if sighting.hash <= ceiling and sighting.at >= since { hashes.push(sighting.hash) }
  }

  hashes.sort()
  hashes.dedup()
  hashes.truncate(size)
  hashes
}

// Returns the hashes of the first `size` sightings that are at `since` or later.
fn first_since(ordered: [Sighting], since: Moment, size: SketchSize) -> List<Hash> {
  var hashes = List<Hash>()
  for sighting in ordered {
    if hashes.size == size { break }
    if sighting.at >= since { hashes.push(sighting.hash) }
  }

  hashes
}
