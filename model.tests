// A slow, plain version of the spec, which remembers every sighting.
import ./distinctsince { LimitError }
import ./ranking { Hash, Sighting }

pub fn second(n: Int) -> Moment { Moment.from_seconds(n) }

pub fn seen(hash: Hash, at: Int) -> Sighting { Sighting { hash, at: second(at) } }

// With few hashes and few times, generated sightings often repeat and tie.
pub type SmallHash = Int where 0 <= it < 16
pub type SmallTime = Int where 0 <= it < 8
pub data SmallSighting { hash: SmallHash, at: SmallTime }

pub fn widened(sightings: [SmallSighting]) -> List<Sighting> {
  sightings.map(small => seen(small.hash, small.at))
}

// The different hashes that were seen in a span, smallest first.
pub fn distinct_since(history: [Sighting], since: Moment) -> List<Hash> {
  Set.of(history.filter(each => each.at >= since).map(each => each.hash)).keys().sorted()
}

// What a fresh sketch would hold if it were built on one span alone.
pub fn fresh_sketch(history: [Sighting], since: Moment, size: Size) -> List<Hash> {
  copy distinct_since(history, since).first_items(size)
}

// Each hash that's among the smallest for some span, with the time that it was last seen.
pub fn useful(history: [Sighting], size: Size) -> List<Sighting> {
  var last_seen = Map<Hash, Moment>()
  for each in history.sorted_by(each => each.at) { last_seen[each.hash] = each.at }

  var hashes = Set<Hash>()
  for each in history { hashes.extend(fresh_sketch(history, each.at, size)) }
  hashes.keys().sorted().map(hash => Sighting { hash, at: last_seen[hash] })
}

pub data Limits { earliest: SmallTime?, latest: SmallTime? }

// Why a merge with these limits is refused, given all that the other summary ever saw.
pub fn refusal(
  limits: Limits,
  own_start: Moment,
  other_start: Moment,
  other_history: [Sighting],
) -> LimitError? {
  times = other_history.map(each => each.at) + [other_start]
  ahead = times.filter(time => limits.latest is some(latest) and time > second(latest))
  if ahead.max() is some(time) { return :too_far_ahead(time) }

  needed = second(try limits.earliest)
  if other_start > needed and other_start > own_start { return :forgot_too_much(other_start) }
  none
}
