// A slow, plain version of the spec, which remembers every sighting.
import ./distinctsince { CompareError, LimitError, ResizeError }
import ./ranking { Hash, Sighting }

pub fn second(n: Int) -> Moment { Moment.from_seconds(n) }

pub fn seen(hash: Hash, at: Int) -> Sighting { Sighting { hash, at: second(at) } }

// With few hashes and few times, generated sightings often repeat and tie.
pub type SmallHash = Int where 0 <= it < 16
pub type SmallTime = Int where 0 <= it < 8
pub type SmallSize = Int where 3 <= it < 8
pub data SmallSighting { hash: SmallHash, at: SmallTime }

pub fn widened(sightings: [SmallSighting]) -> List<Sighting> {
  sightings.map(small => seen(small.hash, small.at))
}

// The different hashes that were seen in a span, smallest first.
pub fn distinct_since(history: [Sighting], since: Moment) -> List<Hash> {
  Set.of(history.filter(each => each.at >= since).map(each => each.hash)).keys().sorted()
}

// What a fresh sketch would hold if it were built on one span alone.
pub fn fresh_sketch(history: [Sighting], since: Moment, size: Size) -> List<Hash> {
  copy distinct_since(history, since).first_items(size)
}

// Each hash that's among the smallest for some span, with the time that it was last seen.
pub fn useful(history: [Sighting], size: Size) -> List<Sighting> {
  var last_seen = Map<Hash, Moment>()
  for each in history.sorted_by(each => each.at) { last_seen[each.hash] = each.at }

  var hashes = Set<Hash>()
  for each in history { hashes.extend(fresh_sketch(history, each.at, size)) }
  hashes.keys().sorted().map(hash => Sighting { hash, at: last_seen[hash] })
}

// Why a change of size is refused, given the retained sightings. A raise needs every span to be
// counted exactly, and otherwise gives the earliest moment whose span is.
pub fn refusal_to_resize(history: [Sighting], size: Size, new_size: Size) -> ResizeError? {
  if new_size <= size { return none }
  inexact = history.filter(each => distinct_since(history, each.at).size >= size)
  :would_forget(try inexact.map(each => each.at + 1us).max())
}

pub data Limits { earliest: SmallTime?, latest: SmallTime? }

// Why a merge with these limits is refused, given all that the other summary ever saw.
pub fn refusal_to_merge(
  limits: Limits,
  own_start: Moment,
  other_start: Moment,
  other_history: [Sighting],
) -> LimitError? {
  times = other_history.map(each => each.at) + [other_start]
  ahead = times.filter(time => limits.latest is some(latest) and time > second(latest))
  if ahead.max() is some(time) { return :too_far_ahead(time) }

  needed = second(try limits.earliest)
  if other_start > needed and other_start > own_start { return :forgot_too_much(other_start) }
  none
}

// One side of a comparison, with all that its summary was ever given.
pub data Span { history: List<Sighting>, retained_since: Moment, since: Moment }

pub fn Span.hashes(self) -> List<Hash> { distinct_since(@history, @since) }

// Why two spans with the same secret can't be compared.
pub fn refusal_to_compare(a: Span, b: Span, size: Size) -> CompareError? {
  if a.since < a.retained_since { return :first_forgotten(a.retained_since) }
  if b.since < b.retained_since { return :second_forgotten(b.retained_since) }

  for (one, other) in [(a.hashes(), b.hashes()), (b.hashes(), a.hashes())] {
    if one.size >= size and not other.is_empty() and other.all(hash => hash > one[size - 1]) {
      return :too_uneven
    }
  }

  none
}

// How many hashes are in both spans, in the first only, and in the second only.
pub fn true_parts(a: Span, b: Span) -> List<Int> {
  of_a = Set.of(a.hashes())
  of_b = Set.of(b.hashes())
  [of_a.intersection(of_b).size, of_a.difference(of_b).size, of_b.difference(of_a).size]
}

// Which of those three parts are marked exact.
pub fn exact_parts(a: Span, b: Span, size: Size) -> List<Bool> {
  if a.hashes().size < size and b.hashes().size < size { return [true, true, true] }
  [a.hashes().is_empty() or b.hashes().is_empty(), a.hashes().is_empty(), b.hashes().is_empty()]
}
