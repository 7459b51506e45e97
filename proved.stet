// Gathers the package's laws about several calls or several summaries, which are in laws/. This
// module is only here for its proofs. A summary's `history` is every sighting that it was given, in
// the order that they came.
part laws/counting, laws/merging, laws/encoding, laws/comparing, laws/resizing, laws/twins
part lemmas/sketches, lemmas/twins

import ./distinctsince {
  Comparison, Hash, LimitError, MergeError, ResizeError, Sighting, SketchSize, Summary,
}
import ./estimates
import ./hashing { fingerprint_of }
import ./overlaps { has_sound_error, in_both, is_out_of_reach }
import ./ranking {
  accounts_for, covers, is_rising, is_sketch, no_higher, sightings_since, was_seen,
}
import ./snapshots

// Laws of several subjects are written in terms of these definitions.

// Each hash that one summary saw in its span, the other saw in its own.
spec fn is_within(a: Summary, a_since: Moment, b: Summary, b_since: Moment) -> Bool {
  every each in a.history { each.at < a_since or was_seen(b.history, each.hash, b_since) }
}

// The list has every hash that was seen in the span, once each, in rising order.
spec fn lists_span(hashes: [Hash], summary: Summary, since: Moment) -> Bool {
  is_rising(hashes)
    and (every hash in hashes { was_seen(summary.history, hash, since) })
    and every each in summary.history { each.at < since or hashes.has(each.hash) }
}

// None of the first three reasons to refuse a comparison applies.
spec fn can_compare(a: Summary, a_since: Moment, b: Summary, b_since: Moment) -> Bool {
  a.has_secret_of(b) and a_since >= a.retained_since and b_since >= b.retained_since
}

// These two only rule out running out of memory.
spec fn can_list(summary: Summary) -> Bool { summary.sightings() returns _ }

spec fn can_count(summary: Summary) -> Bool {
  every since: Moment {
    since < summary.retained_since or summary.count_since(since) returns _
  }
}
