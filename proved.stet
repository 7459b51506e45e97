// The package's laws about several calls or several summaries. This file is only here for its
// proofs. A summary's `history` is every sighting that it was given, in the order that they came.
part comparing, resizing, twins, lemmas/twins

import ./distinctsince {
  Comparison, Hash, LimitError, MergeError, ResizeError, Sighting, SketchSize, Summary,
}
import ./estimates
import ./hashing { fingerprint_of }
import ./overlaps { has_sound_error, in_both, is_out_of_reach }
import ./ranking {
  accounts_for, covers, is_rising, is_sketch, no_higher, sightings_since, was_seen,
}
import ./snapshots

// Each hash that one summary saw in its span, the other saw in its own.
spec fn is_within(a: Summary, a_since: Moment, b: Summary, b_since: Moment) -> Bool {
  every each in a.history { each.at < a_since or was_seen(b.history, each.hash, b_since) }
}

// The answer depends on nothing but which hashes were seen in the span. So it isn't changed by
// their order, by repeats, by what came before, or by which server saw them.
pub proof fn same_hashes_same_answer(a: Summary, a_since: Moment, b: Summary, b_since: Moment) {
  require a.size == b.size, a_since >= a.retained_since, b_since >= b.retained_since
  require is_within(a, a_since, b, b_since), is_within(b, b_since, a, a_since)
  claim a.smallest_hashes(a_since) == b.smallest_hashes(b_since)
  claim identical(a.count_since(a_since), b.count_since(b_since))

  if a.smallest_hashes(a_since) returns of_a and b.smallest_hashes(b_since) returns of_b {
    same_sketch(of_a, of_b, a.size)
  }
}

// For any retained span, the smallest hashes are those of a fresh sketch of that span alone.
pub proof fn matches_a_fresh_sketch(summary: Summary, since: Moment, fresh: Summary) {
  require since >= summary.retained_since, since >= fresh.retained_since, fresh.size == summary.size
  require fresh.history == summary.history.filter(each => each.at >= since)
  claim summary.smallest_hashes(since) == fresh.smallest_hashes(fresh.retained_since)

  same_hashes_same_answer(summary, since, fresh, fresh.retained_since)
}

// A count is exact just when the span has fewer distinct hashes than the sketch size.
pub proof fn small_spans_are_exact(summary: Summary, since: Moment, distinct: [Hash]) {
  require since >= summary.retained_since, is_rising(distinct)
  require every hash in distinct { was_seen(summary.history, hash, since) }
  require every each in summary.history { each.at < since or distinct.has(each.hash) }
  claim summary.smallest_hashes(since) == distinct[..min(distinct.size, summary.size)]
  claim summary.count_since(since).is_exact == (distinct.size < summary.size)
  claim if distinct.size < summary.size { summary.count_since(since).count == distinct.size }

  if summary.smallest_hashes(since) returns hashes {
    same_sketch(hashes, distinct[..min(distinct.size, summary.size)], summary.size)
  }
}

// Looking further back, or seeing more, never lowers a count.
pub proof fn more_never_counts_less(a: Summary, a_since: Moment, b: Summary, b_since: Moment) {
  require a.size == b.size, a_since >= a.retained_since, b_since >= b.retained_since
  require is_within(a, a_since, b, b_since)
  claim a.count_since(a_since).count <= b.count_since(b_since).count

  if a.smallest_hashes(a_since) returns fewer and b.smallest_hashes(b_since) returns more {
    estimates.count_grows(fewer, more, a.size)
  }
}

// Whatever is added or merged in, a hash that's still held never goes back to an earlier time.
pub proof fn time_only_moves_forward(before: Summary, after: Summary) {
  require before.history.is_prefix_of(after.history)
  claim every earlier in before.sightings() {
    every later in after.sightings() { earlier.hash != later.hash or earlier.at <= later.at }
  }
}

// Nothing is kept in vain: each hash is among the smallest for the span that starts at its time.
pub proof fn every_kept_hash_is_needed(summary: Summary, kept: Sighting) {
  require summary.sightings().has(kept)
  claim summary.smallest_hashes(kept.at).has(kept.hash)

  if summary.smallest_hashes(kept.at) returns hashes and not hashes.has(kept.hash) {
    ranking.outranked_by_all(summary.sightings(), kept, hashes)
  }
}

// Two summaries can be merged just when their whole secrets have the same fingerprint.
pub fn only_one_secret_merges(secret: [u8], other_secret: [u8]) fails MergeError {
  claim succeeds == (fingerprint_of(secret) == fingerprint_of(other_secret))

  var summary = Summary.new(secret)
  summary.merge(Summary.new(other_secret))
}

// A merge that its limits accept would be accepted without them, and give the very same summary.
pub fn limits_only_refuse(
  edit summary: Summary,
  other: Summary,
  earliest: Moment?,
  latest: Moment?,
) -> Summary? fails MergeError | LimitError {
  claim if succeeds { result is some(plain) and identical(summary, plain) }

  var without_limits = copy summary
  summary.merge_with_limits(other, earliest, latest)
  without_limits.merge(other) catch _ { return none }
  without_limits
}

// Whatever another server sends, a summary gains no time that its caller doesn't believe.
pub fn no_later_time_gets_in(
  edit summary: Summary,
  other: Summary,
  earliest: Moment?,
  latest: Moment,
) fails MergeError | LimitError {
  claim every each in summary.history { each.at <= latest or (old summary).history.has(each) }
  claim summary.retained_since <= latest or summary.retained_since == (old summary).retained_since

  summary.merge_with_limits(other, earliest, latest)
}

// Whatever another server sends, a span that the caller needs and could count can still be counted.
pub fn no_needed_span_is_lost(
  edit summary: Summary,
  other: Summary,
  earliest: Moment,
  latest: Moment?,
  since: Moment,
) fails MergeError | LimitError {
  claim if since >= earliest and (old summary).count_since(since) succeeds {
    summary.count_since(since) succeeds
  }

  summary.merge_with_limits(other, earliest, latest)
}

// However large a summary is, what it sends arrives whole.
pub proof fn arrives_whole(sent: Summary, secret: [u8]) {
  require sent.has_secret(secret)
  claim Summary.decode(sent.encode(), secret) returns received
    and received.has_settings_of(sent)
    and received.retained_since == sent.retained_since
    and received.history == sent.sightings()
}

pub proof fn another_secret_is_refused(sent: Summary, secret: [u8], guess: [u8]) {
  require sent.has_secret(secret), fingerprint_of(guess) != fingerprint_of(secret)
  claim Summary.decode(sent.encode(), guess) fails :different_secret
}

pub proof fn a_changed_byte_is_refused(sent: Summary, secret: [u8], at: Int, byte: u8) {
  claim if sent.encode() returns encoded and 0 <= at < encoded.size and byte != encoded[at] {
    Summary.decode(encoded.with_item_at(at, byte), secret) fails :damaged
  }

  if sent.encode() returns encoded and 0 <= at < encoded.size and byte != encoded[at] {
    snapshots.a_changed_byte_shows(encoded, at, byte)
  }
}

// Two sketches that account for each other's hashes are the same.
proof fn same_sketch(a: [Hash], b: [Hash], size: Int) {
  require is_rising(a), is_rising(b), a.size <= size, b.size <= size
  require every hash in a { accounts_for(b, hash, size) }
  require every hash in b { accounts_for(a, hash, size) }
  claim a == b
}
