part of proved

// The laws of counting a span, in terms of all that its summary was ever given.

// The answer depends on nothing but which hashes were seen in the span. So it isn't changed by
// their order, by repeats, by what came before, or by which server saw them.
pub proof fn same_hashes_same_answer(a: Summary, a_since: Moment, b: Summary, b_since: Moment) {
  require a.size == b.size, a_since >= a.retained_since, b_since >= b.retained_since
  require is_within(a, a_since, b, b_since), is_within(b, b_since, a, a_since)
  claim a.smallest_hashes(a_since) == b.smallest_hashes(b_since)
  claim identical(a.count_since(a_since), b.count_since(b_since))

  if a.smallest_hashes(a_since) returns of_a and b.smallest_hashes(b_since) returns of_b {
    same_sketch(of_a, of_b, a.size)
  }
}

// For any retained span, the smallest hashes are those of a fresh sketch of that span alone.
pub proof fn matches_a_fresh_sketch(summary: Summary, since: Moment, fresh: Summary) {
  require since >= summary.retained_since, since >= fresh.retained_since, fresh.size == summary.size
  require fresh.history == summary.history.filter(each => each.at >= since)
  claim summary.smallest_hashes(since) == fresh.smallest_hashes(fresh.retained_since)

  same_hashes_same_answer(summary, since, fresh, fresh.retained_since)
}

// A count is exact just when the span has fewer distinct hashes than the sketch size.
pub proof fn small_spans_are_exact(summary: Summary, since: Moment, distinct: [Hash]) {
  require since >= summary.retained_since, lists_span(distinct, summary, since)
  claim summary.smallest_hashes(since) == distinct[..min(distinct.size, summary.size)]
  claim summary.count_since(since).is_exact == (distinct.size < summary.size)
  claim if distinct.size < summary.size { summary.count_since(since).count == distinct.size }

  if summary.smallest_hashes(since) returns hashes {
    same_sketch(hashes, distinct[..min(distinct.size, summary.size)], summary.size)
  }
}

// Looking further back, or seeing more, never lowers a count.
pub proof fn more_never_counts_less(a: Summary, a_since: Moment, b: Summary, b_since: Moment) {
  require a.size == b.size, a_since >= a.retained_since, b_since >= b.retained_since
  require is_within(a, a_since, b, b_since)
  claim a.count_since(a_since).count <= b.count_since(b_since).count

  if a.smallest_hashes(a_since) returns fewer and b.smallest_hashes(b_since) returns more {
    estimates.count_grows(fewer, more, a.size)
  }
}

// Whatever is added or merged in, a hash that's still held never goes back to an earlier time.
pub proof fn time_only_moves_forward(before: Summary, after: Summary) {
  require before.history.is_prefix_of(after.history)
  claim every earlier in before.sightings() {
    every later in after.sightings() { earlier.hash != later.hash or earlier.at <= later.at }
  }
}

// Nothing is kept in vain: each hash is among the smallest for the span that starts at its time.
pub proof fn every_kept_hash_is_needed(summary: Summary, kept: Sighting) {
  require summary.sightings().has(kept)
  claim summary.smallest_hashes(kept.at).has(kept.hash)

  if summary.smallest_hashes(kept.at) returns hashes and not hashes.has(kept.hash) {
    ranking.outranked_by_all(summary.sightings(), kept, hashes)
  }
}
