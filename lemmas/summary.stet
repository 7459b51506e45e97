part of distinctsince

// Whatever covers the sightings that a summary holds also covers the ones that it dropped.
proof fn covers_history(summary: Summary, kept: [Sighting], since: Moment, size: SketchSize) {
  require since >= summary.retained_since, size <= summary.size
  require every each in summary.settled { each.at < since or covers(kept, each, size) }
  require every each in summary.pending { each.at < since or covers(kept, each, size) }
  claim every each in summary.history { each.at < since or covers(kept, each, size) }

  prove every each in summary.history {
    if each.at >= since and not summary.pending.has(each) { covers(kept, each, size) }
  } by {
    ranking.stays_covered(summary.settled, kept, each, size)
  }
}

// What was outranked at the old size still is at a smaller one. For a larger one that needn't be
// so, but nothing was outranked in a span that isn't full.
proof fn covers_at_new_size(
  summary: Summary,
  useful: [Sighting],
  kept: [Sighting],
  size: SketchSize,
) {
  spec since = summary.retained_since

  require is_ordered(useful), size <= summary.size or sightings_since(useful, since) < summary.size
  require every each in summary.history { each.at < since or covers(useful, each, summary.size) }
  require every each in useful { each.at < since or covers(kept, each, size) }

  claim every each in summary.history { each.at < since or covers(kept, each, size) }

  prove every each in summary.history {
    if each.at >= since { covers(kept, each, size) }
  } by {
    ranking.stays_covered(useful, kept, each, size)
  }
}

// A sketch of the sightings that a summary holds is a sketch of all that it has seen.
proof fn sketches_history(summary: Summary, hashes: [Hash], since: Moment, size: SketchSize) {
  require since >= summary.retained_since, size <= summary.size
  require is_sketch(hashes, summary.settled + summary.pending, since, size)
  claim is_sketch(hashes, summary.history, since, size)

  prove every each in summary.history {
    if each.at >= since and not summary.pending.has(each) {
      ranking.accounts_for(hashes, each.hash, size)
    }
  } by {
    ranking.accounts_for_covered(hashes, summary.settled, each, size)
  }
}

// A span has all the sightings of a shorter one, so its count is at least as high.
proof fn longer_spans_count_no_less(summary: Summary, hashes: [Hash], since: Moment) {
  require is_sketch(hashes, summary.history, since, summary.size), hashes.size <= Size.max_items()

  spec count = estimates.estimate(hashes, summary.size).count
  claim every other: Moment {
    if summary.count_since(other) returns found {
      (other > since or found.count >= count) and (other < since or found.count <= count)
    }
  } by {
    if other >= summary.retained_since and summary.sketch(other, summary.size) returns others {
      if other <= since { estimates.count_grows(hashes, others, summary.size) }
      if other >= since { estimates.count_grows(others, hashes, summary.size) }
    }
  }
}
