part of proved

// Two sketches that account for each other's hashes are the same.
proof fn same_sketch(a: [Hash], b: [Hash], size: Int) {
  require is_rising(a), is_rising(b), a.size <= size, b.size <= size
  require every hash in a { accounts_for(b, hash, size) }
  require every hash in b { accounts_for(a, hash, size) }
  claim a == b
}

// A span's sketch is the start of the list of its hashes.
proof fn sketches_are_prefixes(summary: Summary, since: Moment, hashes: [Hash], size: Int) {
  require lists_span(hashes, summary, since), size >= 3
  claim every sketch: List<Hash> {
    if is_sketch(sketch, summary.history, since, size) {
      sketch == hashes[..min(hashes.size, size)]
    }
  } by {
    same_sketch(sketch, hashes[..min(hashes.size, size)], size)
  }
}

// Spans with the same hashes have the same sketch, at any size.
proof fn sketches_agree(a: Summary, a_since: Moment, b: Summary, b_since: Moment, size: Int) {
  require is_within(a, a_since, b, b_since), is_within(b, b_since, a, a_since)
  claim every of_a: List<Hash>, of_b: List<Hash> {
    if is_sketch(of_a, a.history, a_since, size) and is_sketch(of_b, b.history, b_since, size) {
      of_a == of_b
    }
  } by {
    same_sketch(of_a, of_b, size)
  }
}

proof fn exact_unless_full(summary: Summary, since: Moment) {
  require since >= summary.retained_since, can_list(summary)
  claim summary.count_since(since).is_exact
    == (sightings_since(summary.sightings(), since) < summary.size)

  if summary.smallest_hashes(since) returns hashes {
    ranking.is_full_with_its_span(hashes, summary.sightings(), since, summary.size)
  }
}
