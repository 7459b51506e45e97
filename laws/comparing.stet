part of proved

// The laws of comparing two spans, in terms of all that their summaries were ever given.

// The fourth reason is given just when it applies, and otherwise there's an answer.
pub proof fn only_uneven_spans_are_refused(
  a: Summary,
  a_since: Moment,
  of_a: [Hash],
  b: Summary,
  b_since: Moment,
  of_b: [Hash],
) {
  require can_compare(a, a_since, b, b_since),
    lists_span(of_a, a, a_since),
    lists_span(of_b, b, b_since)

  spec size = min(a.size, b.size)
  claim if is_out_of_reach(of_a, of_b, size) or is_out_of_reach(of_b, of_a, size) {
    a.compare_spans(a_since, b, b_since) fails :too_uneven
  } else {
    a.compare_spans(a_since, b, b_since) succeeds
  }

  sketches_are_prefixes(a, a_since, of_a, size)
  sketches_are_prefixes(b, b_since, of_b, size)
}

// Just the parts that can be known are marked exact, and those are right.
pub proof fn exact_parts_are_right(
  a: Summary,
  a_since: Moment,
  of_a: [Hash],
  b: Summary,
  b_since: Moment,
  of_b: [Hash],
) {
  require lists_span(of_a, a, a_since), lists_span(of_b, b, b_since)

  spec are_small = max(of_a.size, of_b.size) < min(a.size, b.size)
  claim if a.compare_spans(a_since, b, b_since) returns parts {
    parts.shared.is_exact == (are_small or of_a.is_empty() or of_b.is_empty())
      and parts.first_only.is_exact == (are_small or of_a.is_empty())
      and parts.second_only.is_exact == (are_small or of_b.is_empty())
  }

  claim if a.compare_spans(a_since, b, b_since) returns parts {
    (not parts.shared.is_exact or parts.shared.count == in_both(of_a, of_b))
      and (not parts.first_only.is_exact
        or parts.first_only.count == of_a.size - in_both(of_a, of_b))
      and (not parts.second_only.is_exact
        or parts.second_only.count == of_b.size - in_both(of_a, of_b))
  }

  claim if a.compare_spans(a_since, b, b_since) returns parts {
    has_sound_error(parts.shared)
      and has_sound_error(parts.first_only)
      and has_sound_error(parts.second_only)
  }

  sketches_are_prefixes(a, a_since, of_a, min(a.size, b.size))
  sketches_are_prefixes(b, b_since, of_b, min(a.size, b.size))
}

// No part is negative, and they add up to the counts of summaries of the smaller size that have the
// same spans. Against an empty span, the other's own part is just that count, with its error.
pub proof fn parts_add_up(
  a: Summary,
  a_since: Moment,
  b: Summary,
  b_since: Moment,
  resized: Summary,
) {
  require resized.size == min(a.size, b.size), a_since >= resized.retained_since
  require is_within(a, a_since, resized, a_since), is_within(resized, a_since, a, a_since)
  claim if a.compare_spans(a_since, b, b_since) returns parts
      and resized.count_since(a_since) returns whole {
    parts.shared.count >= 0
      and parts.first_only.count >= 0
      and parts.shared.count + parts.first_only.count == whole.count
      and ((any each in b.history { each.at >= b_since }) or identical(parts.first_only, whole))
  }

  sketches_agree(a, a_since, resized, a_since, resized.size)
}

// Swapping the spans swaps their own parts, errors included, and changes nothing else. So what
// these laws say of the first span's own part also holds for the second's.
pub proof fn swapping_swaps_own_parts(a: Summary, a_since: Moment, b: Summary, b_since: Moment) {
  claim (a.compare_spans(a_since, b, b_since) succeeds)
    == (b.compare_spans(b_since, a, a_since) succeeds)
  claim if a.compare_spans(a_since, b, b_since) returns parts
      and b.compare_spans(b_since, a, a_since) returns swapped {
    swapped.mirrors(parts)
  }

  overlaps.compares_either_way(min(a.size, b.size))
}

// Spans with no hash in common share 0, and a span that lies inside the other has 0 of its own.
pub proof fn nothing_is_made_up(a: Summary, a_since: Moment, b: Summary, b_since: Moment) {
  spec are_apart = every each in a.history {
    each.at < a_since or not was_seen(b.history, each.hash, b_since)
  }

  claim if a.compare_spans(a_since, b, b_since) returns parts {
    (not are_apart or parts.shared.count == 0)
      and (not is_within(a, a_since, b, b_since) or parts.first_only.count == 0)
  }
}

// The answer depends on nothing but the smaller size, and which hashes were seen in each span. So
// it's what fresh summaries of those spans give, whatever was merged, seen or forgotten before.
pub proof fn same_hashes_same_comparison(
  a: Summary,
  a_since: Moment,
  b: Summary,
  b_since: Moment,
  fresh_a: Summary,
  fresh_b: Summary,
  start: Moment,
) {
  require can_compare(a, a_since, b, b_since), can_compare(fresh_a, start, fresh_b, start)
  require min(fresh_a.size, fresh_b.size) == min(a.size, b.size)
  require is_within(a, a_since, fresh_a, start), is_within(fresh_a, start, a, a_since)
  require is_within(b, b_since, fresh_b, start), is_within(fresh_b, start, b, b_since)
  claim (a.compare_spans(a_since, b, b_since) succeeds)
    == (fresh_a.compare_spans(start, fresh_b, start) succeeds)
  claim if a.compare_spans(a_since, b, b_since) returns parts
      and fresh_a.compare_spans(start, fresh_b, start) returns fresh {
    identical(parts, fresh)
  }

  sketches_agree(a, a_since, fresh_a, start, min(a.size, b.size))
  sketches_agree(b, b_since, fresh_b, start, min(a.size, b.size))
}
