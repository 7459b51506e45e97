part of proved

// The laws of which merges are accepted. A merge joins two histories, so the laws of counting say
// what the merged summary answers.

// Two summaries can be merged just when their whole secrets have the same fingerprint.
pub fn only_one_secret_merges(secret: [u8], other_secret: [u8]) fails MergeError {
  claim succeeds == (fingerprint_of(secret) == fingerprint_of(other_secret))

  var summary = Summary.new(secret)
  summary.merge(Summary.new(other_secret))
}

// A merge that its limits accept would be accepted without them, and give the very same summary.
pub fn limits_only_refuse(
  edit summary: Summary,
  other: Summary,
  earliest: Moment?,
  latest: Moment?,
) -> Summary? fails MergeError | LimitError {
  claim if succeeds { result is some(plain) and identical(summary, plain) }

  var without_limits = copy summary
  summary.merge_with_limits(other, earliest, latest)
  without_limits.merge(other) catch _ { return none }
  without_limits
}

// Whatever another server sends, a summary gains no time that its caller doesn't believe.
pub fn no_later_time_gets_in(
  edit summary: Summary,
  other: Summary,
  earliest: Moment?,
  latest: Moment,
) fails MergeError | LimitError {
  claim every each in summary.history { each.at <= latest or (old summary).history.has(each) }
  claim summary.retained_since <= latest or summary.retained_since == (old summary).retained_since

  summary.merge_with_limits(other, earliest, latest)
}

// Whatever another server sends, a span that the caller needs and could count can still be counted.
pub fn no_needed_span_is_lost(
  edit summary: Summary,
  other: Summary,
  earliest: Moment,
  latest: Moment?,
  since: Moment,
) fails MergeError | LimitError {
  claim if since >= earliest and (old summary).count_since(since) succeeds {
    summary.count_since(since) succeeds
  }

  summary.merge_with_limits(other, earliest, latest)
}
