part of proved

// The laws of changing a size. A change keeps the summary's history, so all the other laws go on to
// hold for everything that it saw before, at its new size.

pub fn new_size_is_sent(edit summary: Summary, size: SketchSize, secret: [u8]) fails ResizeError {
  proved require summary.has_secret(secret)
  claim if succeeds {
    summary.size == size
      and Summary.decode(summary.encode(), secret) returns received
      and received.size == size
  }

  summary.resize(size)
}

// Whatever could be counted before a change can be counted after it, whether or not it's refused.
pub fn no_span_is_lost(edit summary: Summary, size: SketchSize, since: Moment) fails ResizeError {
  claim if (old summary).count_since(since) succeeds { summary.count_since(since) succeeds }

  summary.resize(size)
}

// Twins give the same answers, then and later.
pub fn same_size_changes_nothing(edit summary: Summary) fails ResizeError {
  claim succeeds
  claim if can_list(old summary) and can_list(summary) { are_twins(summary, old summary) }

  summary.resize(summary.size)
  proof if can_list(old summary) and can_list(summary) {
    same_past_makes_twins(summary, old summary)
  }
}

pub fn lowering_never_fails(edit summary: Summary, size: SketchSize) fails ResizeError {
  proved require size <= summary.size
  claim succeeds

  summary.resize(size)
}

// A raise is refused just when some retained span isn't counted exactly. The longest then isn't.
pub fn raising_needs_exact_spans(edit summary: Summary, size: SketchSize, since: Moment)
    fails ResizeError {
  proved require size > summary.size, can_list(summary), can_count(summary)
  spec was_exact = counts_exactly(old summary, since)

  claim if since >= (old summary).retained_since and not was_exact { fails }
  claim if fails {
    not counts_exactly(old summary, (old summary).retained_since)
  }

  // The failure gives the earliest moment whose span is counted exactly, or says that there's none.
  claim if fails :would_forget(start) { (since >= start) == was_exact }
  claim if fails :no_span_left { not was_exact }

  // A raise that's accepted changes no count.
  claim if succeeds and summary.count_since(since) returns after {
    identical(after, (old summary).count_since(since))
  }

  proof exact_unless_full(summary, summary.retained_since)
  summary.resize(size)
  proof if since >= summary.retained_since
      and summary.smallest_hashes(since) returns after
      and (old summary).smallest_hashes(since) returns before {
    same_sketch(after, before, size)
  }
}

// Forgetting before the moment that a refusal gives is enough to have the raise accepted.
pub fn forgetting_allows_a_raise(edit summary: Summary, size: SketchSize) fails ResizeError {
  claim succeeds or (fails :no_span_left and identical(summary, old summary))

  summary.resize(size) catch :would_forget(start) {
    summary.forget_before(start)
    proof if can_list(summary) {
      ranking.covers_few((old summary).sightings(), summary.sightings(), start, summary.size)
    }

    summary.resize(size)
  }
}

// However they came by their size, summaries that saw the same in the span that they retain are
// twins.
pub proof fn same_past_makes_twins(a: Summary, b: Summary) {
  require a.has_settings_of(b), a.retained_since == b.retained_since, can_list(a), can_list(b)
  require every each in a.history { each.at < a.retained_since or b.history.has(each) }
  require every each in b.history { each.at < a.retained_since or a.history.has(each) }
  claim are_twins(a, b)

  same_sightings(a, b)
}

spec fn counts_exactly(summary: Summary, since: Moment) -> Bool {
  summary.count_since(since) returns found and found.is_exact
}
