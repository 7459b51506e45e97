// Runs the package against the model, on generated calls in any order.
import random
import /distinctsince {
  CompareError, Comparison, LimitError, Sighting, SketchSize, Summary, run_batch,
}
import /model {
  Limits, SmallHash, SmallSighting, SmallSize, SmallTime, Span, second, seen, widened,
}
import ./helpers {
  decoded_copy, earliest_moment, expect_agreement, expect_resize, parts_of, summary_of,
}

// A summary of another server, which is as large as the one that it's merged into, or larger.
data Peer {
  sightings: List<SmallSighting>,
  forgets_before: SmallTime?,
  is_settled: Bool,
  is_larger: Bool,
  is_sent: Bool,
}

fn Peer.retained_since(self) -> Moment { @forgets_before.map(second) else earliest_moment }

fn Peer.summary(self, size: SketchSize) -> Summary {
  var summary = summary_of(widened(@sightings), size + Int(@is_larger))
  if @is_settled { run_batch(edit summary) }
  if @forgets_before is some(at) { summary.forget_before(second(at)) }
  if @is_sent { decoded_copy(summary) } else { summary }
}

type Step =
  | add(SmallHash, SmallTime)
  | merge(Peer)
  | merge_with_limits(Peer, Limits)
  | forget_before(SmallTime)
  | resize(SmallSize)
  | resize_accepting_loss(SmallSize)
  | settle
  | send

test "a summary agrees with one that remembers everything" (steps: List<Step>) {
  var size: SketchSize = each(3, 5)
  var summary = Summary.new("secret", size), history = List<Sighting>(), retained = earliest_moment
  for step in steps {
    match step {
      :add(hash, at) => {
        summary.add_hash(hash, second(at))
        history.push(seen(hash, at))
      }
      :merge(peer) => {
        summary.merge(peer.summary(size))
        retained = max(retained, peer.retained_since())
        history.extend(widened(peer.sightings))
      }
      :merge_with_limits(peer, limits) => {
        refusal =
          model.refusal_to_merge(limits, retained, peer.retained_since(), widened(peer.sightings))
        expect_merge_with_limits(edit summary, peer.summary(size), limits, refusal)
        if refusal is none {
          retained = max(retained, peer.retained_since())
          history.extend(widened(peer.sightings))
        }
      }
      :forget_before(at) => {
        summary.forget_before(second(at))
        retained = max(retained, second(at))
      }
      :resize(new_size) => {
        refusal = model.refusal_to_resize(history, size, new_size)
        expect_resize(edit summary, new_size, refusal)
        if refusal is none { size = new_size }
      }
      :resize_accepting_loss(new_size) => {
        retained = resize_accepting_loss(edit summary, history, new_size)
        size = new_size
      }
      :settle => run_batch(edit summary)
      :send => summary = decoded_copy(summary)
    }

    history.retain(sighting => sighting.at >= retained)
    expect summary.size == size and summary.retained_since == retained
    expect_agreement(summary, history, List.filled_by(9, second))
  }
}

test "it still agrees after many batches of late and repeated items" {
  var rng = random.new(each(0..3)), summary = Summary.new("secret", 16), history = List<Sighting>()
  for n in 0..600 {
    item = "client {rng.below(300)}"
    at = second(n / 4 - rng.below(20))
    summary.add(item, at)
    history.push(Sighting { hash: summary.hash(item), at })
  }

  expect_agreement(summary, history, List.filled_by(172, n => second(n - 20)))
}

test "it still agrees as its size goes up and down between batches" {
  var rng = random.new(each(0..3)), summary = Summary.new("secret", 16), history = List<Sighting>()
  for round in 0..8 {
    for n in 0..100 {
      sighting = seen(rng.below(256) << 55, round * 25 + n / 4 - rng.below(20))
      summary.add_hash(sighting.hash, sighting.at)
      history.push(sighting)
    }

    size = 3 + rng.below(40)
    retained = resize_accepting_loss(edit summary, history, size)
    history.retain(sighting => sighting.at >= retained)
    expect summary.size == size and summary.retained_since == retained
    expect_agreement(summary, history, List.filled_by(44, n => second(5 * n - 20)))
  }
}

// The merge is refused for this reason and changes nothing, or else does what a plain one would.
fn expect_merge_with_limits(
  edit summary: Summary,
  other: Summary,
  limits: Limits,
  refusal: LimitError?,
) {
  earliest = limits.earliest.map(second)
  latest = limits.latest.map(second)
  var expected = copy summary
  if refusal is some(reason) {
    expect summary.merge_with_limits(other, earliest, latest) fails LimitError(given)
      and given == reason
  } else {
    expect summary.merge_with_limits(other, earliest, latest) succeeds
    expected.merge(other)
  }

  expect summary.encode() == expected.encode()
}

// Forgets what the model says is in the way of the change, and returns the retained span's start.
fn resize_accepting_loss(edit summary: Summary, history: [Sighting], size: SketchSize) -> Moment {
  var start = summary.retained_since
  refusal = model.refusal_to_resize(history.filter(each => each.at >= start), summary.size, size)
  expect_resize(edit summary, size, refusal)
  if refusal is some(:would_forget(since)) {
    start = since
    summary.forget_before(since)
    expect summary.resize(size) succeeds
  }

  start
}

// A span of a summary that may have merged in another.
data DrawnSpan { own: Peer, merged: Peer?, since: SmallTime }

fn DrawnSpan.summary(self, size: SketchSize) -> Summary {
  var summary = @own.summary(size)
  if @merged is some(peer) { summary.merge(peer.summary(summary.size)) }
  summary
}

fn DrawnSpan.model(self) -> Span {
  var history = widened(@own.sightings), retained_since = @own.retained_since()
  if @merged is some(peer) {
    history.extend(widened(peer.sightings))
    retained_since = max(retained_since, peer.retained_since())
  }

  Span { history, retained_since, since: second(@since) }
}

test "a comparison agrees with one that remembers everything" (a: DrawnSpan, b: DrawnSpan) {
  size = each(3, 5)
  expect_comparison(a.summary(size), a.model(), b.summary(size), b.model())
}

test "a comparison still agrees after a change of size" (
  a: DrawnSpan,
  b: DrawnSpan,
  size: SmallSize,
) {
  var resized = a.summary(4), span = a.model()
  span.retained_since = resize_accepting_loss(edit resized, span.history, size)
  expect_comparison(resized, span, b.summary(6), b.model())
}

test "a comparison still agrees after many batches, wherever the two spans start" {
  var rng = random.new(each(0..3)), histories = [List<Sighting>(), List<Sighting>()]
  for n in 0..600 {
    // Hashes that are spread over their range give counts of an ordinary size.
    histories[rng.below(2)].push(seen(rng.below(256) << 55, n / 4 - rng.below(20)))
  }

  a = summary_of(histories[0], 16)
  b = summary_of(histories[1], each(16, 40))
  starts = [0, 60, 125, 140, 146, 150]
  for a_start in starts {
    a_span = Span { history: histories[0], retained_since: earliest_moment, since: second(a_start) }
    for b_start in starts {
      b_span = Span { ..a_span, history: histories[1], since: second(b_start) }
      expect_comparison(a, a_span, b, b_span)
      expect_comparison(a, a_span, a, Span { ..a_span, since: second(b_start) })
    }
  }
}

fn expect_comparison(a: Summary, a_span: Span, b: Summary, b_span: Span) {
  size = min(a.size, b.size)
  if model.refusal_to_compare(a_span, b_span, size) is some(reason) {
    expect a.compare_spans(a_span.since, b, b_span.since) fails CompareError(given)
      and given == reason
    return
  }

  found = a.compare_spans(a_span.since, b, b_span.since)
  expect b.compare_spans(b_span.since, a, a_span.since)
    == Comparison { ..found, first_only: found.second_only, second_only: found.first_only }

  fresh_a = summary_of(a_span.hashes().map(hash => seen(hash, 0)), size)
  fresh_b = summary_of(b_span.hashes().map(hash => seen(hash, 0)), size)
  expect found == fresh_a.compare_spans(second(0), fresh_b, second(0))
  expect found.shared.count + found.first_only.count == fresh_a.count_since(second(0)).count
  expect found.shared.count + found.second_only.count == fresh_b.count_since(second(0)).count

  parts = parts_of(found)
  expect parts.map(part => part.is_exact) == model.exact_parts(a_span, b_span, size)
  for index, truth in model.true_parts(a_span, b_span) {
    part = parts[index]
    expect part.count >= 0 and part.standard_error.is_finite()
    expect if part.is_exact { part.standard_error == 0.0 } else { part.standard_error >= 1.0 }
    if part.is_exact or truth == 0 { expect part.count == truth }
  }
}
