// Runs the README's largest case: 20 million items, split between two servers, one of which sends
// its summary to the other. Small tests can't show a slip that only a large summary would meet.
import distinctsince { LimitError, ResizeError, Summary, default_size }

const item_count = 20_000_000

const secret =
  "the same on every server, and longer than one block of the hash that it goes through"

// An odd step, so that few times are whole seconds or milliseconds.
const step = 137us

fn main() {
  for size in [default_size, 16_384] { check_size(size) }
}

fn check_size(size: Int) {
  start = Moment.from_seconds(1_800_000_000)
  var east = Summary.new(secret, size), west = Summary.new(secret, size)
  var whole = Summary.new(secret, size)
  for n in 0..item_count {
    hash = whole.hash(u64(n).le_bytes())
    at = start + n * step
    whole.add_hash(hash, at)

    // A third of the items reach both servers, and east sees those earlier.
    if n % 3 != 0 { west.add_hash(hash, at) }
    if n % 3 != 1 {
      east.add_hash(hash, if n % 3 == 0 { at } else { at - 1h })
    }
  }

  encoded = west.encode()
  received = Summary.decode(encoded, secret)
  check_limits(east, received, whole, start)
  check_comparison(east, received, start)
  check_lowering(whole, start)
  check_raising(whole, start)
  east.merge(received)
  check(east.sightings() == whole.sightings(), "a merge differs from seeing it all, at {size}")

  useful = F64(size) * (1.0 + (F64(item_count) / F64(size)).ln())
  held = east.sightings().size
  check((F64(held) / useful - 1.0).abs() < 0.05, "{held} hashes are kept, at {size}")

  // A hash takes at most 9 bytes, and a time of the present day takes 8.
  check(encoded.size <= 64 + 17 * west.sightings().size, "{encoded.size} bytes are sent, at {size}")

  for truth in [1, size - 1, size, 10 * size, 1_000_000, item_count] {
    found = east.count_since(start + (item_count - truth) * step)
    check(found.is_exact == (truth < size), "{found} for {truth}, at {size}")
    check(F64(found.count - truth).abs() <= 3.0 * found.standard_error, "{found} misses {truth}")
    check(found.standard_error <= F64(found.count) / F64(size - 2).sqrt(), "{found} is too vague")
  }

  reach = east.look_back_for(1_000_000) else panic("there are far more")
  reached = item_count - (reach.since - start) / step
  check(F64(reached - 1_000_000).abs() <= 3.0 * reach.estimate.standard_error, "reached {reached}")
}

// Each server saw a third of the items alone, and they shared the other third.
fn check_comparison(east: Summary, west: Summary, start: Moment) {
  since = start - 1h
  found = east.compare_spans(since, west, since)
  for part in [found.shared, found.first_only, found.second_only] {
    check(F64(part.count - item_count / 3).abs() <= 3.0 * part.standard_error, "{part} for a third")
  }

  for (own, server) in [(found.first_only, east), (found.second_only, west)] {
    total = found.shared.count + own.count
    check(total == server.count_since(since).count, "the parts add up to {total}, at {east.size}")
  }
}

fn check_lowering(take whole: Summary, start: Moment) {
  var small = Summary.new(secret, 256)
  for n in 0..item_count { small.add(u64(n).le_bytes(), start + n * step) }
  whole.resize(256)
  check(whole.encode() == small.encode(), "a lowered summary differs from one that began small")
}

// A raise is refused until all but the last items are forgotten, one fewer than the old size.
fn check_raising(take whole: Summary, start: Moment) {
  last_lost = item_count - whole.size
  since = start + last_lost * step + 1us
  var large = Summary.new(secret, 4 * whole.size)
  large.forget_before(since)
  for n in last_lost..item_count { large.add(u64(n).le_bytes(), start + n * step) }

  before = whole.encode()
  var refusal: ResizeError? = none
  whole.resize(large.size) catch reason { refusal = reason }
  check(refusal == :would_forget(since), "a raise isn't refused with its moment, at {whole.size}")
  check(whole.encode() == before, "a refused raise changes the summary, at {whole.size}")

  whole.forget_before(since)
  whole.resize(large.size)
  check(whole.encode() == large.encode(), "a raised summary differs from one that began large")
}

// West saw the very last item, so a microsecond in the latest limit decides its merge.
fn check_limits(take east: Summary, west: Summary, whole: Summary, start: Moment) {
  last = start + (item_count - 1) * step
  before = east.encode()
  var refusal: LimitError? = none
  east.merge_with_limits(west, earliest: start, latest: last - 1us) catch LimitError(reason) {
    refusal = reason
  }

  check(refusal == :too_far_ahead(last), "the last item isn't refused, at {east.size}")
  check(east.encode() == before, "a refused merge changes the summary, at {east.size}")

  east.merge_with_limits(west, earliest: start, latest: last)
  check(east.encode() == whole.encode(), "limits change an accepted merge, at {east.size}")
}

fn check(holds: Bool, problem: Text) {
  if not holds { panic("{problem}") }
}
