import ./model { SmallSighting, second, seen, widened }
import ./tests/helpers { summary_of }

pub fn run_batch(edit summary: Summary) { summary.settle() }

expect earliest_moment == helpers.earliest_moment and latest_moment == helpers.latest_moment

test "a span starts at its moment, and includes it" {
  summary = summary_of([seen(7, 1), seen(5, 2), seen(9, 3), seen(8, 3)])
  expect summary.smallest_hashes(second(1)) == [5, 7, 8]
  expect summary.smallest_hashes(second(2)) == [5, 8, 9]
  expect summary.smallest_hashes(second(2) + 1us) == [8, 9]
  expect summary.smallest_hashes(second(4)).is_empty()
}

test "seeing an item again only moves its time forward" {
  var summary = Summary.new("secret")
  for (at, expected) in [(5, 5), (9, 9), (2, 9)] {
    summary.add("ann", second(at))
    if each(false, true) { summary.settle() }
    expect summary.sightings() == [seen(summary.hash("ann"), expected)]
  }
}

test "a late report doesn't bring back a dropped hash with an older time" {
  var summary = summary_of([seen(9, 5), seen(1, 6), seen(2, 6), seen(3, 6)])
  summary.settle()
  summary.add_hash(9, second(4))
  expect summary.sightings() == [seen(1, 6), seen(2, 6), seen(3, 6)]
}

test "the ends of the range of hashes are like any others" {
  summary = summary_of([seen(Int.max_value(), 1), seen(0, 1)])
  expect summary.smallest_hashes(second(1)) == [0, Int.max_value()]
}

test "a span that's partly forgotten is refused, even after asking to forget less" {
  var summary = summary_of([seen(1, 4), seen(2, 5)])
  summary.forget_before(second(5))
  summary.forget_before(second(0))
  summary.add_hash(3, second(4))
  expect summary.count_since(second(5) - 1us) fails Forgotten { retained_since: second(5) }
  expect summary.count_since(second(5)).count == 1
  expect summary.sightings() == [seen(2, 5)]
}

test "a new summary retains every moment that there is" {
  var summary = Summary.new("secret")
  summary.add("ann", Moment.epoch() - Duration.from_seconds(Int.max_value()))
  expect summary.count_since(summary.retained_since).count == 1
}

test "a timestamp far in the future costs the others nothing" {
  var summary = summary_of([seen(5, 1), seen(1, 500_000_000_000), seen(6, 2)], 8)
  summary.settle()
  expect summary.smallest_hashes(second(0)) == [1, 5, 6]
}

test "an item that two servers saw is counted once, at its later time" {
  var east = summary_of([seen(1, 3), seen(2, 1)], 8)
  east.merge(summary_of([seen(1, 2), seen(2, 4), seen(3, 0)], 8))
  expect east.sightings() == [seen(1, 3), seen(2, 4), seen(3, 0)]
}

test "a merge that would give wrong counts is refused, and changes nothing" {
  var summary = summary_of([seen(1, 1)], 4), stranger = Summary.new("another", 4)
  stranger.add("ann", second(9))
  stranger.forget_before(second(5))
  expect summary.merge(stranger) fails :different_secret
  expect summary.merge(summary_of([seen(2, 2)], 3)) fails :smaller_size
  expect summary.smallest_hashes(second(0)) == [1]
}

test "a merged summary refuses a span that either side has forgotten" {
  var short = summary_of([seen(1, 4), seen(2, 6)]), long = summary_of([seen(3, 4), seen(4, 6)])
  short.forget_before(second(5))
  var (merged, other) = each((short, long), (long, short))
  merged.merge(other)
  expect merged.count_since(second(4)) fails Forgotten { retained_since: second(5) }
  expect merged.smallest_hashes(second(5)) == [2, 4]
}

test "the order of merges and their repeats don't matter" (servers: List<List<SmallSighting>>) {
  summaries = servers.map(sightings => summary_of(widened(sightings)))
  var forward = summary_of([]), backward = summary_of([])
  for summary in summaries + summaries { forward.merge(summary) }
  for summary in reverse summaries { backward.merge(summary) }
  expect forward.sightings() == backward.sightings()
  expect forward.sightings() == summary_of(servers.flat_map(widened)).sightings()
}

test "looking back for a small count finds just when that many were seen" {
  var summary = summary_of([seen(1, 2), seen(2, 4), seen(3, 4), seen(4, 7), seen(4, 1)], 8)
  expect summary.look_back_for(1)?.since == second(7)
  expect summary.look_back_for(2) == Reach {
    since: second(4),
    estimate: Estimate { count: 3, standard_error: 0.0, is_exact: true },
  }

  expect summary.look_back_for(4)?.since == second(2)
  expect summary.look_back_for(5) is none
  summary.forget_before(second(3))
  expect summary.look_back_for(4) is none
}

test "looking back reaches both ends of time" {
  at = each(earliest_moment, earliest_moment + 1us, latest_moment - 1us, latest_moment)
  expect summary_of([Sighting { hash: 1, at }]).look_back_for(1)?.since == at
}

test "looking back for a large count is roughly right" {
  var summary = Summary.new("secret", 256)
  for n in 0..10_000 { summary.add("client {n}", second(-n)) }

  // At this size the standard error is about 6%.
  reach = summary.look_back_for(5000) else panic("10,000 were seen")
  expect second(-5900) < reach.since < second(-4100)
  expect summary.count_since(reach.since + 1us).count < 5000 <= reach.estimate.count
}

test "looking back agrees with trying every moment" (sightings: List<SmallSighting>) {
  // Hashes that are spread over their range give counts that are small enough to aim for.
  summary = summary_of(sightings.map(small => seen(small.hash << 59, small.at)))
  moments = List.filled_by(8, second)
  for count in [1, 2, 3, 4, 8, 16] {
    expected = moments.last_where(since => summary.count_since(since).count >= count)
    expect summary.look_back_for(count)?.since == expected
  }
}

test "by default, up to 1,023 items are counted exactly, and more to about 3%" {
  var summary = Summary.new("secret")
  for n in 1..=20_000 { summary.add("client {n}", second(-n)) }
  expect summary.size == 1024
  expect "{summary.count_since(second(-1023))}" == "exactly 1,023"
  expect not summary.count_since(second(-1024)).is_exact

  found = summary.count_since(second(-20_000))
  expect 0.030 < found.standard_error / F64(found.count) < 0.032
  expect F64(found.count - 20_000).abs() < 3.0 * found.standard_error
}

test "memory grows with the logarithm of the number of items" {
  var summary = Summary.new("secret", 32)
  for n in 0..20_000 {
    summary.add("client {n}", second(n))

    // About 32 * (1 + ln(20_000 / 32)) = 238 are useful, and as many again may be pending.
    expect summary.settled.size + summary.pending.size < 600
  }
}

test "forgetting bounds memory, even if no hash ever outranks another" {
  var summary = Summary.new("secret", 3)
  for n in 0..2000 {
    summary.add_hash(n, second(n))
    summary.forget_before(second(n - 99))
    expect summary.settled.size + summary.pending.size <= 202
  }
}

test "estimates are unbiased, and miss by about the error that they state" {
  trials = 200
  truth = each(48, 400)
  var bias = 0.0, squared_misses = 0.0, squared_errors = 0.0, within_two = 0
  for trial in 0..trials {
    var summary = Summary.new("secret {trial}", 32)
    for n in -100..truth { summary.add("client {n}", second(n)) }

    found = summary.count_since(second(0))
    miss = F64(found.count - truth)
    bias += miss / F64(trials)
    squared_misses += miss * miss
    squared_errors += found.standard_error * found.standard_error
    within_two += Int(miss.abs() <= 2.0 * found.standard_error)
  }

  // Each bound is about three standard deviations for this many trials.
  expect bias.abs() < 0.21 * (squared_errors / F64(trials)).sqrt()
  expect 0.83 < (squared_misses / squared_errors).sqrt() < 1.17
  expect within_two >= 180
}

test "failures say what went wrong" {
  forgotten = Forgotten { retained_since: second(5) }
  expect "{forgotten}" == "the summary has forgotten what it saw before 1970-01-01T00:00:05.000Z"
  expect "{MergeError.different_secret}".contains("different secret")
  expect "{MergeError.smaller_size}".contains("size is smaller")
  expect "{LimitError.too_far_ahead(second(5) + 1us)}"
    == "the other summary is too far ahead, with a time of 1970-01-01T00:00:05.000001Z"
  expect "{LimitError.forgot_too_much(second(5))}"
    == "the other summary has forgotten too much, and starts at 1970-01-01T00:00:05.000Z"
}
