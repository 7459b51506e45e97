// Finding how far back a count is reached.
import distinctsince { Estimate, Reach, Sighting, Summary }
import /model { SmallSighting, second, seen }
import ./helpers { earliest_moment, latest_moment, summary_of }

test "looking back for a small count finds just when that many were seen" {
  var summary = summary_of([seen(1, 2), seen(2, 4), seen(3, 4), seen(4, 7), seen(4, 1)], 8)
  expect summary.look_back_for(1)?.since == second(7)
  expect summary.look_back_for(2) == Reach {
    since: second(4),
    estimate: Estimate { count: 3, standard_error: 0.0, is_exact: true },
  }

  expect summary.look_back_for(4)?.since == second(2)
  expect summary.look_back_for(5) is none
  summary.forget_before(second(3))
  expect summary.look_back_for(4) is none
}

test "looking back reaches both ends of time" {
  at = each(earliest_moment, earliest_moment + 1us, latest_moment - 1us, latest_moment)
  expect summary_of([Sighting { hash: 1, at }]).look_back_for(1)?.since == at
}

test "looking back for a large count is roughly right" {
  var summary = Summary.new("secret", 256)
  for n in 0..10_000 { summary.add("client {n}", second(-n)) }

  // At this size the standard error is about 6%.
  reach = summary.look_back_for(5000) else panic("10,000 were seen")
  expect second(-5900) < reach.since < second(-4100)
  expect summary.count_since(reach.since + 1us).count < 5000 <= reach.estimate.count
}

test "looking back agrees with trying every moment" (sightings: List<SmallSighting>) {
  // Hashes that are spread over their range give counts that are small enough to aim for.
  summary = summary_of(sightings.map(small => seen(small.hash << 59, small.at)))
  moments = List.filled_by(8, second)
  for count in [1, 2, 3, 4, 8, 16] {
    expected = moments.last_where(since => summary.count_since(since).count >= count)
    expect summary.look_back_for(count)?.since == expected
  }
}
