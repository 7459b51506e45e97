// Merges without limits. limits.tests has those with them.
import distinctsince { Forgotten, MergeError, Summary }
import /model { SmallSighting, second, seen, widened }
import ./helpers { summary_of }

test "an item that two servers saw is counted once, at its later time" {
  var east = summary_of([seen(1, 3), seen(2, 1)], 8)
  east.merge(summary_of([seen(1, 2), seen(2, 4), seen(3, 0)], 8))
  expect east.sightings() == [seen(1, 3), seen(2, 4), seen(3, 0)]
}

test "a merge that would give wrong counts is refused, and changes nothing" {
  var summary = summary_of([seen(1, 1)], 4), stranger = Summary.new("another", 4)
  stranger.add("ann", second(9))
  stranger.forget_before(second(5))
  expect summary.merge(stranger) fails :different_secret
  expect summary.merge(summary_of([seen(2, 2)], 3)) fails :smaller_size
  expect summary.smallest_hashes(second(0)) == [1]
}

test "a merged summary refuses a span that either side has forgotten" {
  var short = summary_of([seen(1, 4), seen(2, 6)]), long = summary_of([seen(3, 4), seen(4, 6)])
  short.forget_before(second(5))
  var (merged, other) = each((short, long), (long, short))
  merged.merge(other)
  expect merged.count_since(second(4)) fails Forgotten { retained_since: second(5) }
  expect merged.smallest_hashes(second(5)) == [2, 4]
}

test "the order of merges and their repeats don't matter" (servers: List<List<SmallSighting>>) {
  summaries = servers.map(sightings => summary_of(widened(sightings)))
  var forward = summary_of([]), backward = summary_of([])
  for summary in summaries + summaries { forward.merge(summary) }
  for summary in reverse summaries { backward.merge(summary) }
  expect forward.sightings() == backward.sightings()
  expect forward.sightings() == summary_of(servers.flat_map(widened)).sightings()
}

test "a refused merge says what went wrong" {
  expect "{MergeError.different_secret}".contains("different secret")
  expect "{MergeError.smaller_size}".contains("size is smaller")
}
