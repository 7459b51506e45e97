// Adding items, counting a span, and forgetting.
import /distinctsince { Forgotten, Summary, run_batch }
import /model { second, seen }
import ./helpers { at, decoded_copy, earliest_moment, summary_of }

test "an empty summary counts 0, reaches no count and can be raised, sent or not" {
  var summary = Summary.new("secret")
  if each(false, true) { summary = decoded_copy(summary) }
  expect "{summary.count_since(at(11, 0))}" == "exactly 0"
  expect summary.look_back_for(1) is none
  expect summary.resize(4096) succeeds
}

test "a span starts at its moment, and includes it" {
  summary = summary_of([seen(7, 1), seen(5, 2), seen(9, 3), seen(8, 3)])
  expect summary.smallest_hashes(second(1)) == [5, 7, 8]
  expect summary.smallest_hashes(second(2)) == [5, 8, 9]
  expect summary.smallest_hashes(second(2) + 1us) == [8, 9]
  expect summary.smallest_hashes(second(4)).is_empty()
}

test "seeing an item again only moves its time forward" {
  var summary = Summary.new("secret")
  for (time, expected) in [(5, 5), (9, 9), (2, 9)] {
    summary.add("ann", second(time))
    if each(false, true) { run_batch(edit summary) }
    expect summary.sightings() == [seen(summary.hash("ann"), expected)]
  }
}

test "items that arrive out of order go by their times" {
  var summary = Summary.new("secret"), collector = Summary.new("secret")
  summary.add("ann", at(13, 0))
  summary.add("bo", at(11, 0))
  summary.add("ann", at(11, 30))
  expect "{summary.count_since(at(12, 0))}" == "exactly 1"
  expect summary.look_back_for(1)?.since == at(13, 0)
  expect summary.look_back_for(2)?.since == at(11, 0)
  expect collector.merge_with_limits(summary, latest: at(12, 1)) fails :too_far_ahead(at(13, 0))
}

test "a late report doesn't bring back a dropped hash with an older time" {
  var summary = summary_of([seen(9, 5), seen(1, 6), seen(2, 6), seen(3, 6)])
  run_batch(edit summary)
  summary.add_hash(9, second(4))
  expect summary.sightings() == [seen(1, 6), seen(2, 6), seen(3, 6)]
}

test "the ends of the range of hashes are like any others" {
  summary = summary_of([seen(Int.max_value(), 1), seen(0, 1)])
  expect summary.smallest_hashes(second(1)) == [0, Int.max_value()]
}

test "a span that's partly forgotten is refused, even after asking to forget less" {
  var summary = summary_of([seen(1, 4), seen(2, 5)])
  summary.forget_before(second(5))
  summary.forget_before(second(0))
  summary.add_hash(3, second(4))
  expect summary.count_since(second(5) - 1us) fails Forgotten { retained_since: second(5) }
  expect summary.count_since(second(5)).count == 1
  expect summary.sightings() == [seen(2, 5)]
}

test "a new summary retains every moment that there is" {
  var summary = Summary.new("secret")
  summary.add("ann", earliest_moment)
  expect summary.count_since(summary.retained_since).count == 1
}

test "a timestamp far in the future costs the others nothing" {
  var summary = summary_of([seen(5, 1), seen(1, 500_000_000_000), seen(6, 2)], 8)
  run_batch(edit summary)
  expect summary.smallest_hashes(second(0)) == [1, 5, 6]
}

test "a refused count prints as a sentence with its moment" {
  forgotten = Forgotten { retained_since: second(5) }
  expect "{forgotten}" == "the summary has forgotten what it saw before 1970-01-01T00:00:05.000Z"
}
