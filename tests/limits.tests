// Merges with limits, as a collector in another package would make them.
import distinctsince { LimitError, MergeError, Summary }
import /model { second }
import ./helpers { at, decoded_copy, forgot_before }

fn saw(client: Str, moment: Moment) -> Summary {
  var summary = Summary.new("secret")
  summary.add(client, moment)
  summary
}

fn merge_with_both_limits(edit collector: Summary, other: Summary) {
  collector.merge_with_limits(other, earliest: at(11, 0), latest: at(12, 1))
}

test "a server that's a year ahead is refused, and the last minute stays exact" {
  next_year = at(12, 0) + 365 * 24h
  var collector = Summary.new("secret"), other = Summary.new("secret")
  for n in 0..10 { collector.add("client {n}", at(11, 59) + 30s) }
  for n in 0..5000 { other.add("other {n}", next_year) }

  before = collector.encode()
  expect merge_with_both_limits(edit collector, other) fails :too_far_ahead(next_year)
  expect "{collector.count_since(at(11, 59))}" == "exactly 10"
  expect collector.encode() == before
  expect collector.merge(other) succeeds
  expect collector.merge_with_limits(other) succeeds
}

test "a time at the latest limit is accepted, and a microsecond later isn't" {
  limit = at(12, 1)
  var collector = Summary.new("secret")
  expect collector.merge_with_limits(saw("bo", limit + 1us), latest: limit) fails :too_far_ahead(
    limit + 1us
  )

  collector.merge_with_limits(saw("bo", limit), latest: limit)
  expect "{collector.count_since(at(12, 0))}" == "exactly 1"
}

test "a summary that has forgotten a span that's needed is refused" {
  var collector = saw("ann", at(11, 20))
  expect collector.merge_with_limits(
    forgot_before(at(11, 55)),
    earliest: at(11, 0),
  ) fails :forgot_too_much(at(11, 55))
  expect "{collector.count_since(at(11, 0))}" == "exactly 1"

  collector.merge_with_limits(forgot_before(at(11, 0)), earliest: at(11, 0))
  expect collector.retained_since == at(11, 0)
  expect "{collector.count_since(at(11, 0))}" == "exactly 1"
}

test "the other may have forgotten as much as the collector has, and no more" {
  var collector = forgot_before(at(11, 30)), other = forgot_before(at(11, 30))
  other.add("bo", at(11, 45))
  merge_with_both_limits(edit collector, other)
  expect "{collector.count_since(at(11, 30))}" == "exactly 1"

  other.forget_before(at(11, 30) + 1us)
  expect merge_with_both_limits(edit collector, other) fails :forgot_too_much(at(11, 30) + 1us)
}

test "a retained span that starts after the latest limit is too far ahead" {
  var collector = Summary.new("secret"), other = saw("cy", at(13, 0))
  other.forget_before(at(14, 0))
  expect collector.merge_with_limits(other, latest: at(12, 1)) fails :too_far_ahead(at(14, 0))
}

fn outside_both_limits(secret: Str, size: Int) -> Summary {
  var summary = Summary.new(secret, size)
  summary.add("cy", at(13, 0))
  summary.forget_before(at(11, 55))
  summary
}

test "of several reasons, the secret comes first, then the size, then being too far ahead" {
  var collector = Summary.new("secret")
  expect merge_with_both_limits(
    edit collector,
    outside_both_limits("secret", 1024),
  ) fails :too_far_ahead(at(13, 0))
  expect merge_with_both_limits(
    edit collector,
    outside_both_limits("secret", 256),
  ) fails :smaller_size
  expect merge_with_both_limits(
    edit collector,
    outside_both_limits("another", 256),
  ) fails :different_secret
}

test "the collector's own times aren't checked, and the earliest limit forgets nothing" {
  var collector = saw("dee", at(13, 0))
  merge_with_both_limits(edit collector, saw("bo", at(11, 45)))
  expect "{collector.count_since(at(11, 0))}" == "exactly 2"
  expect "{collector.count_since(at(10, 0))}" == "exactly 2"
}

test "the limits don't notice a clock that's two hours slow" {
  var collector = Summary.new("secret")
  merge_with_both_limits(edit collector, saw("ann", at(10, 0)))
  expect "{collector.count_since(at(11, 0))}" == "exactly 0"
  expect "{collector.count_since(at(10, 0))}" == "exactly 1"
}

test "each limit is checked by itself, so the earliest may be after the latest" {
  earliest = at(12, 0)
  latest = at(11, 0)
  var collector = Summary.new("secret")
  collector.merge_with_limits(saw("bo", at(10, 30)), earliest, latest)

  ahead = saw("cy", at(11, 30))
  expect collector.merge_with_limits(ahead, earliest, latest) fails :too_far_ahead(at(11, 30))
  expect "{collector.count_since(at(10, 0))}" == "exactly 1"
}

test "the newest sighting is found, though it came first and its hash isn't among the smallest" {
  var collector = Summary.new("secret", 3), other = Summary.new("secret", 3)
  other.add_hash(9, at(13, 0))
  other.add_hash(8, at(12, 30))
  for hash in [1, 2, 3] { other.add_hash(hash, at(11, 50)) }
  if each(false, true) { other = decoded_copy(other) }
  expect merge_with_both_limits(edit collector, other) fails :too_far_ahead(at(13, 0))
}

test "a collector can tell the four reasons apart, and go on with its other servers" {
  servers = [
    Summary.new("another"),
    Summary.new("secret", 256),
    saw("cy", at(13, 0)),
    forgot_before(at(11, 55)),
    saw("bo", at(11, 45)),
  ]

  var collector = Summary.new("secret"), reasons = List<Text>()
  for server in servers {
    merge_with_both_limits(edit collector, server) catch reason {
      reasons.push(match reason {
        MergeError(:different_secret) => "secret"
        MergeError(:smaller_size) => "size"
        LimitError(:too_far_ahead(time)) => "{(time - at(12, 0)) / 1m} min ahead"
        LimitError(:forgot_too_much(since)) => "{(at(12, 0) - since) / 1m} min retained"
      })
    }
  }

  expect reasons == ["secret", "size", "60 min ahead", "5 min retained"]
  expect "{collector.count_since(at(11, 0))}" == "exactly 1"
}

test "a caller who gives no limits still has just two failures to handle" {
  expect MergeError.all.map(reason => reason.name) == ["different_secret", "smaller_size"]
}

test "a refusal by a limit prints as a sentence with its time" {
  expect "{LimitError.too_far_ahead(second(5) + 1us)}"
    == "the other summary is too far ahead, with a time of 1970-01-01T00:00:05.000001Z"
  expect "{LimitError.forgot_too_much(second(5))}"
    == "the other summary has forgotten too much, and starts at 1970-01-01T00:00:05.000Z"
}
