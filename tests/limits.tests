// Merges with limits, as a collector in another package would make them.
import distinctsince { MergeError, Summary }

const midnight = Moment.from_seconds(1_799_280_000)  // The start of 7 January 2027.

fn at(hour: Int, minute: Int) -> Moment { midnight + hour * 1h + minute * 1m }

fn saw(client: Str, moment: Moment) -> Summary {
  var summary = Summary.new("secret")
  summary.add(client, moment)
  summary
}

fn forgot_before(moment: Moment) -> Summary {
  var summary = Summary.new("secret")
  summary.forget_before(moment)
  summary
}

test "a summary that has forgotten a span that's needed is refused" {
  var collector = saw("ann", at(11, 20))
  expect collector.merge_with_limits(
    forgot_before(at(11, 55)),
    earliest: at(11, 0),
  ) fails :forgot_too_much(at(11, 55))
  expect "{collector.count_since(at(11, 0))}" == "exactly 1"

  collector.merge_with_limits(forgot_before(at(11, 0)), earliest: at(11, 0))
  expect collector.retained_since == at(11, 0)
  expect "{collector.count_since(at(11, 0))}" == "exactly 1"
}

test "a caller who gives no limits still has just two failures to handle" {
  expect MergeError.all.map(reason => reason.name) == ["different_secret", "smaller_size"]
}
