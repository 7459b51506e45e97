// Comparisons of two spans, as an operator's program in another package would make them.
import distinctsince { CompareError, Comparison, Estimate, Hash, Sighting, Summary }
import ./helpers {
  arrival, at, decoded_copy, exact_counts, forgot_before, midnight, parts_of, saw_clients,
  summary_of,
}

fn saw_hashes(hashes: [Hash]) -> Summary {
  summary_of(hashes.map(hash => Sighting { hash, at: at(11, 0) }))
}

fn since_eleven(first: Summary, second: Summary) -> Comparison {
  first.compare_spans(at(11, 0), second, at(11, 0))
}

fn inexact_counts(found: Comparison) -> List<Int> {
  expect parts_of(found).all(part => not part.is_exact and part.standard_error >= 1.0)
  parts_of(found).map(part => part.count)
}

test "two services are compared over spans that may start at different moments" {
  var web = Summary.new("secret"), mail = Summary.new("secret")
  for (client, minute) in [("ann", 10), ("bo", 30), ("cy", 50)] { web.add(client, at(11, minute)) }
  for (client, minute) in [("bo", 5), ("cy", 40), ("dee", 45)] { mail.add(client, at(11, minute)) }

  expect exact_counts(web.compare_spans(at(11, 0), mail, at(11, 0))) == [2, 1, 1]
  expect exact_counts(web.compare_spans(at(11, 30), mail, at(11, 30))) == [1, 1, 1]
  expect exact_counts(web.compare_spans(at(11, 30) + 1us, mail, at(11, 0))) == [1, 0, 2]
  expect exact_counts(mail.compare_spans(at(11, 0), web, at(11, 30) + 1us)) == [1, 2, 0]
}

test "a saved copy tells new clients from returning ones, which the live summary alone can't" {
  monday = midnight - 24h
  var live = Summary.new("secret")
  for client in ["ann", "bo", "cy"] { live.add(client, monday + 9h) }
  saved = decoded_copy(live)
  for client in ["bo", "dee", "eve"] { live.add(client, at(9, 0)) }

  expect exact_counts(live.compare_spans(midnight, saved, monday)) == [1, 2, 2]
  expect exact_counts(live.compare_spans(monday, live, midnight)) == [3, 2, 0]
}

test "the parts are exact until one span has as many clients as the size" {
  var first = saw_clients(0, 1023)
  second = saw_clients(1000, 2023)
  expect exact_counts(since_eleven(first, second)) == [23, 1000, 1000]

  first.add("one more", at(11, 0))
  counts = inexact_counts(since_eleven(first, second))
  expect counts[0] + counts[1] == first.count_since(at(11, 0)).count
  expect counts[0] + counts[2] == 1023
}

test "summaries of different sizes are compared at the smaller, in either order" {
  large = saw_clients(0, 1023)
  small = saw_clients(1000, 2023, 256)
  shrunk = saw_clients(0, 1023, 256)
  counts = inexact_counts(since_eleven(large, small))
  expect counts[0] + counts[1] == shrunk.count_since(at(11, 0)).count
  expect since_eleven(large, small) == since_eleven(shrunk, small)
  expect since_eleven(small, large) == since_eleven(small, shrunk)
}

test "an empty span has two exact parts, and leaves the other its count" {
  empty = Summary.new("secret")
  busy = saw_clients(0, 50_000)
  zero = Estimate { count: 0, standard_error: 0.0, is_exact: true }
  expect parts_of(since_eleven(empty, busy)) == [zero, zero, busy.count_since(at(11, 0))]
  expect parts_of(since_eleven(busy, empty)) == [zero, busy.count_since(at(11, 0)), zero]
  expect exact_counts(since_eleven(empty, empty)) == [0, 0, 0]
}

test "a forgotten span is refused, and the first is blamed before the second" {
  first = forgot_before(at(11, 30))
  second = forgot_before(at(11, 45))
  expect first.compare_spans(at(11, 0), second, at(11, 0)) fails :first_forgotten(at(11, 30))
  expect first.compare_spans(at(11, 30), second, at(11, 30)) fails :second_forgotten(at(11, 45))
  expect first.compare_spans(at(11, 30), second, at(11, 45)) succeeds
}

test "different secrets are blamed before anything else" {
  first = forgot_before(at(11, 30))
  second = forgot_before(at(11, 45), "another")
  (since, other_since) = each((0, 0), (30, 30), (30, 45))
  expect first.compare_spans(at(11, since), second, at(11, other_since)) fails :different_secret
}

test "a span whose hashes are all above the other's sketch is too uneven, in either order" {
  full = saw_hashes([10, 20, 30, 40])
  above = saw_hashes([each(31, 40)])
  expect since_eleven(full, above) fails :too_uneven
  expect since_eleven(above, full) fails :too_uneven
}

test "one hash within the other's sketch is enough to compare" {
  full = saw_hashes([10, 20, 30, 40])
  count = full.count_since(at(11, 0)).count
  expect inexact_counts(since_eleven(full, saw_hashes([30]))) == [1, count - 1, 0]
  expect inexact_counts(since_eleven(full, saw_hashes([25]))) == [0, count, 1]
}

test "the largest count that there can be doesn't overflow" {
  lowest = saw_hashes([0, 1, 2])
  expect inexact_counts(since_eleven(lowest, lowest)) == [6_148_914_691_236_517_205, 0, 0]
}

// The summary of the same clients, after it's been merged from two halves, sent, or made to forget.
fn roundabout(from: Int, to: Int) -> List<Summary> {
  middle = (from + to) / 2
  var merged = saw_clients(middle, to), forgetful = saw_clients(from - 5000, to)
  merged.merge(saw_clients(from, middle))
  forgetful.forget_before(arrival(from))
  [merged, decoded_copy(saw_clients(from, to)), forgetful]
}

test "spans with no client in common share 0, however their summaries came about" {
  first = saw_clients(0, 50_000)
  second = saw_clients(50_000, 100_000)
  later = arrival(50_000)
  found = first.compare_spans(at(11, 0), second, later)
  expect inexact_counts(found)[0] == 0

  for other in roundabout(0, 50_000) {
    expect other.compare_spans(at(11, 0), second, later) == found
  }

  for other in roundabout(50_000, 100_000) {
    expect first.compare_spans(at(11, 0), other, later) == found
  }
}

test "a span inside another has no client of its own, however its summary came about" {
  summary = saw_clients(0, 50_000)
  recent = arrival(40_000)
  found = summary.compare_spans(recent, summary, at(11, 0))
  expect inexact_counts(found)[..2] == [summary.count_since(recent).count, 0]

  for other in roundabout(0, 50_000) {
    expect other.compare_spans(recent, other, at(11, 0)) == found
  }
}

test "each reason for a refusal reads as a sentence" {
  expect "{CompareError.different_secret}" == "the two summaries were made with different secrets"
  expect "{CompareError.first_forgotten(at(11, 30))}"
    == "the first summary has forgotten what it saw before 2027-01-07T11:30:00.000Z"
  expect "{CompareError.second_forgotten(at(11, 45))}"
    == "the second summary has forgotten what it saw before 2027-01-07T11:45:00.000Z"
  expect "{CompareError.too_uneven}" == "the spans are too uneven to tell what they share"
}
