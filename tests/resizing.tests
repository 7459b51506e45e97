// Changes of size, as an operator's program in another package would make them.
import distinctsince { Forgotten, Hash, ResizeError, Sighting, Summary }
import ./helpers {
  arrival, at, decoded_copy, expect_resize, latest_moment, saw_clients, see_clients, summary_of,
}

// A summary of size 3 that saw each hash that many minutes past 11:00.
fn saw_at_minutes(hashes: [Hash]) -> Summary {
  summary_of(hashes.map(hash => Sighting { hash, at: at(11, hash) }))
}

fn raise_accepting_loss(edit summary: Summary, size: Int) {
  summary.resize(size) catch :would_forget(since) {
    summary.forget_before(since)
    summary.resize(size)
  }
}

fn expect_same_answers(found: Summary, expected: Summary) {
  expect found.size == expected.size and found.retained_since == expected.retained_since
  expect found.sightings() == expected.sightings()
  expect found.encode() == expected.encode()
  for minute in 0..75 {
    since = max(at(11, minute), expected.retained_since)
    expect found.count_since(since) == expected.count_since(since)
  }

  for count in [1, 255, 256, 1024, 5000, 40_000, 1_000_000] {
    expect found.look_back_for(count) == expected.look_back_for(count)
  }
}

test "a raised summary carries on, and counts exactly up to its new size" {
  var summary = Summary.new("secret")
  for (client, minute) in [("ann", 10), ("bo", 30), ("cy", 50)] {
    summary.add(client, at(11, minute))
  }

  summary.resize(4096)
  expect summary.size == 4096 and decoded_copy(summary).size == 4096
  expect "{summary.count_since(at(11, 0))}" == "exactly 3"
  expect "{summary.count_since(at(11, 30))}" == "exactly 2"

  for n in 0..3000 { summary.add("client {n}", at(11, 55)) }
  expect "{summary.count_since(at(11, 0))}" == "exactly 3,003"
}

test "a lowered summary drops just the hashes that its new size has no use for" {
  var summary = Summary.new("secret", 6)
  for index, hash in [50, 10, 20, 30, 40] { summary.add_hash(hash, at(11, 10 * index)) }
  expect "{summary.count_since(at(11, 0))}" == "exactly 5"

  summary.resize(3)
  expect summary.smallest_hashes(at(11, 0)) == [10, 20, 30]
  expect not summary.count_since(at(11, 0)).is_exact
  expect summary.smallest_hashes(at(11, 20)) == [20, 30, 40]
  expect "{summary.count_since(at(11, 30))}" == "exactly 2"
  expect summary.sightings() == [10, 20, 30, 40].map(hash => Sighting { hash, at: at(11, hash) })
}

test "a lowered summary is like one that had that size all along" {
  var lowered = saw_clients(0, 50_000), small = saw_clients(0, 50_000, 256)
  lowered.resize(256)
  expect_same_answers(lowered, small)

  see_clients(edit lowered, 50_000, 60_000)
  see_clients(edit small, 50_000, 60_000)
  expect_same_answers(lowered, small)
}

test "a smaller server is merged once the collector is lowered, or the server is raised" {
  var collector = Summary.new("secret"), server = saw_clients(0, 100, 256)
  expect collector.merge(server) fails :smaller_size

  if each(false, true) { collector.resize(256) } else { server.resize(1024) }
  collector.merge(server)
  expect "{collector.count_since(at(11, 0))}" == "exactly 100"
}

test "what was forgotten stays forgotten" {
  var summary = Summary.new("secret")
  summary.add("ann", at(11, 10))
  summary.add("bo", at(11, 40))
  summary.forget_before(at(11, 30))

  summary.resize(each(3, 2048))
  expect summary.count_since(at(11, 0)) fails Forgotten { retained_since: at(11, 30) }
  expect "{summary.count_since(at(11, 30))}" == "exactly 1"
}

test "the size that a summary already has changes nothing" {
  before = saw_clients(0, 50_000)
  var summary = copy before
  summary.resize(1024)
  expect_same_answers(summary, before)
}

test "raised summaries are compared at their new size, also after they're sent" {
  var first = saw_clients(0, 1000), second = saw_clients(1500, 2500)
  first.resize(4096)
  second.resize(4096)
  see_clients(edit first, 1000, 2000)
  see_clients(edit second, 2500, 3500)
  if each(false, true) { first = decoded_copy(first) }
  if each(false, true) { second = decoded_copy(second) }

  found = first.compare_spans(at(11, 0), second, at(11, 0))
  expect "{found.shared}" == "exactly 500"
  expect "{found.first_only}" == "exactly 1,500" and "{found.second_only}" == "exactly 1,500"
}

test "a busy summary can still count its past after it's asked to raise its size" {
  var summary = saw_clients(0, 85_000)
  before = summary.count_since(at(11, 0))
  expect_resize(edit summary, 1025, refusal: :would_forget(arrival(85_000 - 1024) + 1us))
  expect summary.count_since(at(11, 0)) == before
}

test "a refused raise is accepted once its caller forgets before the moment that it gave" {
  var summary = saw_at_minutes([10, 20, 30, 40])
  start = at(11, 20) + 1us
  expect_resize(edit summary, 4, refusal: :would_forget(start))

  summary.forget_before(at(11, 20))
  expect_resize(edit summary, 4, refusal: :would_forget(start))

  summary.forget_before(start)
  summary.resize(4)
  expect summary.size == 4 and "{summary.count_since(start)}" == "exactly 2"
}

test "a refusal's moment is out of date once more has been seen" {
  var summary = saw_at_minutes([10, 20, 30])
  start = at(11, 10) + 1us
  expect_resize(edit summary, 4, refusal: :would_forget(start))

  summary.add_hash(40, at(11, 40))
  summary.forget_before(start)
  expect_resize(edit summary, 4, refusal: :would_forget(at(11, 20) + 1us))
}

test "summaries that are too full to raise once they're merged can be raised first" {
  var east = saw_at_minutes([10, 30]), west = saw_at_minutes([20, 40]), merged = copy east
  merged.merge(west)
  expect_resize(edit merged, 8, refusal: :would_forget(at(11, 20) + 1us))

  east.resize(8)
  west.resize(8)
  east.merge(west)
  expect "{east.count_since(at(11, 0))}" == "exactly 4"
}

test "a refused raise prints as a sentence with its moment" {
  expect "{ResizeError.would_forget(at(11, 20) + 1us)}"
    == "raising the summary's size would lose what it saw before 2027-01-07T11:20:00.000001Z"
}

test "a raise is accepted until one moment has as many clients as the size, sent or not" {
  var under = Summary.new("secret")
  for n in 0..1023 { under.add("client {n}", at(11, 0)) }
  var full = copy under
  full.add("one more", at(11, 0))

  under.resize(4096)
  expect under.size == 4096 and "{under.count_since(at(10, 0))}" == "exactly 1,023"

  if each(false, true) { full = decoded_copy(full) }
  expect_resize(edit full, 4096, refusal: :would_forget(at(11, 0) + 1us))
  expect full.resize(each(1024, 256)) succeeds
}

test "clients dated a year ahead get a raise refused, and the present can still be counted" {
  now = at(11, 0)
  next_year = now + 365 * 24h
  var summary = Summary.new("secret")
  for n in 0..1024 { summary.add("client {n}", next_year) }
  before = summary.count_since(now)
  expect_resize(edit summary, 2048, refusal: :would_forget(next_year + 1us))
  expect summary.count_since(now) == before
}

test "a summary that was lowered too far can't be raised back, and keeps its spans" {
  var summary = Summary.new("secret"), small = Summary.new("secret", 256)
  for n in 0..500 {
    summary.add("client {n}", at(11, 0) + n * 1s)
    small.add("client {n}", at(11, 0) + n * 1s)
  }

  summary.resize(256)
  expect_resize(edit summary, 1024, refusal: :would_forget(at(11, 4) + 4s + 1us))
  expect summary.count_since(at(11, 0)) == small.count_since(at(11, 0))
}

test "the spans that were given up for a raise are refused, and never undercounted" {
  var summary = saw_clients(0, 50_000)
  raise_accepting_loss(edit summary, 4096)

  start = arrival(50_000 - 1024) + 1us
  expect summary.count_since(each(at(11, 0), start - 1us)) fails Forgotten { retained_since: start }
  expect "{summary.count_since(start)}" == "exactly 1,023"
  expect summary.look_back_for(1024) is none
}

test "from the start of what a raise keeps, a summary is like one that had that size all along" {
  var raised = saw_clients(0, 50_000), large = saw_clients(0, 60_000, 4096)
  raise_accepting_loss(edit raised, 4096)
  see_clients(edit raised, 50_000, 60_000)
  large.forget_before(raised.retained_since)
  expect_same_answers(raised, large)
}

test "a raise is accepted until there are as many clients as the size, sent or not" {
  var under = saw_clients(0, 1023), full = saw_clients(0, 1024)
  if each(false, true) {
    under = decoded_copy(under)
    full = decoded_copy(full)
  }

  under.resize(1025)
  expect under.retained_since == Summary.new("secret").retained_since
  expect_resize(edit full, 1025, refusal: :would_forget(arrival(0) + 1us))
}

test "accepting the loss gives up the whole of a moment that has as many clients as the size" {
  var summary = Summary.new("secret")
  for n in 0..2000 { summary.add("client {n}", at(11, 0)) }
  raise_accepting_loss(edit summary, 4096)
  expect summary.count_since(at(11, 0)) fails Forgotten { retained_since: at(11, 0) + 1us }
  expect summary.sightings().is_empty()
}

test "lowering a size and raising it again doesn't pass off what's left as exact" {
  var summary = saw_clients(0, 1000)
  summary.resize(256)
  raise_accepting_loss(edit summary, 1024)
  expect summary.count_since(at(11, 0)) fails Forgotten { retained_since: arrival(744) + 1us }
}

test "a raise is refused if even the span of the very last moment may have lost hashes" {
  last = latest_moment
  var summary = Summary.new("secret", 4)
  for hash in [1, 2, 3] { summary.add_hash(hash, last) }
  summary.add_hash(4, last - 1us)
  expect_resize(edit summary, 5, refusal: :would_forget(last))
  raise_accepting_loss(edit summary, 5)
  expect summary.retained_since == last and "{summary.count_since(last)}" == "exactly 3"

  for hash in [4, 5, 6] { summary.add_hash(hash, last) }
  before = summary.encode()
  expect summary.resize(8) fails :no_span_left
  expect summary.encode() == before
  expect summary.resize(each(3, 5)) succeeds
  expect "{ResizeError.no_span_left}"
    == "the summary counts no span exactly, so raising its size would leave none"
}

test "a size may be as large as a new summary's" {
  var summary = saw_clients(0, 100)
  summary.resize(Int.max_value())
  expect decoded_copy(summary).size == Int.max_value()
  expect "{summary.count_since(at(11, 0))}" == "exactly 100"
}

test "a server that accepted the loss passes it on to its collector, unless a limit refuses it" {
  var collector = Summary.new("secret"), server = saw_clients(0, 5000)
  collector.merge(server)
  raise_accepting_loss(edit server, 4096)
  start = server.retained_since
  expect collector.merge_with_limits(server, earliest: at(11, 0)) fails :forgot_too_much(start)
  expect collector.count_since(at(11, 0)) succeeds

  collector.merge(server)
  expect collector.count_since(at(11, 0)) fails Forgotten { retained_since: start }
}
