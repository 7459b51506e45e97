import codec
import crc
import ./model { SmallSighting, second, seen, widened }
import ./tests/helpers { decoded_copy, expect_agreement, summary_of }

pub fn run_batch(edit summary: Summary) { summary.settle() }

expect earliest_moment == helpers.earliest_moment and latest_moment == helpers.latest_moment

test "a span starts at its moment, and includes it" {
  summary = summary_of([seen(7, 1), seen(5, 2), seen(9, 3), seen(8, 3)])
  expect summary.smallest_hashes(second(1)) == [5, 7, 8]
  expect summary.smallest_hashes(second(2)) == [5, 8, 9]
  expect summary.smallest_hashes(second(2) + 1us) == [8, 9]
  expect summary.smallest_hashes(second(4)).is_empty()
}

test "seeing an item again only moves its time forward" {
  var summary = Summary.new("secret")
  for (at, expected) in [(5, 5), (9, 9), (2, 9)] {
    summary.add("ann", second(at))
    if each(false, true) { summary.settle() }
    expect summary.sightings() == [seen(summary.hash("ann"), expected)]
  }
}

test "a late report doesn't bring back a dropped hash with an older time" {
  var summary = summary_of([seen(9, 5), seen(1, 6), seen(2, 6), seen(3, 6)])
  summary.settle()
  summary.add_hash(9, second(4))
  expect summary.sightings() == [seen(1, 6), seen(2, 6), seen(3, 6)]
}

test "the ends of the range of hashes are like any others" {
  summary = summary_of([seen(Int.max_value(), 1), seen(0, 1)])
  expect summary.smallest_hashes(second(1)) == [0, Int.max_value()]
}

// A run of bytes, and all that differ from it in just one byte or in their length.
fn near_misses(size: Size) -> List<List<u8>> {
  base = List.filled(size, u8('a'))
  var found = List.filled_by(size + 1, n => copy base[..n])
  for at in 0..size {
    var changed = copy base
    changed[at] = 'A'
    found.push(changed)
  }

  found + [concat([base, " "]), concat([base, [u8(0)]])]
}

test "the addresses of one network are different clients" {
  var summary = Summary.new("secret")
  for host in 0..500 {
    summary.add("2001:0db8:85a3:0042:0000:0000:0000:{host.hex(4)}", second(0))
  }

  expect "{summary.count_since(second(0))}" == "exactly 500"
}

test "every byte of an item matters" {
  items = near_misses(300)
  var summary = Summary.new("secret")
  for item in items { summary.add(item, second(0)) }
  expect summary.count_since(second(0)).count == items.size
}

test "every byte of a secret matters" {
  secret = List.filled(100, u8('a'))
  var summary = Summary.new(secret, 3)
  encoded = summary.encode()
  for guess in near_misses(secret.size) {
    other = Summary.new(guess, 3)
    if guess == secret {
      expect summary.merge(other) succeeds
      expect summary.compare_spans(second(0), other, second(0)) succeeds
      expect Summary.decode(encoded, guess).hash("ann") == summary.hash("ann")
    } else {
      expect summary.merge(other) fails :different_secret
      expect summary.compare_spans(second(0), other, second(0)) fails :different_secret
      expect Summary.decode(encoded, guess) fails :different_secret
      expect other.hash("ann") != summary.hash("ann")
    }
  }
}

test "a span that's partly forgotten is refused, even after asking to forget less" {
  var summary = summary_of([seen(1, 4), seen(2, 5)])
  summary.forget_before(second(5))
  summary.forget_before(second(0))
  summary.add_hash(3, second(4))
  expect summary.count_since(second(5) - 1us) fails Forgotten { retained_since: second(5) }
  expect summary.count_since(second(5)).count == 1
  expect summary.sightings() == [seen(2, 5)]
}

test "a new summary retains every moment that there is" {
  var summary = Summary.new("secret")
  summary.add("ann", Moment.epoch() - Duration.from_seconds(Int.max_value()))
  expect summary.count_since(summary.retained_since).count == 1
}

test "a timestamp far in the future costs the others nothing" {
  var summary = summary_of([seen(5, 1), seen(1, 500_000_000_000), seen(6, 2)], 8)
  summary.settle()
  expect summary.smallest_hashes(second(0)) == [1, 5, 6]
}

test "an item that two servers saw is counted once, at its later time" {
  var east = summary_of([seen(1, 3), seen(2, 1)], 8)
  east.merge(summary_of([seen(1, 2), seen(2, 4), seen(3, 0)], 8))
  expect east.sightings() == [seen(1, 3), seen(2, 4), seen(3, 0)]
}

test "a merge that would give wrong counts is refused, and changes nothing" {
  var summary = summary_of([seen(1, 1)], 4), stranger = Summary.new("another", 4)
  stranger.add("ann", second(9))
  stranger.forget_before(second(5))
  expect summary.merge(stranger) fails :different_secret
  expect summary.merge(summary_of([seen(2, 2)], 3)) fails :smaller_size
  expect summary.smallest_hashes(second(0)) == [1]
}

test "a merged summary refuses a span that either side has forgotten" {
  var short = summary_of([seen(1, 4), seen(2, 6)]), long = summary_of([seen(3, 4), seen(4, 6)])
  short.forget_before(second(5))
  var (merged, other) = each((short, long), (long, short))
  merged.merge(other)
  expect merged.count_since(second(4)) fails Forgotten { retained_since: second(5) }
  expect merged.smallest_hashes(second(5)) == [2, 4]
}

test "the order of merges and their repeats don't matter" (servers: List<List<SmallSighting>>) {
  summaries = servers.map(sightings => summary_of(widened(sightings)))
  var forward = summary_of([]), backward = summary_of([])
  for summary in summaries + summaries { forward.merge(summary) }
  for summary in reverse summaries { backward.merge(summary) }
  expect forward.sightings() == backward.sightings()
  expect forward.sightings() == summary_of(servers.flat_map(widened)).sightings()
}

test "a decoded summary has its size, its retained span and its hashes" {
  var sent = Summary.new("secret", 5)
  sent.add("ann", second(7))
  sent.forget_before(second(2))
  var received = decoded_copy(sent)
  received.add("ann", second(8))
  expect received.size == 5 and received.retained_since == second(2)
  expect received.sightings() == [seen(sent.hash("ann"), 8)]
}

fn expect_to_arrive_whole(sent: Summary) {
  received = decoded_copy(sent)
  expect received.size == sent.size and received.retained_since == sent.retained_since
  expect received.sightings() == sent.sightings()
}

test "any summary arrives whole" (sightings: List<Sighting>, size: SketchSize, retained: Moment) {
  var sent = summary_of(sightings, size)
  expect_to_arrive_whole(sent)
  sent.forget_before(retained)
  expect_to_arrive_whole(sent)
}

test "times arrive to the microsecond" {
  at = each(
    earliest_moment + 1us,
    second(0) - 1us,
    second(1_800_000_000) + 999_999us,
    latest_moment,
  )
  var sent = summary_of([Sighting { hash: 1, at: at - 1us }, Sighting { hash: 2, at }])
  sent.forget_before(at - 1us)
  received = decoded_copy(sent)
  expect received.retained_since == at - 1us
  expect received.smallest_hashes(at - 1us) == [1, 2] and received.smallest_hashes(at) == [2]
}

test "a large summary arrives whole" {
  // Hashes that rise with time are all useful.
  sent = summary_of(List.filled_by(70_000, n => seen(n << 40, n)), each(1024, 16_384, 100_000))
  expect sent.sightings().size == 70_000
  expect_to_arrive_whole(sent)
}

const first_release_hex =
  "84bdba17dcfcfaf7fea202ad4214b91a40420f011ac0c62d023fffffffffffffff07031f3ed7904ac7cbfe960831b8ea"

test "bytes that the first release wrote can still be read" {
  encoded = codec.from_hex(first_release_hex) else panic("it's hex")
  expect Summary.decode(encoded, "secret").sightings() == [seen(1, 1), seen(2, 3)]
}

test "a server on the first release is still sent the bytes that it expects" {
  encoded = codec.from_hex(first_release_hex) else panic("it's hex")
  expect Summary.decode(encoded, "secret").encode() == encoded
}

test "decoding takes the right secret, which isn't in the bytes" {
  encoded = summary_of([seen(1, 1)]).encode()
  expect Summary.decode(encoded, "another") fails :different_secret
  expect not encoded.contains("secret")
}

test "bytes that are cut short, extended or have a flipped bit are refused" {
  encoded = summary_of([seen(1, 1), seen(2, 3)]).encode()
  expect Summary.decode(concat([encoded, "x"]), "secret") fails :damaged
  for at in 0..encoded.size {
    expect Summary.decode(encoded[..at], "secret") fails :damaged
    for bit in 0..8 {
      var flipped = copy encoded
      flipped[at] ^= u8(1 << bit)
      expect Summary.decode(flipped, "secret") fails :damaged
    }
  }
}

fn with_checksum(body: [u8]) -> List<u8> { concat([body, crc.crc32(0, body).le_bytes()]) }

test "a right checksum doesn't get nonsense accepted" {
  expect Summary.decode(with_checksum(each("", "not a summary")), "secret") fails :damaged
}

test "a right checksum doesn't get part of a summary accepted, or more than one" {
  encoded = summary_of(List.filled_by(20, n => seen(n << 58, n))).encode()
  twice = encoded + encoded
  for size in 0..=twice.size {
    if size == encoded.size - 4 { continue }
    expect Summary.decode(with_checksum(twice[..size]), "secret") fails :damaged
  }
}

test "a sender's sightings may be in any order" (sightings: List<SmallSighting>) {
  encoded = snapshots.encode(Snapshot {
    fingerprint: Hasher.new("secret").fingerprint(),
    size: 3,
    retained_since: second(0),
    sightings: widened(sightings),
  })

  expect_agreement(Summary.decode(encoded, "secret"), widened(sightings), List.filled_by(9, second))
}

test "looking back for a small count finds just when that many were seen" {
  var summary = summary_of([seen(1, 2), seen(2, 4), seen(3, 4), seen(4, 7), seen(4, 1)], 8)
  expect summary.look_back_for(1)?.since == second(7)
  expect summary.look_back_for(2) == Reach {
    since: second(4),
    estimate: Estimate { count: 3, standard_error: 0.0, is_exact: true },
  }

  expect summary.look_back_for(4)?.since == second(2)
  expect summary.look_back_for(5) is none
  summary.forget_before(second(3))
  expect summary.look_back_for(4) is none
}

test "looking back reaches both ends of time" {
  at = each(earliest_moment, earliest_moment + 1us, latest_moment - 1us, latest_moment)
  expect summary_of([Sighting { hash: 1, at }]).look_back_for(1)?.since == at
}

test "looking back for a large count is roughly right" {
  var summary = Summary.new("secret", 256)
  for n in 0..10_000 { summary.add("client {n}", second(-n)) }

  // At this size the standard error is about 6%.
  reach = summary.look_back_for(5000) else panic("10,000 were seen")
  expect second(-5900) < reach.since < second(-4100)
  expect summary.count_since(reach.since + 1us).count < 5000 <= reach.estimate.count
}

test "looking back agrees with trying every moment" (sightings: List<SmallSighting>) {
  // Hashes that are spread over their range give counts that are small enough to aim for.
  summary = summary_of(sightings.map(small => seen(small.hash << 59, small.at)))
  moments = List.filled_by(8, second)
  for count in [1, 2, 3, 4, 8, 16] {
    expected = moments.last_where(since => summary.count_since(since).count >= count)
    expect summary.look_back_for(count)?.since == expected
  }
}

test "by default, up to 1,023 items are counted exactly, and more to about 3%" {
  var summary = Summary.new("secret")
  for n in 1..=20_000 { summary.add("client {n}", second(-n)) }
  expect summary.size == 1024
  expect "{summary.count_since(second(-1023))}" == "exactly 1,023"
  expect not summary.count_since(second(-1024)).is_exact

  found = summary.count_since(second(-20_000))
  expect 0.030 < found.standard_error / F64(found.count) < 0.032
  expect F64(found.count - 20_000).abs() < 3.0 * found.standard_error
}

test "memory grows with the logarithm of the number of items" {
  var summary = Summary.new("secret", 32)
  for n in 0..20_000 {
    summary.add("client {n}", second(n))

    // About 32 * (1 + ln(20_000 / 32)) = 238 are useful, and as many again may be pending.
    expect summary.settled.size + summary.pending.size < 600
  }
}

test "forgetting bounds memory, even if no hash ever outranks another" {
  var summary = Summary.new("secret", 3)
  for n in 0..2000 {
    summary.add_hash(n, second(n))
    summary.forget_before(second(n - 99))
    expect summary.settled.size + summary.pending.size <= 202
  }
}

test "estimates are unbiased, and miss by about the error that they state" {
  trials = 200
  truth = each(48, 400)
  var bias = 0.0, squared_misses = 0.0, squared_errors = 0.0, within_two = 0
  for trial in 0..trials {
    var summary = Summary.new("secret {trial}", 32)
    for n in -100..truth { summary.add("client {n}", second(n)) }

    found = summary.count_since(second(0))
    miss = F64(found.count - truth)
    bias += miss / F64(trials)
    squared_misses += miss * miss
    squared_errors += found.standard_error * found.standard_error
    within_two += Int(miss.abs() <= 2.0 * found.standard_error)
  }

  // Each bound is about three standard deviations for this many trials.
  expect bias.abs() < 0.21 * (squared_errors / F64(trials)).sqrt()
  expect 0.83 < (squared_misses / squared_errors).sqrt() < 1.17
  expect within_two >= 180
}

test "failures say what went wrong" {
  forgotten = Forgotten { retained_since: second(5) }
  expect "{forgotten}" == "the summary has forgotten what it saw before 1970-01-01T00:00:05.000Z"
  expect "{MergeError.different_secret}".contains("different secret")
  expect "{MergeError.smaller_size}".contains("size is smaller")
  expect "{LimitError.too_far_ahead(second(5) + 1us)}"
    == "the other summary is too far ahead, with a time of 1970-01-01T00:00:05.000001Z"
  expect "{LimitError.forgot_too_much(second(5))}"
    == "the other summary has forgotten too much, and starts at 1970-01-01T00:00:05.000Z"
  expect "{DecodeError.different_secret}".contains("different secret")
  expect "{DecodeError.damaged}".contains("damaged")
}
