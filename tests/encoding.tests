// The bytes that a summary is saved or sent as.
import codec
import crc
import /distinctsince { DecodeError, Sighting, SketchSize, Summary }
import /hashing { Hasher }
import /model { SmallSighting, second, seen, widened }
import /snapshots { Snapshot }
import ./helpers { decoded_copy, earliest_moment, expect_agreement, latest_moment, summary_of }

test "a decoded summary has its size, its retained span and its hashes" {
  var sent = Summary.new("secret", 5)
  sent.add("ann", second(7))
  sent.forget_before(second(2))
  var received = decoded_copy(sent)
  received.add("ann", second(8))
  expect received.size == 5 and received.retained_since == second(2)
  expect received.sightings() == [seen(sent.hash("ann"), 8)]
}

fn expect_to_arrive_whole(sent: Summary) {
  received = decoded_copy(sent)
  expect received.size == sent.size and received.retained_since == sent.retained_since
  expect received.sightings() == sent.sightings()
}

test "any summary arrives whole" (sightings: List<Sighting>, size: SketchSize, retained: Moment) {
  var sent = summary_of(sightings, size)
  expect_to_arrive_whole(sent)
  sent.forget_before(retained)
  expect_to_arrive_whole(sent)
}

test "times arrive to the microsecond" {
  at = each(
    earliest_moment + 1us,
    second(0) - 1us,
    second(1_800_000_000) + 999_999us,
    latest_moment,
  )
  var sent = summary_of([Sighting { hash: 1, at: at - 1us }, Sighting { hash: 2, at }])
  sent.forget_before(at - 1us)
  received = decoded_copy(sent)
  expect received.retained_since == at - 1us
  expect received.smallest_hashes(at - 1us) == [1, 2] and received.smallest_hashes(at) == [2]
}

test "a large summary arrives whole" {
  // Hashes that rise with time are all useful.
  sent = summary_of(List.filled_by(70_000, n => seen(n << 40, n)), each(1024, 16_384, 100_000))
  expect sent.sightings().size == 70_000
  expect_to_arrive_whole(sent)
}

const first_release_hex =
  "84bdba17dcfcfaf7fea202ad4214b91a40420f011ac0c62d023fffffffffffffff07031f3ed7904ac7cbfe960831b8ea"

test "bytes that the first release wrote can still be read" {
  encoded = codec.from_hex(first_release_hex) else panic("it's hex")
  expect Summary.decode(encoded, "secret").sightings() == [seen(1, 1), seen(2, 3)]
}

test "a server on the first release is still sent the bytes that it expects" {
  encoded = codec.from_hex(first_release_hex) else panic("it's hex")
  expect Summary.decode(encoded, "secret").encode() == encoded
}

test "decoding takes the right secret, which isn't in the bytes" {
  encoded = summary_of([seen(1, 1)]).encode()
  expect Summary.decode(encoded, "another") fails :different_secret
  expect not encoded.contains("secret")
}

test "bytes that are cut short, extended or have a flipped bit are refused" {
  encoded = summary_of([seen(1, 1), seen(2, 3)]).encode()
  expect Summary.decode(concat([encoded, "x"]), "secret") fails :damaged
  for at in 0..encoded.size {
    expect Summary.decode(encoded[..at], "secret") fails :damaged
    for bit in 0..8 {
      var flipped = copy encoded
      flipped[at] ^= u8(1 << bit)
      expect Summary.decode(flipped, "secret") fails :damaged
    }
  }
}

fn with_checksum(body: [u8]) -> List<u8> { concat([body, crc.crc32(0, body).le_bytes()]) }

test "a right checksum doesn't get nonsense accepted" {
  expect Summary.decode(with_checksum(each("", "not a summary")), "secret") fails :damaged
}

test "a right checksum doesn't get part of a summary accepted, or more than one" {
  encoded = summary_of(List.filled_by(20, n => seen(n << 58, n))).encode()
  twice = encoded + encoded
  for size in 0..=twice.size {
    if size == encoded.size - 4 { continue }
    expect Summary.decode(with_checksum(twice[..size]), "secret") fails :damaged
  }
}

test "a sender's sightings may be in any order" (sightings: List<SmallSighting>) {
  encoded = snapshots.encode(Snapshot {
    fingerprint: Hasher.new("secret").fingerprint(),
    size: 3,
    retained_since: second(0),
    sightings: widened(sightings),
  })

  expect_agreement(Summary.decode(encoded, "secret"), widened(sightings), List.filled_by(9, second))
}

test "a failure to decode says what went wrong" {
  expect "{DecodeError.different_secret}".contains("different secret")
  expect "{DecodeError.damaged}".contains("damaged")
}
