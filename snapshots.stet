// The form in which a summary is sent or saved: a record in Stet's binary format, followed by its
// CRC-32. Without that, one flipped bit in the size could make an estimate pass as exact.

part lemmas/snapshots

import bytes { Bytes }
import crc
import ./ranking { Sighting, SketchSize }

pub data Snapshot {
  // This stands for the secret, which is never sent.
  fingerprint: u64,
  size: SketchSize,
  retained_since: Moment,
  sightings: List<Sighting>,
}

Snapshot is Bytes

pub fn encode(snapshot: Snapshot) -> List<u8> {
  claim spells(result, snapshot)

  var encoded = bytes.encode(snapshot)
  encoded.put_le32(crc.crc32(0, encoded))
  encoded
}

// Returns none if the bytes are damaged, or aren't a snapshot.
pub fn decode(encoded: [u8]) -> Snapshot? {
  claim every snapshot: Snapshot {
    if spells(encoded, snapshot) { result == snapshot }
  }

  claim if not is_intact(encoded) { result is none }

  // A right checksum isn't enough. All the bytes before it have to read as the snapshot.
  claim result is none or result == bytes.try_decode<Snapshot>(encoded[..encoded.size - 4])

  body_size = try Size.of(encoded.size - 4)
  body = encoded[..body_size]
  if encoded.le32(body_size) != crc.crc32(0, body) { return none }
  bytes.try_decode<Snapshot>(body)
}

// These are the bytes that stand for a snapshot.
pub spec fn spells(encoded: [u8], snapshot: Snapshot) -> Bool {
  is_intact(encoded) and bytes.spells(encoded[..encoded.size - 4], snapshot)
}

// The last four bytes are the checksum of all the others.
pub spec fn is_intact(encoded: [u8]) -> Bool {
  body_size = encoded.size - 4
  body_size >= 0 and little_endian(encoded[body_size..]) == crc.crc32_of(0, encoded[..body_size])
}
