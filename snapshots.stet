// The form in which a summary is sent or saved: a record in Stet's binary format, followed by its
// CRC-32. Without that, one flipped bit in the size could make an estimate pass as exact.
import bytes { Bytes }
import crc
import ./ranking { Sighting, SketchSize }

pub data Snapshot {
  // This stands for the secret, which is never sent.
  fingerprint: u64,
  size: SketchSize,
  retained_since: Moment,
  sightings: List<Sighting>,
}

Snapshot is Bytes

pub fn encode(snapshot: Snapshot) -> List<u8> {
  var encoded = bytes.encode(snapshot)
  encoded.put_le32(crc.crc32(0, encoded))
  encoded
}

// Returns none if the bytes are damaged, or aren't a snapshot.
pub fn decode(encoded: [u8]) -> Snapshot? {
  body_size = try Size.of(encoded.size - 4)
  body = encoded[..body_size]
  if encoded.le32(body_size) != crc.crc32(0, body) { return none }
  bytes.try_decode<Snapshot>(body)
}
