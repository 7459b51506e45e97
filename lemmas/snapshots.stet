part of snapshots

pub proof fn a_changed_byte_shows(encoded: [u8], at: Int, byte: u8) {
  require is_intact(encoded), 0 <= at < encoded.size, byte != encoded[at]
  claim not is_intact(encoded.with_item_at(at, byte))

  body_size = encoded.size - 4
  if at < body_size { crc.crc32_shows_change(0, encoded[..body_size], at, byte) }
}
