part of proved

// The laws of which bytes are accepted. twins.stet shows that going through them changes no answer.

// However large a summary is, what it sends arrives whole.
pub proof fn arrives_whole(sent: Summary, secret: [u8]) {
  require sent.has_secret(secret)
  claim Summary.decode(sent.encode(), secret) returns received
    and received.has_settings_of(sent)
    and received.retained_since == sent.retained_since
    and received.history == sent.sightings()
}

pub proof fn another_secret_is_refused(sent: Summary, secret: [u8], guess: [u8]) {
  require sent.has_secret(secret), fingerprint_of(guess) != fingerprint_of(secret)
  claim Summary.decode(sent.encode(), guess) fails :different_secret
}

pub proof fn a_changed_byte_is_refused(sent: Summary, secret: [u8], at: Int, byte: u8) {
  claim if sent.encode() returns encoded and 0 <= at < encoded.size and byte != encoded[at] {
    Summary.decode(encoded.with_item_at(at, byte), secret) fails :damaged
  }

  if sent.encode() returns encoded and 0 <= at < encoded.size and byte != encoded[at] {
    snapshots.a_changed_byte_shows(encoded, at, byte)
  }
}
