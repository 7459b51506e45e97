// Turns items into hashes. Someone who could predict them could inflate a count with a few items
// whose hashes are small, so they depend on a secret.
import sha256
import siphash
import ./ranking { Hash }

pub type Hasher { key: [u8; 16] }

pub fn Hasher.new(secret: [u8]) -> Hasher {
  claim result.is_keyed_by(secret)

  var key = [u8(0); 16]
  key.copy_from(sha256.sha256(secret)[..16])
  Hasher { key }
}

pub fn Hasher.hash(self, item: [u8]) -> Hash {
  claim every secret: List<u8> {
    if @is_keyed_by(secret) { result == hash_of(secret, item) }
  }

  Int(siphash.siphash(@key, item) >> 1)
}

// Two fingerprints would take longer to work out than a short span takes to count.
pub fn Hasher.has_key_of(self, other: Hasher) -> Bool { @key == other.key }

// Tells hashers apart without giving away the key. It's made by another function than the hashes
// are, so it isn't the hash of any item.
pub fn Hasher.fingerprint(self) -> u64 {
  claim every secret: List<u8> {
    if @is_keyed_by(secret) { result == fingerprint_of(secret) }
  }

  sha256.sha256(@key).le64(0) else panic("it has 32 bytes")
}

// Servers have to agree on these definitions, which are in terms of the published algorithms. Each
// takes the whole of a secret or an item, however long it is.

spec fn key_of(secret: [u8]) -> [u8] { sha256.sha256_of(secret)[..16] }

pub spec fn Hasher.is_keyed_by(self, secret: [u8]) -> Bool { @key[..] == key_of(secret) }

// The top 63 bits of SipHash-2-4.
pub spec fn hash_of(secret: [u8], item: [u8]) -> Int {
  siphash.siphash_spec(key_of(secret), item, 2, 4) / 2
}

pub spec fn fingerprint_of(secret: [u8]) -> Int {
  little_endian(sha256.sha256_of(key_of(secret))[..8])
}
