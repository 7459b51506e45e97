// Turns items into hashes. Someone who could predict them could inflate a count with a few items
// whose hashes are small, so they depend on a secret.
import sha256
import siphash
import ./ranking { Hash }

pub type Hasher { key: [u8; 16] }

pub fn Hasher.new(secret: [u8]) -> Hasher {
  var key = [u8(0); 16]
  key.copy_from(sha256.sha256(secret)[..16])
  Hasher { key }
}

pub fn Hasher.hash(self, item: [u8]) -> Hash { Int(siphash.siphash(@key, item) >> 1) }

// Tells hashers apart without giving away the key. It's made by another function than the hashes
// are, so it isn't the hash of any item.
pub fn Hasher.fingerprint(self) -> u64 { sha256.sha256(@key).le64(0) else panic("it has 32 bytes") }
