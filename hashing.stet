// Turns items into hashes. Someone who could predict them could inflate a count with a few items
// whose hashes are small, so they depend on a secret.
import sha256
import siphash
import ./ranking { Hash }

pub type Hasher { key: [u8; 16] }

pub fn Hasher.new(secret: [u8]) -> Hasher {
  var key = [u8(0); 16]
  key.copy_from(sha256.sha256(secret)[..16])
  Hasher { key }
}

pub fn Hasher.hash(self, item: [u8]) -> Hash { Int(siphash.siphash(@key, item) >> 1) }
