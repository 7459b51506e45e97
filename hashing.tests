// Servers on different versions have to agree on hashes. These were worked out in Python.
expect Hasher.new("secret").hash("ann") == 4_316_461_027_229_683_276
expect Hasher.new("secret").hash("") == 1_974_245_059_544_515_973
expect Hasher.new("secret").fingerprint() == 10_880_357_806_583_633_726

test "long items and long secrets give what Python does" {
  long = List.filled_by(1000, n => u8(n % 251))
  expect Hasher.new("secret").hash(long) == 1_680_611_597_161_020_436
  expect Hasher.new(long).hash("ann") == 6_754_021_380_633_950_469
  expect Hasher.new(long).fingerprint() == 11_813_333_127_009_342_783
}

expect Hasher.new("secret").hash("ann") != Hasher.new("another").hash("ann")
