// Servers on different versions have to agree on hashes. This one was worked out in Python.
expect Hasher.new("secret").hash("ann") == 4_316_461_027_229_683_276

expect Hasher.new("secret").hash("ann") != Hasher.new("another").hash("ann")
