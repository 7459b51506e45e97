// Telling items apart, and secrets, however alike they are.
import distinctsince { Summary }
import /model { second }
import ./helpers { at }

// A run of bytes, and all that differ from it in just one byte or in their length.
fn near_misses(size: Size) -> List<List<u8>> {
  base = List.filled(size, u8('a'))
  var found = List.filled_by(size + 1, n => copy base[..n])
  for at in 0..size {
    var changed = copy base
    changed[at] = 'A'
    found.push(changed)
  }

  found + [concat([base, " "]), concat([base, [u8(0)]])]
}

test "the addresses of one network are different clients" {
  var summary = Summary.new("secret")
  for host in 0..500 {
    summary.add("2001:0db8:85a3:0042:0000:0000:0000:{host.hex(4)}", second(0))
  }

  expect "{summary.count_since(second(0))}" == "exactly 500"
}

test "an item is any bytes or none, and text is the same item as its bytes" {
  items: List<List<u8>> = [[], [0], [255], [97, 110, 110]]
  var summary = Summary.new("secret")
  for item in items { summary.add(item, at(11, 0)) }
  summary.add("ann", at(11, 0))
  expect "{summary.count_since(at(11, 0))}" == "exactly 4"
}

test "every byte of an item matters" {
  items = near_misses(300)
  var summary = Summary.new("secret")
  for item in items { summary.add(item, second(0)) }
  expect summary.count_since(second(0)).count == items.size
}

test "every byte of a secret matters" {
  secret = List.filled(100, u8('a'))
  var summary = Summary.new(secret, 3)
  encoded = summary.encode()
  for guess in near_misses(secret.size) {
    other = Summary.new(guess, 3)
    if guess == secret {
      expect summary.merge(other) succeeds
      expect summary.compare_spans(second(0), other, second(0)) succeeds
      expect Summary.decode(encoded, guess).hash("ann") == summary.hash("ann")
    } else {
      expect summary.merge(other) fails :different_secret
      expect summary.compare_spans(second(0), other, second(0)) fails :different_secret
      expect Summary.decode(encoded, guess) fails :different_secret
      expect other.hash("ann") != summary.hash("ann")
    }
  }
}
