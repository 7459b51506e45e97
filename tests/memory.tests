// How many sightings a summary stores. test/memory.stet measures its heap.
import /distinctsince { Summary, stored_count }
import /model { second }

test "memory grows with the logarithm of the number of items" {
  var summary = Summary.new("secret", 32)
  for n in 0..20_000 {
    summary.add("client {n}", second(n))

    // About 32 * (1 + ln(20_000 / 32)) = 238 are useful, and as many again may be pending.
    expect stored_count(summary) < 600
  }
}

test "forgetting bounds memory, even if no hash ever outranks another" {
  var summary = Summary.new("secret", 3)
  for n in 0..2000 {
    summary.add_hash(n, second(n))
    summary.forget_before(second(n - 99))
    expect stored_count(summary) <= 202
  }
}
