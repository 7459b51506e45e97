import random

expect estimate([], 3) == Estimate { count: 0, standard_error: 0.0, is_exact: true }
expect estimate([1, 2], 3) == Estimate { count: 2, standard_error: 0.0, is_exact: true }

test "three hashes in the lowest 1/1024 of the range stand for 2,048" {
  found = estimate([1, 2, (1 << 53) - 1], 3)
  expect found.count == 2048 and not found.is_exact
  expect found.standard_error == (2048.0 * 2046.0).sqrt()
}

test "the error is count * sqrt((1 - (size - 1) / count) / (size - 2)) at any scale" {
  size = each(3, 256, 1024, 16_384)
  bits = each(1, 10, 20, 40)

  // The hashes end 1 / 2^bits of the way up their range.
  found = estimate(List.filled_by(size, n => (1 << (63 - bits)) - size + n), size)
  expect found.count == (size - 1) << bits

  expected = F64(found.count) * ((1.0 - 0.5.powi(bits)) / F64(size - 2)).sqrt()
  expect (found.standard_error / expected - 1.0).abs() < 1.0e-12
}

test "just past the size, the truth is within twice the error at least 83% of the time" {
  size = each(3, 4, 32)
  truth = size + each(0..10)
  var rng = random.new(truth), within_two = 0
  for _ in 0..1000 {
    hashes = List.filled_by(truth, _ => Hash(rng.below(Int.max_value()))).sorted()
    found = estimate(hashes[..size], size)
    within_two += Int(F64(found.count - truth).abs() <= 2.0 * found.standard_error)
  }

  // This allows about three standard deviations for this many trials.
  expect within_two >= 795
}

test "a count is rounded to the nearest item" {
  expect estimate([1, 2, 3 << 59], 3).count == 11  // It's 10.67.
  expect estimate([1, 2, 3 << 60], 3).count == 5   // It's 5.33.
}

test "a full sketch never counts fewer than it holds, or claims to be exact" {
  found = estimate([1, 2, Int.max_value()], 3)
  expect found.count == 3 and found.standard_error > 0.0 and not found.is_exact
}

test "the smallest possible hashes don't overflow a count" {
  expect estimate([0, 1, 2], 3).count == 6_148_914_691_236_517_205
}

expect "{estimate([1, 2], 3)}" == "exactly 2"
expect "{estimate([1, 2, (1 << 53) - 1], 3)}" == "about 2,048 ± 2,047"
