fn compared(first: [Hash], second: [Hash], size: SketchSize) -> Comparison {
  compare(first, second, size) else panic("the spans are too uneven")
}

fn Comparison.text(self) -> Text { "{@shared}; {@first_only}; {@second_only}" }

test "sketches that aren't full are compared exactly, even if together they'd fill one" {
  expect compared([1, 2, 5], [2, 3, 5], 4).text() == "exactly 2; exactly 1; exactly 1"
  expect compared([1], [2, 3, 5], 4).text() == "exactly 0; exactly 1; exactly 3"
}

test "against an empty sketch, the other's own part is just its count" {
  hashes: List<Hash> = each([], [7], [1, 2, (1 << 53) - 1])
  count = estimate(hashes, 3)
  zero = exactly(0)
  expect compare(hashes, [], 3) == Comparison { shared: zero, first_only: count, second_only: zero }
  expect compare([], hashes, 3) == Comparison { shared: zero, first_only: zero, second_only: count }
}

// Each step is 1/1024 of the range of hashes, so a full sketch that ends at step n counts
// (size - 1) * 1024 / n.
fn steps(positions: [Int]) -> List<Hash> { positions.map(n => (n << 53) - 1) }

test "the shared part is the smaller span's count, times the share of its sample that both have" {
  // The counts are 512 and 256. The second has three hashes up to step 8, and shares one of them.
  found = compared(steps([1, 2, 4, 6, 8]), steps([2, 3, 7, 9, 16]), 5)
  expect (found.shared.count, found.first_only.count, found.second_only.count) == (85, 427, 171)
}

test "the shared part is rounded to the nearest item" {
  expect compared(steps([1, 2, 3, 6, 8]), steps([2, 3, 7, 9, 16]), 5).shared.count == 171
}

test "a span inside another has nothing of its own, even if their counts are the same" {
  top = Int.max_value()
  inner: List<Hash> = [1, top - 1, top]
  outer: List<Hash> = [1, 2, top - 1]
  expect estimate(inner, 3).count == estimate(outer, 3).count
  expect compared(inner, outer, 3).first_only.count == 0
  expect compared(outer, inner, 3).second_only.count == 0
}

test "spans are too uneven if one has no hash within the other's reach" {
  expect compare([10, 20, 30], [31, 32], 3) is none
  expect compare([31, 32, 33], [10, 20, 30], 3) is none
  expect compare([30, 32, 33], [10, 20, 30], 3) is not none
  expect compare([10, 20], [31, 32], 3) is not none
}

test "a sample of one hash leaves the whole of its span in doubt, and no more" {
  full = steps(List.filled_by(100, n => n + 1))
  beyond = steps(List.filled_by(80, n => n + 100))
  found = compared(full, beyond, 100)
  expect "{found.shared}; {found.second_only}" == "about 80 ± 40; about 0 ± 40"
}
