import ./model { SmallSighting, second, seen, useful, widened }

test "combining keeps each hash once, at its latest time" {
  combined = combine([seen(2, 5), seen(4, 1)], [seen(4, 3), seen(1, 9), seen(2, 0), seen(4, 2)])
  expect combined == [seen(1, 9), seen(2, 5), seen(4, 3)]
}

test "a hash is dropped by the third smaller one that's no older" {
  expect prune([seen(1, 6), seen(2, 6), seen(3, 4), seen(9, 5)], second(0), 3).has(seen(9, 5))
  expect not prune([seen(1, 6), seen(2, 6), seen(3, 5), seen(9, 5)], second(0), 3).has(seen(9, 5))
}

test "larger hashes never push out a smaller one, however new they are" {
  rising = List.filled_by(10, n => seen(n, n))
  expect prune(rising, second(0), 3) == rising
}

test "just the useful hashes are kept" (first: List<SmallSighting>, later: List<SmallSighting>) {
  size = each(3, 5)
  kept = prune(combine([], widened(first)), second(0), size)
  expect kept == useful(widened(first), size)
  expect prune(combine(kept, widened(later)), second(0), size)
    == useful(widened(first + later), size)
}

expect prune([seen(1, 4), seen(2, 5), seen(3, 6)], second(5), 3) == [seen(2, 5), seen(3, 6)]

test "a span is full from its third newest sighting back, and ties each count" {
  expect latest_full_start([seen(1, 9), seen(2, 4)], 3) is none
  expect latest_full_start([seen(1, 9), seen(2, 4), seen(3, 6)], 3) == second(4)
  expect latest_full_start([seen(1, 2), seen(2, 9), seen(3, 4), seen(4, 9)], 3) == second(4)
  expect latest_full_start([seen(1, 2), seen(2, 9), seen(3, 9), seen(4, 9)], 3) == second(9)
}
