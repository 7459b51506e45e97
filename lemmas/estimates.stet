part of estimates

proof fn at_least_position(hashes: [Hash], position: Int) {
  require is_rising(hashes), 0 <= position < hashes.size
  claim hashes[position] >= position
  decreases position

  if position > 0 { at_least_position(hashes, position - 1) }
}

// The sketch of more items never gives a lower count.
pub proof fn count_grows(fewer: [Hash], more: [Hash], size: SketchSize) {
  require is_rising(fewer), is_rising(more), fewer.size <= size, more.size <= size
  require fewer.size <= Size.max_items(), more.size <= Size.max_items()
  require every hash in fewer { accounts_for(more, hash, size) }
  claim estimate(fewer, size).count <= estimate(more, size).count

  if fewer.size > 0 { ranking.no_higher(more, fewer, fewer.size - 1, size) }
  if fewer.size == size {
    at_least_position(more, size - 1)
    lower_counts_more(more[size - 1], fewer[size - 1], size)
  }
}

// Of two full sketches, the one that ends lower never counts less.
pub proof fn lower_end_counts_more(low: [Hash], high: [Hash], size: SketchSize) {
  require is_rising(low), is_rising(high), low.size == size, high.size == size
  require size <= Size.max_items(), low[size - 1] <= high[size - 1]
  claim estimate(low, size).count >= estimate(high, size).count
  claim if low[size - 1] == high[size - 1] { identical(estimate(low, size), estimate(high, size)) }

  at_least_position(low, size - 1)
  lower_counts_more(low[size - 1], high[size - 1], size)
}

proof fn lower_counts_more(low: Hash, high: Hash, size: SketchSize) {
  require size - 1 <= low <= high
  claim count_from_largest(low, size) >= count_from_largest(high, size)

  prove (size - 1) * 2 * possible_hashes / (low + 1)
    >= (size - 1) * 2 * possible_hashes / (high + 1)
}
