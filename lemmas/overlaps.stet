part of overlaps

// The smaller of two lists' first hashes can't be in the rest of the other.
proof fn in_both_after_step(a: [Hash], b: [Hash]) {
  require is_rising(a), is_rising(b), a.size > 0, b.size > 0
  claim in_both(a, b) == Int(a[0] == b[0]) + in_both(a[Int(a[0] <= b[0])..], b[Int(b[0] <= a[0])..])
}

proof fn in_both_either_way(a: [Hash], b: [Hash]) {
  require is_rising(a), is_rising(b)
  claim in_both(a, b) == in_both(b, a)
  decreases a.size + b.size

  if a.size > 0 and b.size > 0 {
    in_both_after_step(a, b)
    in_both_either_way(a[Int(a[0] <= b[0])..], b[Int(b[0] <= a[0])..])
  }
}

// A sample has all the common hashes, and the span with the smaller sample has the lower count.
proof fn samples_fit(a: [Hash], b: [Hash], size: SketchSize) {
  require is_rising(a),
    is_rising(b),
    a.size <= size,
    b.size <= size,
    a.size == size or b.size == size
  require size <= Size.max_items()

  spec of_a = count_within_reach(a, b, size)
  spec of_b = count_within_reach(b, a, size)
  claim in_both(a, b) <= of_a
  claim if every hash in a { accounts_for(b, hash, size) } { in_both(a, b) == of_a }
  claim if of_a <= of_b { estimate(a, size).count <= estimate(b, size).count }
  claim if of_a == of_b { identical(estimate(a, size), estimate(b, size)) }

  if a.size == size and b.size == size and b[size - 1] <= a[size - 1] {
    estimates.lower_end_counts_more(b, a, size)
  }
}

pub proof fn compares_either_way(size: SketchSize) {
  claim every a: List<Hash>, b: List<Hash> {
    if is_rising(a)
        and is_rising(b)
        and a.size <= size
        and b.size <= size
        and compare(a, b, size) returns some(parts)
        and compare(b, a, size) returns some(swapped) {
      swapped.mirrors(parts)
    }
  } by {
    in_both_either_way(a, b)
  }
}
