// Turns the smallest hashes of a span into a count, by the "k minimum values" estimator of Beyer
// and others, "On Synopses for Distinct-Value Estimation Under Multiset Operations" (2007).

part lemmas/estimates

import ./ranking { Hash, SketchSize, accounts_for, is_rising }

const possible_hashes: i128 = 1 << 63

pub data Estimate {
  count: Int,

  // The expected error, in items. The truth is within twice this about 95% of the time, and less
  // often when it's just a few items over the sketch size.
  standard_error: F64,
  is_exact: Bool,
}

pub Estimate is Shown {
  fn text(self) -> Text {
    if @is_exact { return "exactly {@count.with_commas()}" }
    "about {@count.with_commas()} ± {@standard_error.to_fixed(0).with_commas()}"
  }
}

// Takes a span's smallest `size` hashes in rising order, or all of them if it has fewer.
pub fn estimate(smallest: [Hash], size: SketchSize) -> Estimate {
  proved require is_rising(smallest), smallest.size <= size
  claim result.is_exact == (smallest.size < size)
  claim result.count >= smallest.size
  claim if result.is_exact {
    result.count == smallest.size and result.standard_error == 0.0
  }

  claim if not result.is_exact { follows_estimator(result.count, smallest[size - 1], size) }

  // A guess never passes for a certainty.
  claim if not result.is_exact {
    1.0 <= result.standard_error <= 1.0e20 and result.standard_error.is_finite()
  }

  if smallest.size < size {
    return Estimate { count: smallest.size, standard_error: 0.0, is_exact: true }
  }

  proof at_least_position(smallest, size - 1)
  count = count_from_largest(smallest[size - 1], size)
  variance = F64(count) * F64(count - size + 1) / F64(size - 2)
  prove F64(count) >= F64(size - 2) and F64(count - size + 1) >= 1.0
  prove F64(count) * F64(count - size + 1) >= F64(size - 2)
  prove 1.0 <= variance <= 1.0e38
  Estimate { count, standard_error: variance.sqrt(), is_exact: false }
}

// If the hashes of a full sketch reach a fraction u of the way up their range, (size - 1) / u is an
// unbiased count. It's worked out in integers, so that every machine gets the same one.
fn count_from_largest(largest: Hash, size: SketchSize) -> Int {
  proved require largest >= size - 1
  claim follows_estimator(result, largest, size)

  halves = i128(size - 1) * 2 * possible_hashes / (i128(largest) + 1)

  // The formula can give size - 1, but the sketch itself shows that there are more.
  max(Int((halves + 1) / 2), size)
}

// The count is within a half of (size - 1) * 2^63 / (largest + 1), or is `size` if that's lower.
spec fn follows_estimator(count: Int, largest: Int, size: Int) -> Bool {
  excess = count * (largest + 1) - (size - 1) * (1 << 63)
  count >= size and -2 * excess <= largest + 1 and (2 * excess <= largest + 1 or count == size)
}
