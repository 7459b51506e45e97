// Turns the smallest hashes of a span into a count, by the "k minimum values" estimator of Beyer
// and others, "On Synopses for Distinct-Value Estimation Under Multiset Operations" (2007).
import ./ranking { Hash, SketchSize }

const possible_hashes: i128 = 1 << 63

pub data Estimate {
  count: Int,

  // The expected error, in items. The truth is within twice this about 95% of the time.
  standard_error: F64,
  is_exact: Bool,
}

pub Estimate is Shown {
  fn text(self) -> Text {
    if @is_exact { return "exactly {@count.with_commas()}" }
    "about {@count.with_commas()} ± {@standard_error.to_fixed(0).with_commas()}"
  }
}

// Takes a span's smallest `size` hashes in rising order, or all of them if it has fewer.
pub fn estimate(smallest: [Hash], size: SketchSize) -> Estimate {
  if smallest.size < size {
    return Estimate { count: smallest.size, standard_error: 0.0, is_exact: true }
  }

  count = count_from_largest(smallest[size - 1], size)
  variance = F64(count) * F64(count - size + 1) / F64(size - 2)
  Estimate { count, standard_error: variance.sqrt(), is_exact: false }
}

// If the hashes of a full sketch reach a fraction u of the way up their range, (size - 1) / u is an
// unbiased count. It's worked out in integers, so that every machine gets the same one.
fn count_from_largest(largest: Hash, size: SketchSize) -> Int {
  require largest >= size - 1

  halves = i128(size - 1) * 2 * possible_hashes / (i128(largest) + 1)

  // The formula can give size - 1, but the sketch itself shows that there are more.
  max(Int((halves + 1) / 2), size)
}
