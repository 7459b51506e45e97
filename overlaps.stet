// Works out what two spans share, from the smallest hashes of each.
import ./estimates { Estimate, estimate }
import ./ranking { Hash, SketchSize, is_rising }

// The shared part and a span's own part add up to that span's count.
pub data Comparison { shared: Estimate, first_only: Estimate, second_only: Estimate }

// A sample that has none of a rare kind of item doesn't show that the span has none. So an error
// allows for this many more hashes of each kind, as in Agresti and Coull's interval (1998).
const unseen_hashes = 2.0

// Where the sketches hold nearly every item, a miss is a few whole items, and is lopsided. This
// much more variance covers that, and keeps an estimate of 0 from passing for a certainty.
const least_variance = 2.0

// A span's count, and how many of its hashes are small enough to be looked up in both sketches.
data Sample { whole: Estimate, size: Int }

// Takes each span's smallest `size` hashes in rising order, or all of them if it has fewer. Returns
// none if the spans are too uneven to tell.
pub fn compare(first: [Hash], second: [Hash], size: SketchSize) -> Comparison? {
  proved require is_rising(first), is_rising(second), first.size <= size, second.size <= size

  first_count = estimate(first, size)
  second_count = estimate(second, size)
  if first.is_empty() or second.is_empty() {
    return Comparison { shared: exactly(0), first_only: first_count, second_only: second_count }
  }

  common = count_common(first, second)
  if first_count.is_exact and second_count.is_exact {
    return Comparison {
      shared: exactly(common),
      first_only: exactly(first.size - common),
      second_only: exactly(second.size - common),
    }
  }

  of_first = Sample { whole: first_count, size: count_within_reach(first, second, size) }
  of_second = Sample { whole: second_count, size: count_within_reach(second, first, size) }
  if of_first.size == 0 or of_second.size == 0 { return none }

  // Scaling the smaller span keeps the shared part within both counts, and makes it the whole of a
  // span that lies inside the other.
  smaller = if of_first.size <= of_second.size { of_first } else { of_second }
  shared = smaller.whole.count.mul_div(common, smaller.size, :half_even) else panic("it's a share")
  Comparison {
    shared: smaller.part(shared, common),
    first_only: of_first.part(first_count.count - shared, of_first.size - common),
    second_only: of_second.part(second_count.count - shared, of_second.size - common),
  }
}

fn exactly(count: Int) -> Estimate { Estimate { count, standard_error: 0.0, is_exact: true } }

// A full sketch says nothing about hashes above its largest, so only those up to it can be
// compared.
fn count_within_reach(hashes: [Hash], other: [Hash], size: SketchSize) -> Int {
  if other.size < size { return hashes.size }
  hashes.partition_point(hash => hash <= other[size - 1])
}

fn count_common(first: [Hash], second: [Hash]) -> Int {
  var common = 0, i = 0, j = 0
  while i < first.size and j < second.size {
    decreases first.size - i + second.size - j

    // Which is smaller is a coin toss, so adding Bools is faster than branching.
    a = first[i]
    b = second[j]
    common += Int(a == b)
    i += Int(a <= b)
    j += Int(b <= a)
  }

  common
}

// Gives an error to `count`, which is a part of this span that has `matching` of the sample's
// hashes.
fn Sample.part(self, count: Int, matching: Int) -> Estimate {
  whole = F64(@whole.count)
  share = F64(matching) / F64(@size)

  // The span's count may be off, and so may the share of it that the sample shows.
  from_count = share * @whole.standard_error
  from_share = whole * F64(@whole.count - @size) * share_variance(matching, @size)

  // The larger span's own part is what's left of its count, and not what its sample would make it.
  adjustment = F64(count) - share * whole

  variance = from_count * from_count + from_share + adjustment * adjustment + least_variance
  Estimate { count, standard_error: variance.sqrt(), is_exact: false }
}

// This is p * (1 - p) / n for a share p of n hashes, but it doesn't vanish when p is 0 or 1.
fn share_variance(matching: Int, sample_size: Int) -> F64 {
  n = F64(sample_size)
  inside = F64(matching) + unseen_hashes
  outside = F64(sample_size - matching) + unseen_hashes

  // With an error of a half, twice the error already covers every share that there could be.
  min(inside * outside / (n * n * (n + unseen_hashes)), 0.25)
}
