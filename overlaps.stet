// Works out what two spans share, from the smallest hashes of each.

part lemmas/overlaps

import ./estimates { Estimate, estimate }
import ./ranking { Hash, SketchSize, accounts_for, is_rising }

// The shared part and a span's own part add up to that span's count.
pub data Comparison { shared: Estimate, first_only: Estimate, second_only: Estimate }

// A sample that has none of a rare kind of item doesn't show that the span has none. So an error
// allows for this many more hashes of each kind, as in Agresti and Coull's interval (1998).
const unseen_hashes = 2.0

// Where the sketches hold nearly every item, a miss is a few whole items, and is lopsided. This
// much more variance covers that, and keeps an estimate of 0 from passing for a certainty.
const least_variance = 2.0

// A span's count, and how many of its hashes are small enough to be looked up in both sketches.
data Sample { whole: Estimate, size: Int }

// Takes each span's smallest `size` hashes in rising order, or all of them if it has fewer. Returns
// none if the spans are too uneven to tell.
pub fn compare(first: [Hash], second: [Hash], size: SketchSize) -> Comparison? {
  proved require is_rising(first), is_rising(second), first.size <= size, second.size <= size
  spec are_small = first.size < size and second.size < size

  claim (result is none)
    == (is_out_of_reach(first, second, size) or is_out_of_reach(second, first, size))
  claim if result is some(parts) {
    parts.add_up_to(estimate(first, size).count, estimate(second, size).count)
  }

  claim if result is some(parts) {
    parts.shared.is_exact == (are_small or first.is_empty() or second.is_empty())
      and parts.first_only.is_exact == (are_small or first.is_empty())
      and parts.second_only.is_exact == (are_small or second.is_empty())
  }

  claim if result is some(parts) and parts.shared.is_exact {
    parts.shared.count == in_both(first, second)
  }

  claim if result is some(parts) {
    has_sound_error(parts.shared)
      and has_sound_error(parts.first_only)
      and has_sound_error(parts.second_only)
  }

  claim if first.is_empty() {
    result is some(parts) and identical(parts.second_only, estimate(second, size))
  }

  claim if second.is_empty() {
    result is some(parts) and identical(parts.first_only, estimate(first, size))
  }

  // Nothing is made up.
  claim if result is some(parts) and in_both(first, second) == 0 { parts.shared.count == 0 }
  claim if result is some(parts) and (every hash in first { accounts_for(second, hash, size) }) {
    parts.first_only.count == 0
  }

  first_count = estimate(first, size)
  second_count = estimate(second, size)
  if first.is_empty() or second.is_empty() {
    return Comparison { shared: exactly(0), first_only: first_count, second_only: second_count }
  }

  common = count_common(first, second)
  proof in_both_either_way(first, second)
  if first_count.is_exact and second_count.is_exact {
    return Comparison {
      shared: exactly(common),
      first_only: exactly(first.size - common),
      second_only: exactly(second.size - common),
    }
  }

  of_first = Sample { whole: first_count, size: count_within_reach(first, second, size) }
  of_second = Sample { whole: second_count, size: count_within_reach(second, first, size) }
  if of_first.size == 0 or of_second.size == 0 { return none }

  proof samples_fit(first, second, size)
  proof samples_fit(second, first, size)

  // Scaling the smaller span keeps the shared part within both counts, and makes it the whole of a
  // span that lies inside the other.
  smaller = if of_first.size <= of_second.size { of_first } else { of_second }
  shared = smaller.whole.count.mul_div(common, smaller.size, :half_even) else panic("it's a share")
  Comparison {
    shared: smaller.part(shared, common),
    first_only: of_first.part(first_count.count - shared, of_first.size - common),
    second_only: of_second.part(second_count.count - shared, of_second.size - common),
  }
}

fn exactly(count: Int) -> Estimate { Estimate { count, standard_error: 0.0, is_exact: true } }

// A full sketch says nothing about hashes above its largest, so only those up to it can be
// compared.
fn count_within_reach(hashes: [Hash], other: [Hash], size: SketchSize) -> Int {
  proved require is_rising(hashes)
  claim 0 <= result <= hashes.size
  claim every i in 0..hashes.size {
    (i < result) == (other.size < size or hashes[i] <= other[size - 1])
  }

  if other.size < size { return hashes.size }
  hashes.partition_point(hash => hash <= other[size - 1])
}

fn count_common(first: [Hash], second: [Hash]) -> Int {
  proved require is_rising(first), is_rising(second)
  claim result == in_both(first, second)

  var common = 0, i = 0, j = 0
  while i < first.size and j < second.size {
    invariant common + in_both(first[i..], second[j..]) == in_both(first, second)
    decreases first.size - i + second.size - j

    proof in_both_after_step(first[i..], second[j..])

    // Which is smaller is a coin toss, so adding Bools is faster than branching.
    a = first[i]
    b = second[j]
    common += Int(a == b)
    i += Int(a <= b)
    j += Int(b <= a)
  }

  common
}

// Gives an error to `count`, which is a part of this span that has `matching` of the sample's
// hashes.
fn Sample.part(self, count: Int, matching: Int) -> Estimate {
  proved require 0 <= matching <= @size, 1 <= @size <= @whole.count, count >= 0
  proved require 0.0 <= @whole.standard_error <= 1.0e20
  claim result.count == count and not result.is_exact and has_sound_error(result)

  whole = F64(@whole.count)
  share = F64(matching) / F64(@size)

  // The span's count may be off, and so may the share of it that the sample shows.
  from_count = share * @whole.standard_error
  unsampled = F64(@whole.count - @size)
  prove 0.0 <= whole <= 1.0e19 and 0.0 <= unsampled <= 1.0e19
  from_share = whole * unsampled * share_variance(matching, @size)

  // The larger span's own part is what's left of its count, and not what its sample would make it.
  adjustment = F64(count) - share * whole

  variance = from_count * from_count + from_share + adjustment * adjustment + least_variance
  Estimate { count, standard_error: variance.sqrt(), is_exact: false }
}

// This is p * (1 - p) / n for a share p of n hashes, but it doesn't vanish when p is 0 or 1.
fn share_variance(matching: Int, sample_size: Int) -> F64 {
  proved require 0 <= matching <= sample_size, sample_size >= 1
  claim 0.0 <= result <= 0.25

  n = F64(sample_size)
  inside = F64(matching) + unseen_hashes
  outside = F64(sample_size - matching) + unseen_hashes

  // With an error of a half, twice the error already covers every share that there could be.
  min(inside * outside / (n * n * (n + unseen_hashes)), 0.25)
}

// The claims are written in terms of these definitions, which are never compiled.

pub spec fn in_both(first: [Hash], second: [Hash]) -> Int { first.count(hash => second.has(hash)) }

// A span has some hashes, but all are above the smallest `size` of the other.
pub spec fn is_out_of_reach(hashes: [Hash], other: [Hash], size: SketchSize) -> Bool {
  hashes.size > 0 and other.size >= size and every hash in hashes { hash > other[size - 1] }
}

pub spec fn Comparison.add_up_to(self, first_count: Int, second_count: Int) -> Bool {
  @shared.count >= 0
    and @first_only.count >= 0
    and @second_only.count >= 0
    and @shared.count + @first_only.count == first_count
    and @shared.count + @second_only.count == second_count
}

pub spec fn Comparison.mirrors(self, other: Comparison) -> Bool {
  identical(@shared, other.shared)
    and identical(@first_only, other.second_only)
    and identical(@second_only, other.first_only)
}

// A guess never passes for a certainty.
pub spec fn has_sound_error(part: Estimate) -> Bool {
  if part.is_exact {
    part.standard_error == 0.0
  } else {
    part.standard_error >= 1.0 and part.standard_error.is_finite()
  }
}
