// Compares spans whose true parts are known, over 400 secrets at the default size, and checks that
// the stated errors are neither too small nor padded. It prints the figures that README.md gives.
import distinctsince { Comparison, Summary }

const secret_count = 400
const moment = Moment.epoch()

// Here and in a truth, the parts are the shared one, the first span's own, and the second's.
data Figures { mean_errors: List<F64>, refusals: Int }

fn main() {
  check(measure([20_000, 30_000, 30_000]).mean_errors[0] < 1300.0, "a large overlap is vague")
  check(measure([500, 49_500, 49_500]).mean_errors[0] < 300.0, "a small overlap is vague")
  own_errors = measure([49_950, 50, 50]).mean_errors[1..].sorted()
  check(own_errors[1] < 300.0, "the own parts of nearly equal spans are vague")
  check(measure([300, 200, 49_700]).refusals == 0, "a span of a hundredth of the other is refused")

  // Tiny overlaps, and nearly equal spans. At 150, a sample has none of them one time in twenty.
  for few in [5000, 150, 50] { _ = measure([few, 50_000 - few, 50_000 - few]) }
  _ = measure([49_850, 150, 150])
  _ = measure([50_000, 0, 200])

  // Spans of very different counts, down to a sample of one hash.
  for truth in [[3000, 2000, 47_000], [90, 60, 49_910], [30, 20, 49_970], [17, 3, 49_983]] {
    _ = measure(truth)
  }

  // Spans that are just over the size, where a plain count's error is too small.
  for truth in [[1028, 0, 0], [23, 1005, 1000], [1000, 30, 60]] { _ = measure(truth) }
}

// Panics unless each part is within twice its error of the truth in 90% of the answers.
fn measure(truth: [Int]) -> Figures {
  var answers = List<Comparison>()
  for n in 0..secret_count {
    if compare_clients("secret {n}", truth) is some(found) { answers.push(found) }
  }

  refusals = secret_count - answers.size
  Console.print("{truth}: {refusals} of {secret_count} refused")

  var mean_errors = List<F64>()
  for index, expected in truth {
    parts = answers.map(found => [found.shared, found.first_only, found.second_only][index])
    covered = parts.count(part => F64(part.count - expected).abs() <= 2.0 * part.standard_error)
    mean_error = parts.sum(part => part.standard_error) / F64(parts.size)
    zeros = parts.count(part => part.count == 0)
    shares = "covered {covered * 100 / parts.size}%, read 0 {zeros * 100 / parts.size}%"
    Console.print("  {expected} ± {mean_error.to_fixed(0)}: {shares}")
    check(covered * 10 >= parts.size * 9, "part {index} of {truth} misses too often")
    mean_errors.push(mean_error)
  }

  Figures { mean_errors, refusals }
}

// Returns none if the spans are too uneven.
fn compare_clients(secret: Str, truth: [Int]) -> Comparison? {
  var first = Summary.new(secret), second = Summary.new(secret)
  for n in 0..truth.sum() {
    hash = first.hash(u64(n).le_bytes())
    if n < truth[0] + truth[1] { first.add_hash(hash, moment) }
    if n < truth[0] or n >= truth[0] + truth[1] { second.add_hash(hash, moment) }
  }

  first.compare_spans(moment, second, moment) catch reason {
    check(reason == :too_uneven, "{reason}")
    return none
  }
}

fn check(holds: Bool, problem: Text) {
  if not holds { panic("{problem}") }
}
