// How close a count is to the truth. test/honest_errors.stet measures that for comparisons.
import distinctsince { Summary }
import /model { second }

test "by default, up to 1,023 items are counted exactly, and more to about 3%" {
  var summary = Summary.new("secret")
  for n in 1..=20_000 { summary.add("client {n}", second(-n)) }
  expect summary.size == 1024
  expect "{summary.count_since(second(-1023))}" == "exactly 1,023"
  expect not summary.count_since(second(-1024)).is_exact

  found = summary.count_since(second(-20_000))
  expect 0.030 < found.standard_error / F64(found.count) < 0.032
  expect F64(found.count - 20_000).abs() < 3.0 * found.standard_error
}

test "estimates are unbiased, and miss by about the error that they state" {
  trials = 200
  truth = each(48, 400)
  var bias = 0.0, squared_misses = 0.0, squared_errors = 0.0, within_two = 0
  for trial in 0..trials {
    var summary = Summary.new("secret {trial}", 32)
    for n in -100..truth { summary.add("client {n}", second(n)) }

    found = summary.count_since(second(0))
    miss = F64(found.count - truth)
    bias += miss / F64(trials)
    squared_misses += miss * miss
    squared_errors += found.standard_error * found.standard_error
    within_two += Int(miss.abs() <= 2.0 * found.standard_error)
  }

  // Each bound is about three standard deviations for this many trials.
  expect bias.abs() < 0.21 * (squared_errors / F64(trials)).sqrt()
  expect 0.83 < (squared_misses / squared_errors).sqrt() < 1.17
  expect within_two >= 180
}
