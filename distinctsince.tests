// Summary's tests are in tests/, by subject. This file lends them the private parts that they need.
import ./tests/helpers

pub fn run_batch(edit summary: Summary) { summary.settle() }

pub fn stored_count(summary: Summary) -> Int { summary.settled.size + summary.pending.size }

expect earliest_moment == helpers.earliest_moment and latest_moment == helpers.latest_moment
