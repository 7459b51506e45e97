// Measures the heap that a summary really holds. The claims count its sightings, and can't see the
// spare room in a list.
import distinctsince { Summary }
import random
import runtime
import tasks

const start = Moment.from_seconds(1_800_000_000)

// Enough for the smallest batch, and for what the runtime keeps.
const fixed_bytes = 16 << 10

// A sighting takes 16 bytes, another may be waiting beside it, and each list may be half empty.
const bytes_per_hash = 64

fn main() {
  // The runtime keeps count of a task's memory if it has a limit.
  tasks.isolated(limits: tasks.Limits { memory: 1 << 30 }, () => {
    check_a_quiet_spell()
    check_lowering()
    for size in [3, 1024, 16_384] {
      for seed in 0..4 { check_any_past(size, seed) }
    }
  })
}

fn memory_left() -> Int { runtime.read(:memory_left) else panic("there's a limit") }

fn check_a_quiet_spell() {
  at_first = memory_left()
  var summary = Summary.new("secret", 16_384)
  for n in 0..500_000 { summary.add(u64(n).le_bytes(), start + n * 1ms) }
  summary.forget_before(start + 1h)
  for _ in 0..500_000 { summary.add("ann", start + 1h) }
  check_held(summary, at_first)
}

// A change of size is a batch, so the memory is back at once.
fn check_lowering() {
  at_first = memory_left()
  var summary = Summary.new("secret", 65_536)
  for n in 0..500_000 { summary.add(u64(n).le_bytes(), start + n * 1ms) }
  for size in [16_384, 256, 3] {
    summary.resize(size)
    check_held(summary, at_first)
  }
}

// Whatever a summary went through, after its next batch its memory depends only on what's useful.
fn check_any_past(size: Int, seed: Int) {
  at_first = memory_left()
  var summary = Summary.new("secret", size), rng = random.new(seed), now = start
  for _ in 0..20 {
    burst = 1 << rng.below(17)
    most_stored = 2 * summary.sightings().size + burst
    if rng.chance(0.5) {
      add_burst(edit summary, now, burst, is_rising: rng.chance(0.5))
    } else {
      var peer = Summary.new("secret", size)
      add_burst(edit peer, now, burst, is_rising: rng.chance(0.5))
      summary.merge(peer)
    }

    if rng.chance(0.2) { summary = Summary.decode(summary.encode(), "secret") }
    now += burst * 1ms
    summary.forget_before(now - (1 << rng.below(18)) * 1ms)

    // A merge is a batch, and so are enough adds.
    if rng.chance(0.5) {
      summary.merge(Summary.new("secret", size))
    } else {
      for _ in 0..=most_stored { summary.add("ann", now) }
    }

    check_held(summary, at_first)
    _ = tasks.yield_now()
  }
}

// Adds a new hash each millisecond. If they rise with time, all of them stay useful.
fn add_burst(edit summary: Summary, from: Moment, count: Int, is_rising: Bool) {
  for n in 0..count {
    at = from + n * 1ms
    summary.add_hash(if is_rising { at.ms() } else { summary.hash("{at.ms()}") }, at)
  }
}

fn check_held(summary: Summary, left_at_first: Int) {
  held = left_at_first - memory_left()
  useful = summary.sightings().size
  if held > fixed_bytes + bytes_per_hash * useful { panic("{held} bytes for {useful} hashes") }
}
