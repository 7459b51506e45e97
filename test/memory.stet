// Measures the heap that a summary really holds. The claims count its sightings, and can't see the
// spare room in a list.
import distinctsince { Summary }
import runtime
import tasks

const start = Moment.from_seconds(1_800_000_000)

// Enough for the smallest batch, and for what the runtime keeps.
const fixed_bytes = 16 << 10

fn main() {
  // The runtime keeps count of a task's memory if it has a limit.
  tasks.isolated(limits: tasks.Limits { memory: 1 << 30 }, () => check_a_quiet_spell())
}

fn memory_left() -> Int { runtime.read(:memory_left) else panic("there's a limit") }

fn check_a_quiet_spell() {
  at_first = memory_left()
  var summary = Summary.new("secret", 16_384)
  for n in 0..500_000 { summary.add(u64(n).le_bytes(), start + n * 1ms) }
  summary.forget_before(start + 1h)
  for _ in 0..500_000 { summary.add("ann", start + 1h) }

  held = at_first - memory_left()
  if held > fixed_bytes {
    panic("{summary.sightings().size} useful hash holds {held} bytes")
  }
}
