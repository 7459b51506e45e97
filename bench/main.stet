// Times a summary on a stream of different items, of which one arrives every 100 microseconds.
import distinctsince { Summary }

const item_count = 20_000_000
const query_count = 100

fn main() {
  // Times of the present day take more bytes to encode than those near 1970.
  start = Moment.from_seconds(1_800_000_000)
  end = start + item_count * 100us
  for size in [256, 1024, 16_384] {
    var summary = Summary.new("secret", size), timer = Clock.monotonic()
    for n in 0..item_count { summary.add(u64(n).le_bytes(), start + n * 100us) }
    add_ns = (Clock.monotonic() - timer).micros() * 1000 / item_count
    Console.print("size {size}: {summary.count_since(start)} of {item_count.with_commas()}")
    Console.print("  add: {add_ns} ns")

    timer = Clock.monotonic()
    var total = 0
    for n in 0..query_count {
      total += summary.count_since(start + (end - start) / query_count * n).count
    }

    Console.print("  count_since: {(Clock.monotonic() - timer) / query_count} (total {total})")

    // Each span is set against one that's a little shorter, so their sketches differ here and
    // there.
    timer = Clock.monotonic()
    total = 0
    for n in 0..query_count {
      since = start + (end - start) / query_count * n
      total += summary.compare_spans(since, summary, since + (end - since) / 4).shared.count
    }

    Console.print("  compare_spans: {(Clock.monotonic() - timer) / query_count} (total {total})")

    timer = Clock.monotonic()
    reach = summary.look_back_for(100_000) else panic("there are far more")
    Console.print("  look_back_for: {Clock.monotonic() - timer} (back {end - reach.since})")

    time_resizing(summary)

    timer = Clock.monotonic()
    encoded = summary.encode()
    summary.merge(Summary.decode(encoded, "secret"))
    Console.print("  encode, decode and merge: {Clock.monotonic() - timer}")
    Console.print("  {summary.sightings().size} hashes in {encoded.size} bytes")
  }
}

// Sets a change of size against a merge. Each is done to a copy, which isn't timed. A raise's time
// includes being refused, forgetting and raising again.
fn time_resizing(summary: Summary) {
  var merged = copy summary, timer = Clock.monotonic()
  merged.merge(summary)
  Console.print("  merge: {Clock.monotonic() - timer}")

  for size in [summary.size / 4, summary.size * 4] {
    var resized = copy summary
    timer = Clock.monotonic()
    resized.resize(size) catch :would_forget(since) {
      resized.forget_before(since)
      resized.resize(size)
    }

    Console.print("  resize to {resized.size}: {Clock.monotonic() - timer}")
  }
}
