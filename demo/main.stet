// Two servers each summarize an hour of requests. One sends its summary to the other, which refuses
// a third whose clock is wrong. An operator then asks about spans that nobody chose beforehand,
// and tells the new clients of the last 20 minutes from returning ones.
import distinctsince { Summary }
import random

// A real program would read a long, random secret from its settings.
const secret = "the same on every server"

fn main() {
  now = Clock.now()
  var east = Summary.new(secret), west = Summary.new(secret)

  // Each server also has a summary of just the visits before the last 20 minutes. A visit's own
  // time decides whether it's in there, so it doesn't matter how late it's recorded or sent.
  boundary = now - 20m
  var east_earlier = Summary.new(secret), west_earlier = Summary.new(secret)

  // These are only kept to show how good the estimates are.
  var last_seen = Map<Text, Moment>(), seen_earlier = Set<Text>()

  var rng = random.new(1)
  for age in reverse 0..36_000 {
    at = now - age * 100ms
    client = "client {rng.below(40_000)}"
    if rng.chance(0.5) {
      east.add(client, at)
      if at < boundary { east_earlier.add(client, at) }
    } else {
      west.add(client, at)
      if at < boundary { west_earlier.add(client, at) }
    }

    last_seen[client] = at
    if at < boundary { seen_earlier.add(client) }
  }

  // North's clock is a day ahead, so its clients would count in every span until tomorrow.
  var north = Summary.new(secret)
  for n in 0..500 { north.add("visitor {n}", now + 24h) }

  for (server, message) in [("North", north.encode()), ("West", west.encode())] {
    Console.print("{server} sends {message.size.with_commas()} bytes.")
    other = Summary.decode(message, secret)
    east.merge_with_limits(other, earliest: now - 1h, latest: now + 1m) catch reason {
      Console.print("{server} is left out: {reason}.")
    }
  }

  east.forget_before(now - 1h)

  for minutes in [1, 5, 20, 60] {
    since = now - minutes * 1m
    truth = last_seen.count((_, at) => at >= since)
    Console.print("Last {minutes} min: {east.count_since(since)} (really {truth.with_commas()})")
  }

  if east.look_back_for(10_000) is some(reach) {
    Console.print("10,000 clients takes about {(now - reach.since) / 1m} min.")
  }

  // The live summary only knows when a client was last seen. The earlier ones know who had come
  // before, though West's only arrives now, 20 minutes after its last visit.
  received = Summary.decode(west_earlier.encode(), secret)
  east_earlier.merge_with_limits(received, earliest: now - 1h, latest: boundary)
  clients = east.compare_spans(boundary, east_earlier, now - 1h)
  returning = last_seen.count((client, at) => at >= boundary and seen_earlier.has(client))
  new = last_seen.size - seen_earlier.size
  gone = seen_earlier.size - returning
  Console.print("The last 20 min against the 40 before:")
  Console.print("  Returning: {clients.shared} (really {returning.with_commas()})")
  Console.print("  New: {clients.first_only} (really {new.with_commas()})")
  Console.print("  Gone: {clients.second_only} (really {gone.with_commas()})")

  _ = east.count_since(now - 2h) catch _ {
    Console.print("The last two hours are no longer retained.")
  }
}
