// Two servers each summarize an hour of requests. One sends its summary to the other, which refuses
// a third whose clock is wrong. An operator then asks about spans that nobody chose beforehand.
import distinctsince { Summary }
import random

// A real program would read a long, random secret from its settings.
const secret = "the same on every server"

fn main() {
  now = Clock.now()
  var east = Summary.new(secret), west = Summary.new(secret)

  // This is only kept to show how good the estimates are.
  var last_seen = Map<Text, Moment>(), rng = random.new(1)
  for age in reverse 0..36_000 {
    at = now - age * 100ms
    client = "client {rng.below(40_000)}"
    if rng.chance(0.5) { east.add(client, at) } else { west.add(client, at) }
    last_seen[client] = at
  }

  // North's clock is a day ahead, so its clients would count in every span until tomorrow.
  var north = Summary.new(secret)
  for n in 0..500 { north.add("visitor {n}", now + 24h) }

  for (server, message) in [("North", north.encode()), ("West", west.encode())] {
    Console.print("{server} sends {message.size.with_commas()} bytes.")
    other = Summary.decode(message, secret)
    east.merge_with_limits(other, earliest: now - 1h, latest: now + 1m) catch reason {
      Console.print("{server} is left out: {reason}.")
    }
  }

  east.forget_before(now - 1h)

  for minutes in [1, 5, 20, 60] {
    since = now - minutes * 1m
    truth = last_seen.count((_, at) => at >= since)
    Console.print("Last {minutes} min: {east.count_since(since)} (really {truth.with_commas()})")
  }

  if east.look_back_for(10_000) is some(reach) {
    Console.print("10,000 clients takes about {(now - reach.since) / 1m} min.")
  }

  _ = east.count_since(now - 2h) catch _ {
    Console.print("The last two hours are no longer retained.")
  }
}
