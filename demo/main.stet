// Two servers each summarize an hour of visits. East also collects the other servers' reports, and
// an operator then asks it about spans that nobody chose beforehand.
import distinctsince { Summary }
import random

// A real program would read a long, random secret from its settings.
const secret = "the same on every server"

type Server = east | west

// A real server wouldn't keep these. The demo does, to show how good the estimates are.
data Visit { server: Server, client: Int, at: Moment }

fn main() {
  now = Clock.now()
  visits = hour_of_visits(now)

  var east = summarize(visits, :east)
  show_a_wrong_clock(edit east, now)
  take_report(edit east, "West", summarize(visits, :west).encode(), now)
  east.forget_before(now - 1h)

  show_counts(east, visits, now)
  show_returning_clients(east, visits, now)
  show_a_forgotten_span(east, now)
}

// North's clock is a day ahead, so its clients would count in every span until tomorrow.
fn show_a_wrong_clock(edit collector: Summary, now: Moment) {
  var north = Summary.new(secret)
  for n in 0..500 { north.add("visitor {n}", now + 24h) }
  take_report(edit collector, "North", north.encode(), now)
}

fn take_report(edit collector: Summary, sender: Str, message: [u8], now: Moment) {
  Console.print("{sender} sends {message.size.with_commas()} bytes.")
  received = Summary.decode(message, secret)
  collector.merge_with_limits(received, earliest: now - 1h, latest: now + 1m) catch reason {
    Console.print("{sender} is left out: {reason}.")
  }
}

fn show_counts(collector: Summary, visits: [Visit], now: Moment) {
  for minutes in [1, 5, 20, 60] {
    since = now - minutes * 1m
    found = collector.count_since(since)
    truth = clients_of(visits.filter(visit => visit.at >= since)).size
    Console.print("Last {minutes} min: {found} (really {truth.with_commas()})")
  }

  if collector.look_back_for(10_000) is some(reach) {
    Console.print("10,000 clients takes about {(now - reach.since) / 1m} min.")
  }
}

// The collector only knows when a client was last seen. So each server also has a summary of just
// the visits before the last 20 minutes, which knows who had come by then.
fn show_returning_clients(collector: Summary, visits: [Visit], now: Moment) {
  boundary = now - 20m

  // A visit's own time decides whether it's in there, so it doesn't matter that West's summary only
  // arrives now, 20 minutes after its last visit.
  earlier_visits = visits.filter(visit => visit.at < boundary)
  var earlier = summarize(earlier_visits, :east)
  received = Summary.decode(summarize(earlier_visits, :west).encode(), secret)
  earlier.merge_with_limits(received, earliest: now - 1h, latest: boundary)
  clients = collector.compare_spans(boundary, earlier, now - 1h)

  came_earlier = clients_of(earlier_visits)
  came_lately = clients_of(visits.filter(visit => visit.at >= boundary))
  returning = came_lately.count(client => came_earlier.has(client))
  new = came_lately.size - returning
  gone = came_earlier.size - returning
  Console.print("The last 20 min against the 40 before:")
  Console.print("  Returning: {clients.shared} (really {returning.with_commas()})")
  Console.print("  New: {clients.first_only} (really {new.with_commas()})")
  Console.print("  Gone: {clients.second_only} (really {gone.with_commas()})")
}

fn show_a_forgotten_span(collector: Summary, now: Moment) {
  _ = collector.count_since(now - 2h) catch _ {
    Console.print("The last two hours are no longer retained.")
  }
}

fn hour_of_visits(now: Moment) -> List<Visit> {
  var rng = random.new(1), visits = List<Visit>()
  for age in reverse 0..36_000 {
    client = rng.below(40_000)
    server: Server = if rng.chance(0.5) { :east } else { :west }
    visits.push(Visit { server, client, at: now - age * 100ms })
  }

  visits
}

fn summarize(visits: [Visit], server: Server) -> Summary {
  var summary = Summary.new(secret)
  for visit in visits {
    if visit.server == server { summary.add("client {visit.client}", visit.at) }
  }

  summary
}

fn clients_of(visits: [Visit]) -> Set<Int> { Set.of(visits.map(visit => visit.client)) }
