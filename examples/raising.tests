import system { FakeLog, FakeStdout }
import /tests/helpers { midnight }

test "the example of raising a copy prints what its comments say" {
  var stdout = FakeStdout.new()
  code = with Console = edit stdout, Log = FakeLog.new() { main() }
  expect code == 0 and stdout.out.utf8_lossy() == "4096 and 4096\nabout 48,917 ± 732\n"
}

fn Node.report(self) -> Summary { Summary.decode(@live.encode(), secret) }

// The server sees this many new clients in the hour up to the moment that's returned.
fn Node.serve_hour(edit self, hour: Int, clients: Int = 2000) -> Moment {
  now = midnight + hour * 1h
  for n in 0..clients { @add("client {hour}.{n}", now - n * 1h / clients) }
  now
}

test "a collector can count its last 24 hours all through a raise" {
  var server = Node { live: Summary.new(secret) }, collector = Node { live: Summary.new(secret) }
  for hour in 1..=72 {
    now = server.serve_hour(hour)
    if hour == 24 { server.begin_raise(4096) }
    server.switch_if_ready(now)

    expect collector.take_report(server.report(), now) succeeds
    if server.live.size > collector.live.size and collector.larger is none {
      collector.begin_raise(4096)
    }

    collector.switch_if_ready(now)
    found = collector.live.count_since(now - 24h)
    expect F64(found.count - 2000 * min(hour, 24)).abs() <= 3.0 * found.standard_error
  }

  expect server.live.size == 4096 and collector.live.size == 4096
}

test "raising a copy, on the server and then on the collector, never loses the last 3,000 clients" {
  // That many come in a day, so only the new size counts them exactly.
  clients = 3000 / 24
  var server = Node { live: Summary.new(secret) }, collector = copy server, unraised = copy server
  for hour in 1..=64 {
    now = server.serve_hour(hour, clients)
    _ = unraised.serve_hour(hour, clients)
    if hour == 40 { server.begin_raise(4096) }
    server.switch_if_ready(now)
    collector.take_report(server.report(), now)
    expect collector.live.count_since(now - 24h) == unraised.live.count_since(now - 24h)
  }

  collector.begin_raise(4096)
  for hour in 65..=88 {
    now = server.serve_hour(hour, clients)
    collector.take_report(server.report(), now)
    collector.switch_if_ready(now)
    expect collector.live.count_since(now - 24h) succeeds
  }

  expect "{collector.live.count_since(midnight + 64h + 1us)}" == "exactly 3,000"
}

test "a server that switches after an hour is turned away until it has a day again" {
  var server = Node { live: Summary.new(secret) }, collector = Node { live: Summary.new(secret) }
  for hour in 1..=48 {
    now = server.serve_hour(hour)
    if hour == 24 { server.begin_raise(4096) }
    if hour == 25 {
      server.live = server.larger.take() else panic("the raise has begun")
    }

    if 25 <= hour < 48 {
      before = collector.live.count_since(now - 24h)
      expect collector.take_report(server.report(), now) fails :forgot_too_much(_)
      expect collector.live.count_since(now - 24h) == before
    } else {
      expect collector.take_report(server.report(), now) succeeds
    }
  }
}

test "once a collector has begun its raise, it takes nothing from a report of the old size" {
  var server = Node { live: Summary.new(secret) }, collector = Node { live: Summary.new(secret) }
  server.add("ann", midnight)
  collector.begin_raise(4096)
  expect collector.take_report(server.report(), midnight) fails :smaller_size
  expect collector.live.sightings().is_empty()
}

type ClientsPerHour = Int where 0 <= it <= 12
type Hours = Int where 1 <= it <= 4

table ClockError | ahead_by: Duration {
  slow           | -1m
  right          | 0s
  fast           | 1m
}

data DrawnServer {
  clients_per_hour: ClientsPerHour,
  clock: ClockError,
  reports_every: Hours,
  begins_after: Hours,
}

type DrawnServers = List<DrawnServer> where 1 <= it.size <= 3

test "whatever its servers' traffic and timing, a raise costs a collector nothing of its day" (
  drawn: DrawnServers,
) {
  var collector = Node { live: Summary.new(secret, 4) }
  var servers = List.filled(drawn.size, collector), reported_sizes = List.filled(drawn.size, 4)

  // This is given each visit once it has been reported, and has the new size all along.
  var whole = Summary.new(secret, 16), unreported = List.filled(drawn.size, whole)

  // After a day, it takes up to 4 hours to begin, 25 to switch, 3 to report and 25 to switch.
  for hour in 1..=81 {
    now = midnight + hour * 1h
    for index, plan in drawn {
      edit server = servers[index]
      own_time = now + plan.clock.ahead_by
      for n in 0..plan.clients_per_hour {
        server.add("client {index}.{hour}.{n}", own_time - n * 1s)
        unreported[index].add("client {index}.{hour}.{n}", own_time - n * 1s)
      }

      if hour == 24 + plan.begins_after { server.begin_raise(16) }
      server.switch_if_ready(own_time)
      expect server.live.count_since(own_time - 24h) succeeds

      if hour % plan.reports_every == 0 {
        expect collector.take_report(server.report(), now) succeeds
        reported_sizes[index] = server.live.size
        whole.merge(replace(edit unreported[index], Summary.new(secret, 16)))
      }
    }

    if reported_sizes.all(size => size > collector.live.size) and collector.larger is none {
      collector.begin_raise(16)
    }

    collector.switch_if_ready(now)
    expect collector.live.smallest_hashes(now - 24h)
      == whole.smallest_hashes(now - 24h).first_items(collector.live.size)
  }

  expect collector.live.size == 16 and servers.all(server => server.live.size == 16)
}
