import system { FakeLog, FakeStdout }

test "the example of raising a copy prints what its comments say" {
  var stdout = FakeStdout.new()
  code = with Console = edit stdout, Log = FakeLog.new() { main() }
  expect code == 0 and stdout.out.utf8_lossy() == "4096 and 4096\n"
}

const midnight = Moment.from_seconds(1_799_280_000)  // The start of 7 January 2027.

fn Node.report(self) -> Summary { Summary.decode(@live.encode(), secret) }

// The server sees 2,000 new clients in the hour up to the moment that's returned.
fn Node.serve_hour(edit self, hour: Int) -> Moment {
  now = midnight + hour * 1h
  for n in 0..2000 { @add("client {hour}.{n}", now - n * 1800ms) }
  now
}

test "a collector can count its last 24 hours all through a raise" {
  var server = Node { live: Summary.new(secret) }, collector = Node { live: Summary.new(secret) }
  for hour in 1..=72 {
    now = server.serve_hour(hour)
    if hour == 24 { server.begin_raise(4096) }
    server.switch_if_ready(now)

    expect collector.take_report(server.report(), now) succeeds
    if server.live.size > collector.live.size and collector.larger is none {
      collector.begin_raise(4096)
    }

    collector.switch_if_ready(now)
    found = collector.live.count_since(now - 24h)
    expect F64(found.count - 2000 * min(hour, 24)).abs() <= 3.0 * found.standard_error
  }

  expect server.live.size == 4096 and collector.live.size == 4096
}
