import distinctsince { Forgotten }
import system { FakeLog, FakeStdout }

test "the example of restarting prints what its comments say" {
  var stdout = FakeStdout.new()
  code = with Console = edit stdout, Log = FakeLog.new() { main() }
  expect code == 0 and stdout.out.utf8_lossy() == "exactly 2\nrefused\nexactly 1\nexactly 2\n"
}

// Minutes past 11:00 on 7 January 2027.
fn at(minute: Int) -> Moment { Moment.from_seconds(1_799_280_000) + 11h + minute * 1m }

fn expect_report_accepted(edit collector: Summary, server: Server, now: Moment) {
  report = Summary.decode(server.report(), secret)
  expect collector.merge_with_limits(report, earliest: at(0), latest: now) succeeds
}

test "a restarted server counts its past from saved bytes, or refuses to, and still reports" {
  var server = Server.start(none, at(0)), collector = Summary.new(secret)
  server.live.add("ann", at(10))
  saved = server.save()
  expect_report_accepted(edit collector, server, at(30))

  has_bytes = each(false, true)
  server = Server.start(if has_bytes { saved } else { none }, at(50))
  server.live.add("bo", at(55))
  if has_bytes {
    expect "{server.own_summary().count_since(at(0))}" == "exactly 2"
  } else {
    expect server.own_summary().count_since(at(0)) fails Forgotten { retained_since: at(50) }
  }

  expect "{server.own_summary().count_since(at(50))}" == "exactly 1"
  expect_report_accepted(edit collector, server, at(56))
  expect "{collector.count_since(at(0))}" == "exactly 2"
}

test "the collector lacks visits that were neither saved nor sent, and the server any unsaved" {
  var server = Server.start(none, at(0)), collector = Summary.new(secret)
  server.live.add("saved", at(10))
  saved = server.save()
  server.live.add("only sent", at(20))
  expect_report_accepted(edit collector, server, at(30))
  server.live.add("neither", at(40))

  server = Server.start(saved, at(50))
  expect_report_accepted(edit collector, server, at(56))
  expect "{server.own_summary().count_since(at(0))}" == "exactly 1"
  expect "{collector.count_since(at(0))}" == "exactly 2"
}

type Client = ann | bo | cy
type Step = visit(Client) | report | restart_with_bytes | restart_without_bytes

test "after any restarts, no count is too low as long as every visit was saved or sent" (
  steps: List<Step>,
) {
  var server = Server.start(none, at(0)), collector = Summary.new(secret)
  var last_seen = Map<Client, Int>(), last_loss = 0
  for minute, step in steps {
    is_reporting = step is :report | :restart_without_bytes
    if is_reporting { expect_report_accepted(edit collector, server, at(minute)) }

    match step {
      :visit(client) => {
        server.live.add(client.name, at(minute))
        last_seen[client] = minute
      }
      :report => {}
      :restart_with_bytes => server = Server.start(server.save(), at(minute))
      :restart_without_bytes => {
        server = Server.start(none, at(minute))
        last_loss = minute
      }
    }

    for since in 0..=minute {
      truth = last_seen.count((_, seen) => seen >= since)
      if is_reporting { expect collector.count_since(at(since)).count == truth }
      if since < last_loss {
        expect server.own_summary().count_since(at(since)) fails Forgotten { .. }
      } else {
        expect server.own_summary().count_since(at(since)).count == truth
      }
    }
  }
}
