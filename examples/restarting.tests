import distinctsince { Forgotten }
import system { FakeLog, FakeStdout }
import /tests/helpers { at }

test "the example of restarting prints what its comments say" {
  var stdout = FakeStdout.new()
  code = with Console = edit stdout, Log = FakeLog.new() { main() }
  expect code == 0 and stdout.out.utf8_lossy() == "exactly 2\nrefused\nexactly 1\nexactly 2\n"
}

fn expect_report_accepted(edit collector: Summary, server: Server, now: Moment) {
  report = Summary.decode(server.report(), secret)
  expect collector.merge_with_limits(report, earliest: at(11, 0), latest: now) succeeds
}

test "a restarted server counts its past from saved bytes, or refuses to, and still reports" {
  var server = Server.start(none, at(11, 0)), collector = Summary.new(secret)
  server.live.add("ann", at(11, 10))
  saved = server.save()
  expect_report_accepted(edit collector, server, at(11, 30))

  has_bytes = each(false, true)
  server = Server.start(if has_bytes { saved } else { none }, at(11, 50))
  server.live.add("bo", at(11, 55))
  if has_bytes {
    expect "{server.own_summary().count_since(at(11, 0))}" == "exactly 2"
  } else {
    expect server.own_summary().count_since(at(11, 0)) fails Forgotten {
      retained_since: at(11, 50),
    }
  }

  expect "{server.own_summary().count_since(at(11, 50))}" == "exactly 1"
  expect_report_accepted(edit collector, server, at(11, 56))
  expect "{collector.count_since(at(11, 0))}" == "exactly 2"
}

test "the collector lacks visits that were neither saved nor sent, and the server any unsaved" {
  var server = Server.start(none, at(11, 0)), collector = Summary.new(secret)
  server.live.add("saved", at(11, 10))
  saved = server.save()
  server.live.add("only sent", at(11, 20))
  expect_report_accepted(edit collector, server, at(11, 30))
  server.live.add("neither", at(11, 40))

  server = Server.start(saved, at(11, 50))
  expect_report_accepted(edit collector, server, at(11, 56))
  expect "{server.own_summary().count_since(at(11, 0))}" == "exactly 1"
  expect "{collector.count_since(at(11, 0))}" == "exactly 2"
}

type Client = ann | bo | cy
type Step = visit(Client) | report | restart_with_bytes | restart_without_bytes

test "after any restarts, no count is too low as long as every visit was saved or sent" (
  steps: List<Step>,
) {
  var server = Server.start(none, at(11, 0)), collector = Summary.new(secret)
  var last_seen = Map<Client, Int>(), last_loss = 0
  for minute, step in steps {
    is_reporting = step is :report | :restart_without_bytes
    if is_reporting {
      expect_report_accepted(edit collector, server, at(11, minute))
    }

    match step {
      :visit(client) => {
        server.live.add(client.name, at(11, minute))
        last_seen[client] = minute
      }
      :report => {}
      :restart_with_bytes => server = Server.start(server.save(), at(11, minute))
      :restart_without_bytes => {
        server = Server.start(none, at(11, minute))
        last_loss = minute
      }
    }

    for since in 0..=minute {
      truth = last_seen.count((_, seen) => seen >= since)
      if is_reporting { expect collector.count_since(at(11, since)).count == truth }
      if since < last_loss {
        expect server.own_summary().count_since(at(11, since)) fails Forgotten { .. }
      } else {
        expect server.own_summary().count_since(at(11, since)).count == truth
      }
    }
  }
}
