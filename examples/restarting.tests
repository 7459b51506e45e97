import distinctsince { Forgotten }

// Minutes past 11:00 on 7 January 2027.
fn at(minute: Int) -> Moment { Moment.from_seconds(1_799_280_000) + 11h + minute * 1m }

fn expect_report_accepted(edit collector: Summary, server: Server, now: Moment) {
  report = Summary.decode(server.report(), secret)
  expect collector.merge_with_limits(report, earliest: at(0), latest: now) succeeds
}

test "a restarted server counts its past from saved bytes, or refuses to, and still reports" {
  var server = Server.start(none, at(0)), collector = Summary.new(secret)
  server.live.add("ann", at(10))
  saved = server.save()
  expect_report_accepted(edit collector, server, at(30))

  has_bytes = each(false, true)
  server = Server.start(if has_bytes { saved } else { none }, at(50))
  server.live.add("bo", at(55))
  if has_bytes {
    expect "{server.own_summary().count_since(at(0))}" == "exactly 2"
  } else {
    expect server.own_summary().count_since(at(0)) fails Forgotten { retained_since: at(50) }
  }

  expect "{server.own_summary().count_since(at(50))}" == "exactly 1"
  expect_report_accepted(edit collector, server, at(56))
  expect "{collector.count_since(at(0))}" == "exactly 2"
}
