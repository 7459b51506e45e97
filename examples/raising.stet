import distinctsince { Summary }

const secret = "the same on every server"  // Read a long, random one from your settings.

const longest_span = 24h  // The longest that any server or collector needs.
const clock_margin = 1m   // How far a server's clock may be ahead of its collector's.

// A server or a collector. It asks and sends `live`, and only has `larger` during a raise.
type Node { live: Summary, larger: Summary? = none }

fn Node.begin_raise(edit self, size: Int) {
  var larger = copy @live
  larger.resize(size) catch :would_forget(since) {
    larger.forget_before(since)
    larger.resize(size)
  }

  @larger = larger
}

fn Node.add(edit self, client: Str, at: Moment) {
  if edit @larger is some(larger) { larger.add(client, at) }
  @live.add(client, at)
}

fn Node.take_report(edit self, report: Summary, now: Moment) {
  earliest = now - longest_span
  latest = now + clock_margin

  // The copy goes first, so that `live` takes in nothing that the switch would lose.
  if edit @larger is some(larger) { larger.merge_with_limits(report, earliest, latest) }
  @live.merge_with_limits(report, earliest, latest)
}

fn Node.switch_if_ready(edit self, now: Moment) {
  if @larger is some(larger) and larger.retained_since <= now - longest_span - clock_margin {
    @live = larger
    @larger = none
  }
}

fn main() {
  start = Clock.now()
  var server = Node { live: Summary.new(secret) }, collector = Node { live: Summary.new(secret) }
  for hour in 1..=72 {
    now = start + hour * 1h
    for n in 0..2000 { server.add("client {hour}.{n}", now - n * 1800ms) }
    if hour == 24 { server.begin_raise(4096) }
    server.switch_if_ready(now)

    report = Summary.decode(server.live.encode(), secret)
    collector.take_report(report, now) catch reason {
      Log.line("left a server out: {reason}")
      continue
    }

    // With several servers, wait until each has had a report accepted at the new size.
    if report.size > collector.live.size and collector.larger is none {
      collector.begin_raise(report.size)
    }

    collector.switch_if_ready(now)
  }

  Console.print("{server.live.size} and {collector.live.size}")  // 4096 and 4096
  Console.print("{collector.live.count_since(start + 48h)}")     // about 48,917 ± 732
}
