import distinctsince { Summary }

const secret = "the same on every server"  // Read a long, random one from your settings.
const size = 1024                          // At least the collector's.

// `counting_since` is when `live` began empty, so it knows nothing of the time before.
type Server { live: Summary, counting_since: Moment }

// Save the two together, or a second restart would hide what the first one lost.
data Saved { encoded: List<u8>, counting_since: Moment }

fn Server.start(saved: Saved?, now: Moment) -> Server {
  found = saved else return Server { live: Summary.new(secret, size), counting_since: now }
  Server { live: Summary.decode(found.encoded, secret), counting_since: found.counting_since }
}

fn Server.save(self) -> Saved {
  Saved { encoded: @live.encode(), counting_since: @counting_since }
}

fn Server.report(self) -> List<u8> { @live.encode() }

// The server's own counts, looks back and comparisons all ask this copy, which is never sent.
fn Server.own_summary(self) -> Summary {
  var own = copy @live
  own.forget_before(@counting_since)
  own
}

fn main() {
  eleven = Moment.from_seconds(1_799_319_600)  // 11:00 on 7 January 2027.
  var server = Server.start(none, eleven)
  server.live.add("ann", eleven + 10m)
  saved = server.save()
  var collector = Summary.decode(server.report(), secret)

  // With saved bytes.
  server = Server.start(saved, eleven + 50m)
  server.live.add("bo", eleven + 55m)
  Console.print("{server.own_summary().count_since(eleven)}")  // exactly 2

  // Without them.
  server = Server.start(none, eleven + 50m)
  server.live.add("bo", eleven + 55m)
  _ = server.own_summary().count_since(eleven) catch _ { Console.print("refused") }  // refused
  Console.print("{server.own_summary().count_since(eleven + 50m)}")                  // exactly 1

  report = Summary.decode(server.report(), secret)
  collector.merge_with_limits(report, earliest: eleven, latest: eleven + 1h)
  Console.print("{collector.count_since(eleven)}")  // exactly 2
}
