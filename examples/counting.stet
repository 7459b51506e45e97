import distinctsince { Summary }
import settings

fn main() {
  // Use one long, random secret on every server. Whoever knows it can inflate the counts.
  secret = settings.secret("CLIENTS_SECRET") else panic("set CLIENTS_SECRET")
  var here = Summary.new(secret.expose()), there = Summary.new(secret.expose())

  now = Clock.now()
  here.add("ann", now - 40m)
  here.add("bo", now - 5m)
  there.add("bo", now - 10s)

  // Without limits, one server whose clock is wrong could spoil this summary for good.
  // `earliest` has to reach as far back as you'll ever ask, which here is an hour.
  received = Summary.decode(there.encode(), secret.expose())
  here.merge_with_limits(received, earliest: now - 1h, latest: now + 1m) catch reason {
    Log.line("left a server out: {reason}")
  }

  Console.print("{here.count_since(now - 1m)}")                                     // exactly 1
  Console.print("{here.count_since(now - 1h)}")                                     // exactly 2
  if here.look_back_for(2) is some(reach) { Console.print("{now - reach.since}") }  // 2400s
}
