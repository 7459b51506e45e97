import distinctsince { Summary }

const secret = "the same on every server"  // Read a long, random one from your settings.

fn main() {
  start = Clock.now()
  var live = Summary.new(secret)
  for n in 0..2000 { live.add("client 0.{n}", start - n * 1800ms) }

  var larger = copy live
  larger.resize(4096) catch :would_forget(since) {
    larger.forget_before(since)
    larger.resize(4096)
  }

  for hour in 1..=2 {
    now = start + hour * 1h
    for n in 0..2000 {
      live.add("client {hour}.{n}", now - n * 1800ms)
      larger.add("client {hour}.{n}", now - n * 1800ms)
    }

    // Go on asking and sending `live`, until the copy has the last hour.
    if larger.retained_since <= now - 1h { live = copy larger }
  }

  Console.print("{live.size}")  // 4096
}
