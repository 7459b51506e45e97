import distinctsince { Summary }

const secret = "the same on every server"  // Read a long, random one from your settings.

type Server { live: Summary }

data Saved { encoded: List<u8> }

fn Server.start(saved: Saved?, _now: Moment) -> Server {
  found = saved else return Server { live: Summary.new(secret) }
  Server { live: Summary.decode(found.encoded, secret) }
}

fn Server.save(self) -> Saved { Saved { encoded: @live.encode() } }

fn Server.report(self) -> List<u8> { @live.encode() }

fn Server.own_summary(self) -> Summary { @live }
