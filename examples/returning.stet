import distinctsince { Comparison, Summary }

const secret = "the same on every server"  // Read a long, random one from your settings.

const monday = Moment.from_seconds(1_799_020_800)  // The start of 4 January 2027.
const tuesday = monday + 24h

type Days { live: Summary = Summary.new(secret), saved: List<u8> = [] }

fn Days.add(edit self, client: Str, at: Moment) { @live.add(client, at) }

fn Days.save_at_midnight(edit self) { @saved = @live.encode() }

fn Days.report(self) -> List<u8> { @live.encode() }

fn Days.take_report(edit self, report: [u8], now: Moment) {
  @live.merge_with_limits(Summary.decode(report, secret), earliest: monday, latest: now + 1m)
}

fn Days.compare(self, day: Moment, earlier_day: Moment) -> Comparison {
  @live.compare_spans(day, Summary.decode(@saved, secret), earlier_day)
}

fn main() {
  var days = Days {}
  for client in ["ann", "bo", "cy"] { days.add(client, monday + 9h) }
  days.save_at_midnight()
  for client in ["bo", "dee", "eve"] { days.add(client, tuesday + 9h) }

  clients = days.compare(tuesday, monday) catch reason {
    Log.line("can't compare the days: {reason}")
    return
  }

  Console.print("returning: {clients.shared}")  // exactly 1
  Console.print("new: {clients.first_only}")    // exactly 2
  Console.print("gone: {clients.second_only}")  // exactly 2
}
