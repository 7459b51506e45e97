import distinctsince { Comparison, Summary }

const secret = "the same on every server"  // Read a long, random one from your settings.

const monday = Moment.from_seconds(1_799_020_800)  // The start of 4 January 2027.
const tuesday = monday + 24h

// Each server has one of these, and so does the collector.
type Days {
  summaries: Map<Moment, Summary> = Map(),  // By the start of the day, in UTC.
  blank: Summary = Summary.new(secret),     // Stands for a day that has no summary.
}

type Report = List<(Moment, List<u8>)>

fn Days.add(edit self, client: Str, at: Moment) {
  @summaries.get_or_insert(at.round_down(24h), @blank).add(client, at)
}

fn Days.report(self) -> Report { @summaries.map((day, summary) => (day, summary.encode())) }

fn Days.take_report(edit self, report: Report, now: Moment) {
  for (day, encoded) in report {
    edit summary = @summaries.get_or_insert(day, @blank)
    {
      received = Summary.decode(encoded, secret)
      summary.merge_with_limits(received, earliest: day, latest: now + 1m)
    } catch reason {
      Log.line("left a server out of {day}: {reason}")
    }
  }
}

// From then on, comparing an older day is refused, so it can't pass for one with no visits.
fn Days.forget_before(edit self, first_day: Moment) {
  @summaries.retain((day, _) => day >= first_day)
  @blank.forget_before(first_day)
}

fn Days.compare(self, day: Moment, earlier_day: Moment) -> Comparison {
  later = @summaries.get(day) else @blank
  earlier = @summaries.get(earlier_day) else @blank
  later.compare_spans(day, earlier, earlier_day)
}

fn main() {
  var server = Days {}, collector = Days {}
  for client in ["ann", "bo"] { server.add(client, tuesday - 10s) }
  server.add("cy", tuesday)
  collector.take_report(server.report(), tuesday + 30s)
  server.add("bo", tuesday + 9h)
  collector.take_report(server.report(), tuesday + 9h + 1m)
  collector.forget_before(monday)

  clients = collector.compare(tuesday, monday) catch reason {
    Log.line("can't compare the days: {reason}")
    return
  }

  Console.print("returning: {clients.shared}")  // exactly 1
  Console.print("new: {clients.first_only}")    // exactly 1
  Console.print("gone: {clients.second_only}")  // exactly 1
}
