import distinctsince { Summary }

const secret = "the same on every server"  // Read a long, random one from your settings.

fn main() {
  monday = Moment.from_seconds(1_799_020_800)
  tuesday = monday + 24h

  var live = Summary.new(secret)
  for client in ["ann", "bo", "cy"] { live.add(client, monday + 9h) }
  saved = live.encode()  // At midnight.
  for client in ["bo", "dee", "eve"] { live.add(client, tuesday + 9h) }

  clients = live.compare_spans(tuesday, Summary.decode(saved, secret), monday) catch reason {
    Log.line("can't compare the days: {reason}")
    return
  }

  Console.print("returning: {clients.shared}")  // exactly 1
  Console.print("new: {clients.first_only}")    // exactly 2
  Console.print("gone: {clients.second_only}")  // exactly 2
}
