import system { FakeLog, FakeStdout }
import /tests/helpers { exact_counts }

test "the example of new and returning clients prints what its comments say" {
  var stdout = FakeStdout.new()
  with Console = edit stdout, Log = FakeLog.new() { main() }
  expect stdout.out.utf8_lossy() == "returning: exactly 1\nnew: exactly 1\ngone: exactly 1\n"
}

// How many of Tuesday's clients are returning and new, and how many of Monday's are gone.
fn Days.exact_parts(self) -> List<Int> { exact_counts(@compare(tuesday, monday)) }

test "a visit on Monday counts for Monday, though it's reported on Tuesday" {
  var server = Days {}, collector = Days {}
  for client in ["ann", "bo"] { server.add(client, tuesday - 10s) }
  server.add("cy", tuesday)
  collector.take_report(server.report(), tuesday + 30s)
  server.add("bo", tuesday + 9h)
  collector.take_report(server.report(), tuesday + 9h + 1m)
  expect collector.exact_parts() == [1, 1, 1]
}

test "the same four visits give the same answer in any order, with one report at the end" {
  var visits: List<(Str, Moment)> = [
    ("ann", tuesday - 10s),
    ("bo", tuesday - 10s),
    ("cy", tuesday),
    ("bo", tuesday + 9h),
  ]
  var server = Days {}, collector = Days {}
  for index in [each(0..4), each(0..3), each(0..2), 0] {
    (client, at) = visits.remove(index)
    server.add(client, at)
  }

  collector.take_report(server.report(), tuesday + 9h + 1m)
  expect collector.exact_parts() == [1, 1, 1]
}

test "a day that a server forgot is refused there, and its collector still has it" {
  var server = Days {}, collector = Days {}
  server.add("ann", monday)
  collector.take_report(server.report(), tuesday)
  server.forget_before(tuesday)
  if each(false, true) { server.add("ann", monday + 1h) }
  server.add("bo", tuesday)
  expect server.compare(tuesday, monday) fails :second_forgotten(_)

  collector.take_report(server.report(), tuesday)
  expect collector.exact_parts() == [0, 1, 1]
}

test "a client whose only visit is in Tuesday's first second is new" {
  var days = Days {}
  days.add("ann", monday + 9h)
  days.add("cy", tuesday + 500ms)
  expect days.exact_parts() == [0, 1, 1]
}

type Client = ann | bo | cy | dee
type Server = east | west

table When           | after_monday_starts: Duration {
  end_of_sunday      | -1us
  start_of_monday    | 0s
  end_of_monday      | 24h - 1us
  start_of_tuesday   | 24h
  end_of_tuesday     | 48h - 1us
  start_of_wednesday | 48h
}

type Step = visit(Server, Client, When) | report(Server)

test "only the times of visits matter, however late they're recorded and reported" (
  steps: List<Step>,
) {
  now = tuesday + 48h
  var servers = [Days {}, Days {}], collector = Days {}
  var on_monday = Set<Client>(), on_tuesday = Set<Client>()
  for step in steps + [:report(:east), :report(:west)] {
    match step {
      :visit(server, client, when) => {
        servers[Int(server)].add(client.name, monday + when.after_monday_starts)
        if when is :start_of_monday | :end_of_monday { on_monday.add(client) }
        if when is :start_of_tuesday | :end_of_tuesday { on_tuesday.add(client) }
      }
      :report(server) => collector.take_report(servers[Int(server)].report(), now)
    }
  }

  returning = on_tuesday.intersection(on_monday).size
  expect collector.exact_parts()
    == [returning, on_tuesday.size - returning, on_monday.size - returning]
}
