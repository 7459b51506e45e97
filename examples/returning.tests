import system { FakeLog, FakeStdout }

test "the example of new and returning clients prints what its comments say" {
  var stdout = FakeStdout.new()
  with Console = edit stdout, Log = FakeLog.new() { main() }
  expect stdout.out.utf8_lossy() == "returning: exactly 1\nnew: exactly 2\ngone: exactly 2\n"
}

// How many of Tuesday's clients are returning and new, and how many of Monday's are gone.
fn Days.exact_parts(self) -> List<Int> {
  found = @compare(tuesday, monday)
  parts = [found.shared, found.first_only, found.second_only]
  expect parts.all(part => part.is_exact)
  parts.map(part => part.count)
}

test "a visit on Monday counts for Monday, though it's reported on Tuesday" {
  var server = Days {}, collector = Days {}
  for client in ["ann", "bo"] { server.add(client, tuesday - 10s) }
  collector.save_at_midnight()
  server.add("cy", tuesday)
  collector.take_report(server.report(), tuesday + 30s)
  server.add("bo", tuesday + 9h)
  collector.take_report(server.report(), tuesday + 9h + 1m)
  expect collector.exact_parts() == [1, 1, 1]
}

test "a client whose only visit is in Tuesday's first second is new" {
  var days = Days {}
  days.add("ann", monday + 9h)
  days.add("cy", tuesday + 500ms)
  days.save_at_midnight()  // A second late.
  expect days.exact_parts() == [0, 1, 1]
}
