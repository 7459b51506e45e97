import system { FakeLog, FakeStdout }

test "the example of new and returning clients prints what its comments say" {
  var stdout = FakeStdout.new()
  with Console = edit stdout, Log = FakeLog.new() { main() }
  expect stdout.out.utf8_lossy() == "returning: exactly 1\nnew: exactly 2\ngone: exactly 2\n"
}
