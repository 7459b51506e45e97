import system { FakeLog, FakeStdout }

test "the example of raising a copy prints what its comments say" {
  var stdout = FakeStdout.new()
  code = with Console = edit stdout, Log = FakeLog.new() { main() }
  expect code == 0 and stdout.out.utf8_lossy() == "4096 and 4096\n"
}
