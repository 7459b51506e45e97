import system { FakeEnv, FakeLog, FakeStdout }

test "the example of counting prints what its comments say" {
  var stdout = FakeStdout.new()
  env = FakeEnv { vars: Map.of_pairs([("CLIENTS_SECRET", "secret")]) }
  code = with Console = edit stdout, Env = env, Log = FakeLog.new() { main() }
  expect code == 0 and stdout.out.utf8_lossy() == "exactly 1\nexactly 2\n2400s\n"
}
