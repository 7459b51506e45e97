import system { FakeLog, FakeStdout }

test "the merged summary answers the operator's questions" {
  var stdout = FakeStdout.new()
  code = with Console = edit stdout, Log = FakeLog.new() { main() }
  expect code == 0

  now = Clock.now.calls[0].result else panic("the demo reads the clock")
  expect stdout.out.utf8_lossy() == """
    North sends 8,537 bytes.
    North is left out: the other summary is too far ahead, with a time of {now + 24h}.
    West sends 63,134 bytes.
    Last 1 min: exactly 598 (really 598)
    Last 5 min: about 2,928 ± 74 (really 2,898)
    Last 20 min: about 10,386 ± 308 (really 10,317)
    Last 60 min: about 25,143 ± 770 (really 23,751)
    10,000 clients takes about 19 min.
    The last 20 min against the 40 before:
      Returning: about 5,065 ± 255 (really 4,663)
      New: about 5,321 ± 259 (really 5,654)
      Gone: about 13,874 ± 636 (really 13,434)
    The last two hours are no longer retained.

    """
}
