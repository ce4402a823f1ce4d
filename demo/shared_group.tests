import system { FakeLog, FakeStdout }

test "both plugins' items are in the one group, which makes the second plugin's request" {
  var stdout = FakeStdout.new()
  code = with Console = edit stdout, Log = FakeLog.new() { main() }
  expect code == 0
  expect stdout.out.utf8_lossy().lines() == ["auth, session, router"]
}
