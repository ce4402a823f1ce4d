import system { FakeLog, FakeStdout }

test "logging can't go between the session and auth" {
  var stdout = FakeStdout.new()
  code = with Console = edit stdout, Log = FakeLog.new() { main() }
  expect code == 0
  expect stdout.out.utf8_lossy().lines() == [
    "logging, session, auth, router",
    "dropped: logging after auth (priority 1) conflicts with logging before session (priority 10), which puts logging before security",
  ]
}
