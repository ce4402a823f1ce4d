import system { FakeLog, FakeStdout }

test "metrics comes second, and auth is first only in its group" {
  var stdout = FakeStdout.new()
  code = with Console = edit stdout, Log = FakeLog.new() { main() }
  expect code == 0
  expect stdout.out.utf8_lossy().lines() == [
    "tracing, metrics, auth, router, errors",
    "dropped: metrics first (priority 5) conflicts with tracing first (priority 9), which puts tracing before metrics",
  ]
}
