import system { FakeLog, FakeStdout }

test "each order completes once, and the stalled one only by its retry" {
  var stdout = FakeStdout.new()
  code = with Console = edit stdout, Log = FakeLog.new() { main() }
  expect code == 0
  expect stdout.out.utf8_lossy().lines() == [
    "order 1001 is complete",
    "order 1002 is complete",
    "order 1003 timed out, so it's being retried",
    "the stalled attempt has finished after all, and the retry is still open",
    "order 1003 is complete",
  ]
}
