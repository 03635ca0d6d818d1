import system { FakeLog, FakeStdout }

test "an order that fails in a sample is reproduced from its index" {
  var stdout = FakeStdout.new()
  code = with Console = edit stdout, Log = FakeLog.new() { main() }
  expect code == 0
  printed = stdout.out.utf8_lossy()
  expect printed.contains("Worker 0: position 9 fails\nWorker 1: position 94 fails\n")
  expect printed.contains("Fails again: true\n")
}
