import system { FakeLog, FakeStdout }

test "the first order that fails is reproduced from its number" {
  var stdout = FakeStdout.new()
  code = with Console = edit stdout, Log = FakeLog.new() { main() }
  expect code == 0
  printed = stdout.out.utf8_lossy()
  expect printed.contains("Worker 0 has 787 from 0: order 4 fails\n")
  expect printed.contains("Order 4 is: close close close close flush open open open open flush\n")
}
