import system { FakeLog, FakeStdout }

test "the demo prints the readings that survive, and why the merger waits" {
  var stdout = FakeStdout.new()
  code = with Console = edit stdout, Log = FakeLog.new() { main() }
  expect code == 0

  printed = stdout.out.utf8_lossy()
  expect printed.starts_with("time 1, power 340\ntime 2, power 505\nafter 9 cycles\n")
  expect printed.contains("\n  waiting: compare (west is empty)\n  waiting: finish (")
  expect printed.contains("arrives.\ntime 5, power 100\ntime 6, power 910\nend\nafter 24 cycles\n")
  expect printed.contains("after 24 cycles\nverdict: waiting for the caller\n")
}
