import system { FakeLog, FakeStdout }

test "the snag shows until it's cleared, and the time at rest isn't averaged" {
  var stdout = FakeStdout.new()
  code = with Console = edit stdout, Log = FakeLog.new() { main() }
  expect code == 0

  printed = stdout.out.utf8_lossy()
  expect printed.count("OVERLOAD x1") == 14  // From 2.75s to 6.00s.

  // It runs in 11 stretches, or 4.4s: 0.3s at a power of 162, 3.99s at 50 and 0.01s at 392.
  expect printed.ends_with("While it ran, the motor drew 7.6 A rms.\n")
}
