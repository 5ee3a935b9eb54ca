import system { FakeLog, FakeStdout }

fn run_demo() -> Text {
  var stdout = FakeStdout.new()
  code = with Console = edit stdout, Log = FakeLog.new() { main() }
  expect code == 0

  stdout.out.utf8_lossy()
}

test "the snag is reported as one event" {
  // The current is over 25 A from sample 5,208 to 5,212.
  expect run_demo().lines().filter(line => line.starts_with("An overload"))
    == ["An overload at 2.604s lasted 2.5 ms and reached 28.0 A."]
}

test "the snag shows until it's cleared, and the time at rest isn't averaged" {
  printed = run_demo()
  expect printed.count("OVERLOAD x1") == 14  // From 2.75s to 6.00s.

  // It runs in 11 stretches, or 4.4s: 0.3s at a power of 162, 3.99s at 50 and 0.01s at 392.
  expect printed.ends_with("While it ran, the motor drew 7.6 A rms.\n")
}
