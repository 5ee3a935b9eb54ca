// In a script, # is an overloaded sample, a dot is a normal one and c is a clear. It returns the
// count and the latch.
fn count_and_latch(script: Str, shortest_run: Int) -> (Int, Bool) {
  var overloads = Overloads.new(1.0, shortest_run, 0, 1)
  for step in script.bytes {
    match step {
      '#' => overloads.add(2.0)
      'c' => overloads.clear()
      else => overloads.add(0.5)
    }
  }

  (overloads.count, overloads.is_latched)
}

test count_and_latch {
  "...", 1            => (0, false)
  "#", 1              => (1, true)
  "#####.......", 1   => (1, true)
  "#.##.#", 1         => (3, true)
  "##.##.", 3         => (0, false)
  "###", 3            => (1, true)
  "#######.##.###", 3 => (2, true)
  "#.#c..", 1         => (0, false)
  "#c.#", 1           => (1, true)
  "##c##", 1          => (0, true)
  "###c#", 3          => (0, true)
  "##c#", 3           => (1, true)
}

test "a full count of overloads stays full, and doesn't panic" {
  log = EventLog.new(0, 1)
  var overloads = Overloads { level: 1.0, shortest_run: 1, log, count: Int.max_value() - 1 }
  for sample in [F32(2.0), 0.5, 2.0] {
    overloads.add(sample)
    expect overloads.count == Int.max_value() and overloads.is_latched
  }
}

test "events are exact up to the last sample number, and nothing panics beyond it" {
  last = Int.max_value() - 1
  log = EventLog.new(0, 2)
  var overloads = Overloads { level: 1.0, shortest_run: 1, log, position: last, run_start: last }
  overloads.add(2.0)
  expect overloads.event(0) == Event { start: last, length: 1, peak: 2.0, runs: 1, is_over: false }

  overloads.clear()
  for sample in [F32(0.5), 3.0] { overloads.add(sample) }
  expect overloads.worst_event() is some(event) and event.peak == 3.0 and event.runs == 2
}

fn is_overloaded(sample: F32) -> Bool {
  var overloads = Overloads.new(5.0, 1, 0, 1)
  overloads.add(sample)
  overloads.is_latched
}

test is_overloaded {
  4.999           => false
  -4.999          => false
  5.0             => true
  -5.0            => true
  F32.nan()       => true
  -F32.infinity() => true
}
