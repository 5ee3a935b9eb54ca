test "a follower covers 63% of a step in one time constant, at any sample rate" {
  rate = each(10, 1000, 48_000)
  var follower = Follower.new(1s, 2s, F64(rate))
  for _ in 0..rate { follower.add(1.0) }
  expect follower.value.is_near(0.632120559, 1e-8)

  for _ in 0..2 * rate { follower.add(0.0) }
  expect follower.value.is_near(0.632120559 * 0.367879441, 1e-8)
}

test "a follower with a time of zero follows its input exactly" {
  var follower = Follower.new(0s, 0s, 1000.0)
  for input in [0.3, 1e30, 1e-30, 0.0] {
    follower.add(input)
    expect follower.value == input
  }
}

test "silence brings a follower all the way to zero" {
  var follower = Follower.new(0s, 10ms, 1000.0)
  follower.add(1.0)
  for _ in 0..5000 { follower.add(0.0) }
  expect follower.value == 0.0
}

test "a follower moves toward its input, and not past it" (
  inputs: List<u8>,
  attack: u8,
  release: u8,
) {
  var follower = Follower.new(Duration.from_ms(attack), Duration.from_ms(release), 1000.0)
  for input in inputs {
    before = follower.value
    follower.add(F64(input))
    expect min(before, F64(input)) - 1e-12 <= follower.value <= max(before, F64(input)) + 1e-12
  }
}
