expect edge(0.0, 10.0, x => x * x < 2.0).is_near(2.0.sqrt(), 1e-12)
expect edge(0.0, -10.0, x => x * x < 2.0).is_near(-(2.0.sqrt()), 1e-12)

test "an edge is never overshot" (step: u16) {
  wall = F64(step) + 0.5
  expect wall - 1e-9 < edge(0.0, 70_000.0, x => x < wall) < wall
}

test "the floor of a valley is found" (step: u8) {
  floor = F64(step) / 7.0
  expect lowest(0.0, 40.0, x => (x - floor).abs()).is_near(floor, 1e-9)
}

test "the deeper of two valleys is found, though it's narrower" {
  expect lowest(0.0, 10.0, x => min(1.0 + (x - 3.0).abs(), 9.0 * (x - 9.1).abs()))
    .is_near(9.1, 1e-9)
}

expect lowest(2.0, 5.0, x => x) == 2.0
expect lowest(2.0, 5.0, x => -x) == 5.0
expect lowest(2.0, 2.0, x => x) == 2.0
