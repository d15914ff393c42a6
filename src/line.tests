// Fits values at x = 0, 1, 2 and so on.
fn through(ys: [F64]) -> Line {
  Line.fit(List.filled_by(ys.size, at => Point { x: F64(at), y: ys[at] }))
}

test "a fit matches one that was worked by hand" {
  line = through([1.0, 3.0, 2.0, 5.0, 4.0])
  expect line.at(0.0).is_near(1.4, 1e-12)
  expect line.slope.is_near(0.8, 1e-12)
  expect line.squares.is_near(3.6, 1e-12)
  expect line.first_reaches(9.2, 0.0).is_near(9.75, 1e-9)

  // At x = 6 the line is at 6.2, and the band adds sqrt(5 * (1/5 + 16/10)) = 3.
  expect line.first_reaches(9.2, 5.0).is_near(6.0, 1e-9)
}

test "a line that starts past the limit reaches it at once, even if it falls" {
  expect through([5.0, 4.0, 3.0]).first_reaches(4.5, 0.0) == 0.0
}

test "a level line reaches the limit only through its uncertainty" {
  line = through([1.0, 2.0, 1.0])
  expect line.first_reaches(9.0, 0.0) == F64.infinity()
  expect line.first_reaches(9.0, 1.0) < 20.0
}

test "a limit counts only if it's reached within 100 years" {
  expect through([0.0, 1.0]).first_reaches(36_524.5, 0.0).is_near(36_524.5, 1e-6)
  expect through([0.0, 1.0]).first_reaches(36_525.5, 0.0) == F64.infinity()
}

test "points at a single x promise nothing" {
  line = Line.fit([1.0, 2.0, 3.0].map(y => Point { x: 0.1, y }))
  expect line.squares == 2.0
  expect line.first_reaches(9.0, 1.0) == 0.0
}

test "more slack never gives a later crossing" (ys: [u8; 5], limit: u8, slack: u8, extra: u8) {
  line = through(ys.map(y => F64(y)))
  expect line.first_reaches(F64(limit), F64(slack) + F64(extra))
    <= line.first_reaches(F64(limit), F64(slack))
}
