import ./trial { Amount }

// Two samples on either side of `staleness`, which add 0.12 to the squares.
fn pair(temperature: Celsius, day: Amount, staleness: F64) -> List<Sample> {
  [-1.0, 1.0].map(side => Sample { temperature, day, staleness: staleness + side * 0.06.sqrt() })
}

// These ten samples leave 6 degrees of freedom, and a variance of 0.1.
fn with_rates(cool: F64, warm: F64) -> List<Sample> {
  pair(25, 0.0, 1.0)
    + pair(45, 0.0, 1.0)
    + pair(55, 10.0, 99.0)
    + pair(45, 10.0, 1.0 + 10.0 * warm)
    + pair(35, 40.0, 1.0 + 40.0 * cool)
}

fn fitted(samples: [Sample]) -> FreeRates { fit(samples) else panic("there are enough samples") }

test "slowing counts from p = 0.001 for each of three pairs, by a printed table of Student's t" {
  t = each(5.95, 5.97)
  gap = t * (0.1 * (0.5 / 1600.0 + 0.5 / 100.0 + 0.25 * 0.075.powi(2))).sqrt()
  expect fitted(with_rates(1.0, 1.0 - gap)).is_slowed_by_heat(0.003) == (t > 5.959)

  // The cooler oven's staling has to be as clear.
  rate = t * (0.1 * 0.75).sqrt() / 40.0
  expect fitted(with_rates(rate, -1.0)).is_slowed_by_heat(0.003) == (t > 5.959)
}

test "the start needs day 0 or two days in one oven, and the scatter needs a sample to spare" {
  expect fit(pair(35, 7.0, 1.0) + pair(45, 21.0, 2.0)) is none
  expect fitted(pair(35, 7.0, 1.0) + pair(35, 21.0, 2.0)).start.is_near(0.5, 1e-12)
  expect fit(pair(35, 0.0, 1.0)[..1] + pair(35, 7.0, 2.0)[..1]) is none
}

test "boxes are past a limit from p = 0.001 for each oven that counts, by the same table" {
  t = each(5.95, 5.97)
  free = fitted(with_rates(0.1, 0.0))

  // The value on day 80 is twice that on day 40, less the start.
  limit = 9.0 - t * (0.1 * (4.0 * 0.5 + 0.25)).sqrt()
  found: Celsius? = if t > 5.959 { 35 } else { none }
  expect free.past_limit_at(limit, _ => 80.0, 35, 0.001) == found
  expect free.past_limit_at(limit, _ => 80.0, 45, 0.002) == found
  expect free.past_limit_at(limit, _ => 80.0, 34.99, 0.001) is none
}

test "an oven is judged by its own scatter too, if it has five samples with the fresh ones" {
  // These have 3 degrees of freedom and a variance of 0.08, and t is 12.924 at p = 0.001.
  own = pair(25, 0.0, 1.0)
    + pair(25, 40.0, 5.0)
    + [Sample { temperature: 25, day: 40.0, staleness: 5.0 }]
  wild = [-500.0, 500.0].map(staleness => Sample { temperature: 55, day: 40.0, staleness })
  t = each(12.91, 12.94)
  limit = 9.0 - t * (0.08 * (4.0 / 3.0 + 0.5)).sqrt()
  found: Celsius? = if t > 12.924 { 25 } else { none }
  expect fitted(own + wild).past_limit_at(limit, _ => 80.0, 25, 0.001) == found
  expect fitted(own + wild).past_limit_at(limit, _ => 80.0, 55, 0.002) == found

  // Four aren't enough, however far past the limit they are.
  expect fitted(own[..4] + wild).past_limit_at(-100.0, _ => 80.0, 25, 0.001) is none
}
