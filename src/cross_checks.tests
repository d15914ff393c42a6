import random
import ./assessment { Assessment, Refusal, assess }
import ./line { Line, Point }
import ./testing/recipes { Recipe, two_reactions }
import ./shape
import ./testing/slow_cross_checks { contradicted_at, ovens_of }
import ./trial { Amount, Attribute, Measurement }

fn one_of<T: Copy>(edit rng: random.Rng, choices: [T]) -> T { choices[rng.below(choices.size)] }

// Rancidity reaches 4 after 300 days in the room.
const usual = Recipe { noise: 0.05 }

fn assessed(readings: [Measurement]) -> Assessment { assess(readings, :rancidity, 4.0, 25) }

fn is_slowed(samples: [Sample], room: Celsius = 25) -> Bool {
  is_slowed_by_heat(arrhenius.fit(samples, room))
}

// --- Ovens, and a rate for each ---

test "an oven spans 1 °C from its coolest box, and day 0 doesn't count" {
  stored = Recipe { temperatures: [36.01, 35, 200, 36, 35.5, 37.01, 37.02, 199], days: [7.0] }
  fresh = Recipe { temperatures: [34.5, 36.5], days: [0.0] }
  expect by_oven(stored.samples() + fresh.samples()).map(s => s.temperature)
    == [37.01, 36, 200, 36, 36, 37.01, 37.02, 200, 34.5, 36.5]
}

// Two samples on either side of `staleness`, which add 0.12 to the squares.
fn pair(temperature: Celsius, day: Amount, staleness: F64) -> List<Sample> {
  [-1.0, 1.0].map(side => Sample { temperature, day, staleness: staleness + side * 0.06.sqrt() })
}

// These ten samples leave 6 degrees of freedom, and a variance of 0.1.
fn with_rates(cool: F64, warm: F64) -> List<Sample> {
  pair(25, 0.0, 1.0)
    + pair(45, 0.0, 1.0)
    + pair(55, 10.0, 99.0)
    + pair(45, 10.0, 1.0 + 10.0 * warm)
    + pair(35, 40.0, 1.0 + 40.0 * cool)
}

fn fitted(samples: [Sample]) -> FreeRates {
  free_rates(samples) else panic("there are enough samples")
}

test "the start needs day 0 or two days in one oven, and the scatter needs a sample to spare" {
  expect free_rates(pair(35, 7.0, 1.0) + pair(45, 21.0, 2.0)) is none
  expect fitted(pair(35, 7.0, 1.0) + pair(35, 21.0, 2.0)).start.is_near(0.5, 1e-12)
  expect free_rates(pair(35, 0.0, 1.0)[..1] + pair(35, 7.0, 2.0)[..1]) is none
}

// --- Staling that heat slows ---

test "slowing counts from p = 0.001 for each of three pairs, by a printed table of Student's t" {
  t = each(5.95, 5.97)
  gap = t * (0.1 * (0.5 / 1600.0 + 0.5 / 100.0 + 0.25 * 0.075.powi(2))).sqrt()
  expect fitted(with_rates(1.0, 1.0 - gap)).is_slowed_by_heat(0.003) == (t > 5.959)

  // The cooler oven's staling has to be as clear.
  rate = t * (0.1 * 0.75).sqrt() / 40.0
  expect fitted(with_rates(rate, -1.0)).is_slowed_by_heat(0.003) == (t > 5.959)
}

test "only clear staling counts as slowed by heat" {
  expect is_slowed(Recipe { energy: -40.0, noise: 0.01 }.samples())
  expect not is_slowed(Recipe { energy: -40.0, rate: -0.01 }.samples())
  expect not is_slowed(Recipe { energy: 0.0 }.samples())
  expect not is_slowed(Recipe { noise: 0.1 }.samples())
  for seed in 0..50 {
    stable = Recipe { rate: 0.0, noise: 0.1, seed: u64(seed) }
    expect not is_slowed(stable.samples())
  }
}

test "whatever each oven's rate, heat slows staling just if a warmer oven has less of it" {
  set_time_limit(120s)
  temperatures: [Celsius] = [5, 35, 45, 55]
  rates = temperatures.map(_ => each(-0.08, 0.0, 0.03, 0.1))
  noise = each(0.0, 0.05)
  var samples = List<Sample>(), is_expected = false
  for at, rate in rates {
    oven = Recipe { rate, noise, energy: 0.0, temperatures: [temperatures[at]], seed: u64(at) }
    samples += oven.samples()
    if rates[..at].any(cooler => cooler > max(rate, 0.0)) { is_expected = true }
  }

  expect is_slowed(samples) == is_expected
}

// Returns samples that stale more slowly in the heat, by `t` standard errors. They come in pairs on
// either side of their true curve, so that curve fits them best, and its scatter is known exactly.
fn slowed_by(t: F64, pairs_per_oven: Int, energy: F64) -> List<Sample> {
  days = List.filled_by(pairs_per_oven, week => Amount(7.0 * F64(week)))
  exact = Recipe { energy, days }.samples()

  // The best that `arrhenius.fit` can do is to ignore the temperature, which adds this to the
  // squares.
  misfit = 2.0 * Line.fit(exact.map(s => Point { x: s.day, y: s.staleness })).squares
  count = 2.0 * F64(exact.size)
  offset = (misfit * (count - 3.0) / count).sqrt() / t
  exact.flat_map(s => [-offset, offset].map(by => Sample { ..s, staleness: s.staleness + by }))
}

test "slowing counts from p = 0.001 by a printed table of Student's t, in a trial of any size" {
  // These have 9, 15, 21, 27, 57 and 999 degrees of freedom.
  (pairs_per_oven, t) =
    each((2, 4.781), (3, 4.073), (4, 3.819), (5, 3.690), (10, 3.470), (167, 3.300))
  room: Celsius = each(5, 25, 45)
  energy = each(-5.0, -40.0, -150.0)
  expect is_slowed(slowed_by(t + 0.002, pairs_per_oven, energy), room)
  expect not is_slowed(slowed_by(t - 0.002, pairs_per_oven, energy), room)
}

test "heat slows staling just as it would with each oven's boxes listed at its warmest" {
  set_time_limit(120s)
  var rng = random.new(1), slowed = 0
  for _ in 0..500 {
    recipe = Recipe {
      energy: one_of(edit rng, [-40.0, -10.0, 0.0, 80.0]),
      rate: 0.05,
      noise: one_of(edit rng, [0.001, 0.05, 0.3]),
      seed: u64(rng.below(1_000_000)),
      temperatures: one_of<List<Celsius>>(edit rng, [[35, 45, 55], [35, 36, 37], [35, 35.2, 35.4]]),
    }

    offsets: [Celsius] = [0, 0.01, 0.5, 1, 1.01]
    samples = recipe.samples()
      .map(s => Sample { ..s, temperature: s.temperature - one_of(edit rng, offsets) })
    at_warmest = samples.filter(s => s.day == 0.0)
      + ovens_of(samples)
        .flat_map(oven => oven.boxes.map(s => Sample { ..s, temperature: oven.temperature }))

    // Two ovens whose warmest boxes are within 1 °C would become one if they were listed that way.
    if ovens_of(at_warmest).size < ovens_of(samples).size { continue }
    expected = is_slowed(at_warmest)
    expect is_slowed(samples) == expected
    if expected { slowed += 1 }
  }

  expect 25 < slowed < 250
}

test "staling that heat slows isn't extrapolated" {
  expect assessed(Recipe { ..usual, rate: 0.1, energy: -40.0 }.readings(:rancidity)) fails Refusal {
    reason: :slowed_by_heat,
    ..,
  }
}

test "an oven that dries the cereal doesn't hide the crunch that's lost in a cooler one" {
  // In the room, crunch falls to its limit on day 50.
  room = Recipe { start: 9.0, rate: -0.06, energy: 0.0, noise: 0.05, temperatures: [25] }
  readings = room.readings(:crunch)
    + Recipe { ..room, rate: -0.01, temperatures: [35] }.readings(:crunch)
    + Recipe { ..room, rate: 0.07, temperatures: [45] }.readings(:crunch)
  expect assess(readings, :crunch, 6.0, 25) fails Refusal { reason: :slowed_by_heat, .. }
}

test "slowing withholds the date for any attribute, shape and number of pooled batches" {
  attribute = each(Attribute.all)
  change = each(shape.Shape.all)
  batches = each(1, 2, 20)
  rate = if attribute.rises_with_age { 0.05 } else { -0.05 }
  slowed = Recipe { start: 5.0, rate, energy: -40.0, noise: 0.02 }
  readings =
    List.filled_by(batches, at => slowed.readings(attribute, change, "{at}")).flat_map(rows => rows)
  expect assess(readings, attribute, 4.0, 25) fails Refusal { reason: :slowed_by_heat, .. }
}

test "one batch that heat slows withholds the date, wherever it comes and however slow it is" {
  good = usual.readings(:rancidity) + usual.readings(:rancidity, batch: "C")
  slowed =
    Recipe { rate: each(0.002, 0.1), energy: -40.0, noise: 0.001 }.readings(:rancidity, batch: "B")
  expect assessed(each(good + slowed, slowed + good)) fails Refusal {
    attribute: :rancidity,
    batch: some("B"),
    reason: :slowed_by_heat,
  }
}

// --- Boxes near the room's temperature ---

test "boxes are past a limit from p = 0.001 for each oven that counts, by the same table" {
  t = each(5.95, 5.97)
  free = fitted(with_rates(0.1, 0.0))

  // The value on day 80 is twice that on day 40, less the start.
  limit = 9.0 - t * (0.1 * (4.0 * 0.5 + 0.25)).sqrt()
  found: Celsius? = if t > 5.959 { 35 } else { none }
  expect free.past_limit_at(limit, _ => 80.0, 35, 0.001) == found
  expect free.past_limit_at(limit, _ => 80.0, 45, 0.002) == found
  expect free.past_limit_at(limit, _ => 80.0, 34.99, 0.001) is none
}

test "an oven is judged by its own scatter too, if it has five samples with the fresh ones" {
  // These have 3 degrees of freedom and a variance of 0.08, and t is 12.924 at p = 0.001.
  own = pair(25, 0.0, 1.0)
    + pair(25, 40.0, 5.0)
    + [Sample { temperature: 25, day: 40.0, staleness: 5.0 }]
  wild = [-500.0, 500.0].map(staleness => Sample { temperature: 55, day: 40.0, staleness })
  t = each(12.91, 12.94)
  limit = 9.0 - t * (0.08 * (4.0 / 3.0 + 0.5)).sqrt()
  found: Celsius? = if t > 12.924 { 25 } else { none }
  expect fitted(own + wild).past_limit_at(limit, _ => 80.0, 25, 0.001) == found
  expect fitted(own + wild).past_limit_at(limit, _ => 80.0, 55, 0.002) == found

  // Four aren't enough, however far past the limit they are.
  expect fitted(own[..4] + wild).past_limit_at(-100.0, _ => 80.0, 25, 0.001) is none
}

// A trial in which the second reaction may take over in the heat, with noise that may grow with it.
fn any_trial(edit rng: random.Rng) -> List<Sample> {
  cereal = Recipe { ..two_reactions, hot_energy: one_of(edit rng, [20.0, 100.0, 170.0]) }
  (noise, share) = one_of(edit rng, [(0.02, 0.0), (0.3, 0.0), (0.0, 0.01), (0.0, 0.05), (0.0, 0.1)])
  var boxes: List<(Celsius, Amount)> = List.filled(rng.below(3), (25, 0.0))
  cool: [Celsius] = [5, 20, 25, 27, 30, 32.01]
  offsets = one_of<List<Celsius>>(edit rng, [[0], [0, 0.01, 0.3], [-0.5, 0, 0.5, 0.51]])
  for oven in cool.filter(_ => rng.below(3) == 0) + [35, 45, 55] {
    for month in 1..=2 + rng.below(5) {
      boxes.push((oven - one_of(edit rng, offsets), 30.0 * F64(month)))
    }
  }

  boxes.map(((temperature, day)) => {
    exact = cereal.start + cereal.rate_at(temperature) * day
    staleness = exact * (1.0 + share * rng.normal()) + noise * rng.normal()
    Sample { temperature, day, staleness }
  })
}

test "a fit is refuted just when boxes up to 5 °C above the room, or cooler, clearly contradict it" {
  set_time_limit(120s)
  var rng = random.new(1), refuted = 0
  for _ in 0..1000 {
    found = arrhenius.fit(any_trial(edit rng), one_of<Celsius>(edit rng, [20, 25, 27]))
    expected = contradicted_at(found, 4.0)
    expect refuted_at(found, 4.0, found.cautious_days(4.0)) == expected
    if expected is not none { refuted += 1 }
  }

  expect 50 < refuted < 500
}

test "readings that follow the fit are seldom refuted, wherever the ovens are" {
  set_time_limit(120s)
  temperatures: List<Celsius> = [each(20, 25, 25.1, 27.5, 30), 40, 50]
  (noise, most) = each((0.0, 0), (0.001, 1), (0.2, 1))
  var refuted = 0
  for seed in 0..200 {
    recipe = Recipe { temperatures, noise, energy: 20.0 + 0.7 * F64(seed), seed: u64(seed) }
    found = arrhenius.fit(recipe.samples(), 25)
    if refuted_at(found, 4.0, found.cautious_days(4.0)) is not none { refuted += 1 }
  }

  expect refuted <= most
}

test "the date doesn't outlast boxes that were seen to go rancid in the room" {
  readings = Recipe { ..two_reactions, noise: 0.05 }.readings(:rancidity)
  expect assessed(readings) fails Refusal { reason: :refuted_at(25), .. }
}

test "whatever heat does, no date is well past the life of boxes in the room or a cooler store" {
  set_time_limit(120s)
  room: Celsius = each(25, 27)
  (rate, energy, hot_energy) =
    (each(0.01, 0.02), each(0.0, 20.0, 50.0, 80.0), each(80.0, 130.0, 170.0))

  // With this little noise, a date that's a fifth too late is clearly so, even after 56 days.
  days = each(two_reactions.days, usual.days)
  cereal = Recipe { ..two_reactions, rate, energy, hot_energy, noise: 0.02, days }

  // A frozen control mustn't take the place of the boxes in the room.
  frozen = Recipe { ..cereal, temperatures: [-18], seed: 2 }.readings(:rancidity)
  readings = cereal.readings(:rancidity) + frozen.first_items(each(0, frozen.size))
  found = assess(readings, :rancidity, 4.0, room) catch _ {
    expect energy != hot_energy  // With one energy, the Arrhenius equation holds.
    return
  }

  expect found.worst().cautious < 1.2 * 3.0 / (rate + cereal.hot_rate)
}

test "boxes in the room that start past the limit don't refute a life of 0 days" {
  readings = Recipe { ..two_reactions, hot_rate: 0.0, noise: 0.05 }.readings(:rancidity)
  expect assess(readings, :rancidity, 0.5, 25).worst().cautious == 0.0
}
