import ./testing/recipes { Recipe, route }

// The chemist's rule of thumb: at about 53 kJ/mol, ten degrees double a rate.
expect acceleration(52.95, 35, 25).is_near(2.0, 1e-3)

test "exact measurements give back their start, rate and energy" {
  recipe = Recipe { rate: each(0.01, -0.002), energy: each(0.0, 12.3, 81.7, 190.1) }
  found = fit(recipe.samples(), 25)
  expect found.energy.is_near(recipe.energy, 1e-4)
  expect found.line.at(0.0).is_near(1.0, 1e-5)
  expect found.rate_at(25).is_near(recipe.rate, 1e-7)
  expect (found.measured_rate_at(45) / found.rate_at(45)).is_near(1.0, 1e-6)
}

test "energies are sought up to 300, and holding a fit to that speeds up its room rate" {
  expect fit(Recipe { energy: 295.0 }.samples(), 25).energy.is_near(295.0, 1e-4)
  held = fit(Recipe { energy: 320.0 }.samples(), 25)
  expect held.energy.is_near(300.0, 1e-6)
  expect held.rate_at(25) > 0.01
  expect fit(Recipe { energy: 320.0, temperatures: [30, 35, 40] }.samples(), 25).cautious_days(4.0)
    < 300.0
}

test "an oven that breaks the Arrhenius equation shows in its measured rate" {
  samples = Recipe { temperatures: [45, 55] }.samples()
    + Recipe { temperatures: [35], rate: 0.02 }.samples()
  found = fit(samples, 25)
  true_rate = 0.02 * acceleration(80.0, 35, 25)
  expect (found.measured_rate_at(35) / true_rate).is_near(1.0, 0.1)
  expect found.rate_at(35) < 0.75 * true_rate
}

test "a temperature that was only measured on day 0 doesn't count" {
  samples = Recipe { temperatures: [45, 35] }.samples() + Recipe { days: [0.0] }.samples()
  expect storage_temperatures(samples) == [35, 45]
}

test "thin data pins down fewer parameters" {
  expect parameter_count(Recipe {}.samples()) == 3
  expect parameter_count(Recipe { temperatures: [35, 45] }.samples()) == 3
  expect parameter_count(Recipe { temperatures: [35, 45], days: [7.0, 7.0] }.samples()) == 2
  expect parameter_count(Recipe { temperatures: [35] }.samples()) == 2
  expect parameter_count(Recipe { days: [0.0] }.samples()) == 1
}

test "exact measurements leave nothing to be cautious about" {
  found = fit(Recipe {}.samples(), 25)
  expect found.likeliest_days(4.0).is_near(300.0, 1e-3)
  expect 299.999 < found.cautious_days(4.0) <= 300.0
}

test "the true shelf life is under the cautious one in about one trial in twenty" {
  set_time_limit(120s)
  noise = each(0.05, 0.5)
  var too_late = 0
  for seed in 0..600 {
    found = fit(Recipe { noise, seed: u64(seed) }.samples(), 25)
    cautious = found.cautious_days(4.0)
    expect cautious < found.likeliest_days(4.0)
    if cautious > 300.0 { too_late += 1 }
  }

  // 30 are expected, with a standard deviation of 5.3.
  expect 17 <= too_late <= 43
}

test "no energy on a fine grid gives a sooner life than the cautious one, even in a poor trial" {
  set_time_limit(120s)
  days: List<Amount> = each([0.0, 28.0], [7.0, 56.0])
  rate = each(0.0, 0.0005, 0.002)
  for seed in 0..100 {
    found = fit(Recipe { rate, days, noise: 0.3, seed: u64(seed) }.samples(), 25)
    tolerated = significance.tolerated_squares(found.scatter, 0.1)
    cautious = found.cautious_days(4.0)
    for step in 0..=1000 {
      expect cautious <= 1.000001 * found.soonest_days(0.3 * F64(step), 4.0, tolerated, [])
    }
  }
}

test "plausible energies in a second stretch, away from the best, still count" {
  // About one such trial in a thousand has one. Without it, the limit would never be reached.
  (seed, days) = each((u64(449), 647.0), (u64(1047), 568.0))
  found = fit(Recipe { rate: 0.0, noise: 0.3, seed }.samples(), 25)
  expect found.cautious_days(4.0).is_near(days, 0.1)
}

test "an attribute that doesn't change gets no credit for the heat" {
  samples = Recipe { rate: 0.0, noise: 0.1 }.samples()
  days = fit(samples, 25).cautious_days(2.0)
  expect 56.0 < days < line.horizon
  expect days.is_near(fit(samples, 5).cautious_days(2.0), 1e-6)
}

test "any samples give a cautious life from zero to the likeliest" (
  rows: [(Celsius, Amount, Amount); 5],
  room: Celsius,
  limit: Amount,
) {
  samples = rows.map(((temperature, day, staleness)) => Sample { temperature, day, staleness })
  found = fit(samples, room)
  expect 0.0 <= found.cautious_days(limit) <= found.likeliest_days(limit)
}

test "each leg uses up life at its own rate, and the limit may come in the middle of one" {
  // The life is 300 days in the room. It goes 2.84987 times as fast at 35 °C, and 7.60431 at 45.
  (text, days) = each(
    ("20@35", 300.0 - 20.0 * 1.84987),
    ("20@35,50@5,10@45", 300.0 - 20.0 * 1.84987 - 10.0 * 6.60431),
    ("100@45,100@35", 300.0 / 7.60431),
    ("100@35,100@45", 100.0 + (300.0 - 284.987) / 7.60431),
    ("301@25,100@45", 300.0),
  )

  expect fit(Recipe {}.samples(), 25).cautious_days(4.0, route(text).legs).is_near(days, 0.01)
}

test "legs that are no warmer than the room change nothing" (journey: journey.Journey, seed: u64) {
  found = fit(Recipe { noise: 0.1, seed }.samples(), 25)
  cool = journey.legs.map(leg => Leg { ..leg, temperature: min(leg.temperature, 25) })
  expect found.cautious_days(4.0, cool) == found.cautious_days(4.0)
}

test "the 100 years count from packing, and not in the room's days" {
  // In the room, the limits would be reached after 50,000 and 200,000 days.
  found = fit(Recipe {}.samples(), 25)
  expect found.cautious_days(501.0) == F64.infinity()
  expect found.cautious_days(501.0, route("2040@45").legs) == F64.infinity()
  expect found.cautious_days(501.0, route("2041@45").legs).is_near(36_520.6, 0.5)

  // The second is reached during the last leg, but after 192 years.
  expect found.cautious_days(2001.0, [Leg { days: 3650, temperature: 35 }; 20]) == F64.infinity()
}

test "on a journey too, the true life is under the cautious one in about one trial in twenty" {
  set_time_limit(120s)
  (text, truth) = each(("20@45", 300.0 - 20.0 * 6.60431), ("100@45", 300.0 / 7.60431))
  var too_late = 0
  for seed in 0..600 {
    found = fit(Recipe { noise: 0.2, seed: u64(seed) }.samples(), 25)
    if found.cautious_days(4.0, route(text).legs) > truth { too_late += 1 }
  }

  expect 17 <= too_late <= 43
}

test "no energy on a fine grid gives a sooner life on a journey, even in a poor trial" {
  set_time_limit(120s)
  days: List<Amount> = each([0.0, 28.0], [7.0, 56.0])
  rate = each(0.0, 0.0005, 0.002, 0.01)
  legs = route(each("12@55", "60@55", "30@40,200@55,30@30", "3650@50")).legs
  for seed in 0..100 {
    found = fit(Recipe { rate, days, noise: 0.3, seed: u64(seed) }.samples(), 25)
    tolerated = significance.tolerated_squares(found.scatter, 0.1)
    cautious = found.cautious_days(4.0, legs)
    for step in 0..=1000 {
      expect cautious <= 1.000001 * found.soonest_days(0.3 * F64(step), 4.0, tolerated, legs)
    }
  }
}
