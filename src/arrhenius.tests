import ./ovens { Recipe }

// The chemist's rule of thumb: at about 53 kJ/mol, ten degrees double a rate.
expect acceleration(52.95, 35, 25).is_near(2.0, 1e-3)

test "exact measurements give back their start, rate and energy" {
  recipe = Recipe { rate: each(0.01, -0.002), energy: each(0.0, 12.3, 81.7, 190.1) }
  found = fit(recipe.samples(), 25)
  expect found.energy.is_near(recipe.energy, 1e-4)
  expect found.line.at(0.0).is_near(1.0, 1e-5)
  expect found.rate_at(25).is_near(recipe.rate, 1e-7)
  expect (found.measured_rate_at(45) / found.rate_at(45)).is_near(1.0, 1e-6)
}

test "an oven that breaks the Arrhenius equation shows in its measured rate" {
  samples = Recipe { temperatures: [45, 55] }.samples()
    + Recipe { temperatures: [35], rate: 0.02 }.samples()
  found = fit(samples, 25)
  true_rate = 0.02 * acceleration(80.0, 35, 25)
  expect (found.measured_rate_at(35) / true_rate).is_near(1.0, 0.1)
  expect found.rate_at(35) < 0.75 * true_rate
}

test "a temperature that was only measured on day 0 doesn't count" {
  samples = Recipe { temperatures: [45, 35] }.samples() + Recipe { days: [0.0] }.samples()
  expect storage_temperatures(samples) == [35, 45]
}

test "thin data pins down fewer parameters" {
  expect parameter_count(Recipe {}.samples()) == 3
  expect parameter_count(Recipe { temperatures: [35, 45] }.samples()) == 3
  expect parameter_count(Recipe { temperatures: [35, 45], days: [7.0, 7.0] }.samples()) == 2
  expect parameter_count(Recipe { temperatures: [35] }.samples()) == 2
  expect parameter_count(Recipe { days: [0.0] }.samples()) == 1
}
