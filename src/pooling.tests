import ./testing/recipes as ovens { Recipe }

fn compared(recipes: [Recipe]) -> Comparison {
  compare(recipes.map(recipe => Batch { name: "{recipe.seed}", samples: recipe.samples() }), 25)
}

test "equal batches are pooled, even with no noise to compare them by" {
  noise = each(0.0, 0.1)
  comparison = compared([Recipe { noise }, Recipe { noise }])
  expect comparison.finding is :alike(_)
  expect comparison.groups is [group] and group.batch is none and group.fit.samples.size == 30
}

test "a batch with its own start, rate or energy isn't pooled" {
  odd = each(Recipe { start: 1.3 }, Recipe { rate: 0.012 }, Recipe { rate: 0.0145, energy: 70.0 })
  comparison = compared([Recipe { noise: 0.1 }, Recipe { ..odd, noise: 0.1, seed: 2 }])
  expect comparison.finding is :different(_)
  expect comparison.groups.filter_map(group => group.batch) == ["1", "2"]
}

test "batches of one recipe are kept apart in about one trial in four" {
  var kept_apart = 0
  for run in 0..400 {
    recipes = [0, 1, 2].map(batch => Recipe { noise: 0.1, seed: u64(3 * run + batch) })
    if compared(recipes).finding is :different(_) { kept_apart += 1 }
  }

  // 100 are expected, with a standard deviation of 8.7.
  expect 78 <= kept_apart <= 122
}

test "one batch is an outlier from p = 0.001, by a printed table of the F distribution" {
  // These have 120 degrees of freedom, and F is 5.781 at that level for three parameters.
  good = Recipe { noise: 0.1 }
  variance = arrhenius.fit(good.samples(), 25).scatter.squares / 12.0
  (f, is_outlier) = each((5.77, false), (5.79, true))

  // The variance of a gap between its 15 samples and the others' 135 is 1/15 + 1/135 = 1/13.5.
  odd = Recipe { ..good, start: 1.0 + each(1.0, -1.0) * (3.0 * f * variance / 13.5).sqrt() }
  comparison = compared(List.filled(9, good) + [odd])
  expect (comparison.finding is :different(_)) == is_outlier
}

test "a batch is an outlier just when a fit of the others shows it, however each was stored" {
  set_time_limit(120s)
  plans = [
    Recipe { noise: 0.1, temperatures: [30, 35, 40] },
    Recipe { noise: 0.1, temperatures: [35, 40, 55], days: [0.0, 7.0, 14.0] },
    Recipe { noise: 0.1, temperatures: [55] },
    Recipe { noise: 0.1, temperatures: [25, 35, 45], days: [90.0, 180.0, 360.0] },
  ]

  others = List.filled(12, plans[each(0..4)]) + List.filled(12, plans[0])
  odd = Recipe { ..plans[each(0..4)], rate: 0.01 * (1.0 + 0.002 * 1.5.powi(each(0..16))) }
  comparison = compared(each(others + [odd], [odd] + others))

  rest = others.flat_map(recipe => recipe.samples())
  own = arrhenius.fit(odd.samples(), 25).scatter
  cost = arrhenius.fit(rest + odd.samples(), 25).scatter.squares
    - arrhenius.fit(rest, 25).scatter.squares
    - own.squares
  apart = comparison.scatter
  joined = Scatter {
    squares: apart.squares + cost,
    freedom: apart.freedom + odd.samples().size - own.freedom,
  }

  expect (comparison.finding is :different(_)) == (significance.p_value(joined, apart) < 0.001)
}

test "rounding makes no outlier of an exact batch that was stored differently" {
  // The second energy is off the search's grid, so it isn't found exactly.
  cool = Recipe { energy: each(80.0, 81.7), temperatures: [30, 32, 35] }
  hot = Recipe { ..cool, temperatures: [each(55, 70)], days: [56.0] }
  expect compared(List.filled(20, cool) + [hot]).finding is :alike(_)
}

test "batches that can't be compared aren't pooled" {
  expect compared([Recipe {}]).finding == :untested
  comparison = compared([Recipe { days: [28.0] }, Recipe { days: [28.0] }])
  expect comparison.finding == :untested and comparison.groups.size == 2
}
