// Compares the cross-checks with a slow model of their rules in README.md.
//
// For boxes in the room, the code works out standard errors. The model forces an oven's line to
// reach the limit just as the life is up, and asks whether that fits significantly worse.

import random
import ./arrhenius { Fit, Sample }
import ./journey { Leg }
import ./ovens { Recipe }
import ./significance { Scatter }
import ./trial { Amount, Celsius }

const limit = 4.0

data Oven { temperature: Celsius, boxes: List<Sample> }

fn ovens_of(samples: [Sample]) -> List<Oven> {
  stored = samples.filter(s => s.day > 0.0)
  coolest = stored.map(s => s.temperature).min() else return []
  boxes = stored.filter(s => s.temperature - coolest <= 1)
  temperature = boxes.map(s => s.temperature).max() else panic("the coolest box is among them")
  [Oven { temperature, boxes }] + ovens_of(stored.filter(s => s.temperature > temperature))
}

fn Oven.rate_from(self, start: F64) -> F64 {
  @boxes.sum(s => s.day * (s.staleness - start)) / @boxes.sum(s => s.day * s.day)
}

fn misfit(boxes: [Sample], start: F64, rate: F64) -> F64 {
  boxes.sum(s => (s.staleness - start - rate * s.day).powi(2))
}

fn vertex(parabola: fn(F64) -> F64) -> F64 {
  (parabola(-1.0) - parabola(1.0)) / (2.0 * (parabola(-1.0) - 2.0 * parabola(0.0) + parabola(1.0)))
}

// Returns the p-value for `oven` being past the limit on `day`, by one start for it, the fresh
// boxes and the `others`, and the scatter of all of those.
fn p_past_limit(oven: Oven, day: F64, fresh: [Sample], others: [Oven]) -> F64 {
  start = vertex(tried => squares(oven, oven.rate_from(tried), tried, fresh, others))
  if start + oven.rate_from(start) * day <= limit { return 1.0 }

  forced = vertex(tried => squares(oven, (limit - tried) / day, tried, fresh, others))
  freedom = fresh.size + oven.boxes.size + others.sum(other => other.boxes.size - 1) - 2
  if freedom <= 0 { return 1.0 }
  significance.p_value(
    Scatter {
      squares: squares(oven, (limit - forced) / day, forced, fresh, others),
      freedom: freedom + 1,
    },
    Scatter { squares: squares(oven, oven.rate_from(start), start, fresh, others), freedom },
  )
}

fn squares(oven: Oven, rate: F64, start: F64, fresh: [Sample], others: [Oven]) -> F64 {
  misfit(oven.boxes + fresh, start, rate)
    + others.sum(other => misfit(other.boxes, start, other.rate_from(start)))
}

// Returns the warmest oven that contradicts the fit.
fn contradicted_at(found: Fit) -> Celsius? {
  fresh = found.samples.filter(s => s.day == 0.0)
  ovens = ovens_of(found.samples)
  covered = ovens.filter(oven => oven.temperature - found.room <= 5)
  level = 0.001 / F64(covered.size)
  covered.last_where(oven => {
    // A box that's kept warmer than the room is on a journey that doesn't end.
    stay = [Leg { days: 3650, temperature: oven.temperature }; 11]
    day = min(found.cautious_days(limit, stay), 36_525.0)
    others = ovens.filter(other => other.temperature != oven.temperature)
    fails_alone = fresh.size + oven.boxes.size >= 5 and p_past_limit(oven, day, fresh, []) < level
    day > 0.0 and (fails_alone or p_past_limit(oven, day, fresh, others) < level)
  })?.temperature
}

fn one_of<T: Copy>(edit rng: random.Rng, choices: [T]) -> T { choices[rng.below(choices.size)] }

// A cereal in which a second reaction may take over in the heat, with noise that may grow with it.
fn any_trial(edit rng: random.Rng) -> List<Sample> {
  hot_energy = one_of(edit rng, [20.0, 100.0, 170.0])
  (noise, share) = one_of(edit rng, [(0.02, 0.0), (0.3, 0.0), (0.0, 0.01), (0.0, 0.05), (0.0, 0.1)])
  var boxes: List<(Celsius, Amount)> = List.filled(rng.below(3), (25, 0.0))
  cool: [Celsius] = [5, 20, 25, 27, 30, 32.01]
  offsets = one_of<List<Celsius>>(edit rng, [[0], [0, 0.01, 0.3], [-0.5, 0, 0.5, 0.51]])
  for oven in cool.filter(_ => rng.below(3) == 0) + [35, 45, 55] {
    for month in 1..=2 + rng.below(5) {
      boxes.push((oven - one_of(edit rng, offsets), 30.0 * F64(month)))
    }
  }

  boxes.map(((temperature, day)) => {
    rate = 0.02 * arrhenius.acceleration(20.0, temperature, 25)
      + 0.0005 * arrhenius.acceleration(hot_energy, temperature, 25)
    staleness = (1.0 + rate * day) * (1.0 + share * rng.normal()) + noise * rng.normal()
    Sample { temperature, day, staleness }
  })
}

test "a fit is refuted just when boxes up to 5 °C above the room, or cooler, clearly contradict it" {
  set_time_limit(120s)
  var rng = random.new(1), refuted = 0
  for _ in 0..1000 {
    found = arrhenius.fit(any_trial(edit rng), one_of<Celsius>(edit rng, [20, 25, 27]))
    expected = contradicted_at(found)
    expect found.refuted_at(limit, found.cautious_days(limit)) == expected
    if expected is not none { refuted += 1 }
  }

  expect 50 < refuted < 500
}

test "readings that follow the fit are seldom refuted, wherever the ovens are" {
  set_time_limit(120s)
  temperatures: List<Celsius> = [each(20, 25, 25.1, 27.5, 30), 40, 50]
  (noise, most) = each((0.0, 0), (0.001, 1), (0.2, 1))
  var refuted = 0
  for seed in 0..200 {
    recipe = Recipe { temperatures, noise, energy: 20.0 + 0.7 * F64(seed), seed: u64(seed) }
    found = arrhenius.fit(recipe.samples(), 25)
    if found.refuted_at(limit, found.cautious_days(limit)) is not none { refuted += 1 }
  }

  expect refuted <= most
}

test "heat slows staling just as it would with each oven's boxes listed at its warmest" {
  set_time_limit(120s)
  var rng = random.new(1), slowed = 0
  for _ in 0..500 {
    recipe = Recipe {
      energy: one_of(edit rng, [-40.0, -10.0, 0.0, 80.0]),
      rate: 0.05,
      noise: one_of(edit rng, [0.001, 0.05, 0.3]),
      seed: u64(rng.below(1_000_000)),
      temperatures: one_of<List<Celsius>>(edit rng, [[35, 45, 55], [35, 36, 37], [35, 35.2, 35.4]]),
    }

    offsets: [Celsius] = [0, 0.01, 0.5, 1, 1.01]
    samples = recipe.samples()
      .map(s => Sample { ..s, temperature: s.temperature - one_of(edit rng, offsets) })
    at_warmest = samples.filter(s => s.day == 0.0)
      + ovens_of(samples)
        .flat_map(oven => oven.boxes.map(s => Sample { ..s, temperature: oven.temperature }))

    // Two ovens whose warmest boxes are within 1 °C would become one if they were listed that way.
    if ovens_of(at_warmest).size < ovens_of(samples).size { continue }
    expected = arrhenius.fit(at_warmest, 25).is_slowed_by_heat()
    expect arrhenius.fit(samples, 25).is_slowed_by_heat() == expected
    if expected { slowed += 1 }
  }

  expect 25 < slowed < 250
}
