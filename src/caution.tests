// Measures how often the date is too late, in simulated trials that strain the fit's assumptions.
// README.md quotes these rates.

import random
import ./assessment { Limit }
import ./testing/recipes { Recipe }
import ./trial { Attribute, Measurement }

const trials = 400

// One trial in twenty would be 20 of them, with a standard deviation of 4.4.
const about_one_in_twenty = 30

const most_rancid = 6.0
const far_from_limit = Recipe { start: 3.0, noise: 0.5 }  // lasts 300 days
const near_limit = Recipe { start: 5.7, noise: 0.1 }      // lasts 30 days

fn true_life(recipe: Recipe) -> F64 { (most_rancid - recipe.start) / recipe.rate }

fn too_late(lives: [F64], truth: F64) -> Int { lives.count(days => days > truth) }

fn median(lives: [F64]) -> F64 { lives.sorted_by(days => days)[lives.size / 2] }

// Returns rancidity's cautious life in each trial, where every batch is `good` but the last.
fn lives_with(batches: Int, good: Recipe, bad: Recipe) -> List<F64> {
  List.filled_by(trials, run => {
    var readings = List<Measurement>()
    for at in 0..batches {
      recipe = if at == batches - 1 { bad } else { good }
      readings += Recipe { ..recipe, seed: u64(batches * run + at) }.readings(
        :rancidity,
        batch: "{at}",
      )
    }

    assessment.assess(readings, :rancidity, most_rancid, 25).worst().cautious
  })
}

// Returns the cautious life in each trial of an exponential change. Here the start and the noise
// are those of the value itself, so the noise doesn't grow with it, as the fit assumes it does.
// Noise can then take a reading so near 0 that it looks like a slip, and that trial has no life.
fn exponential_lives(batches: Int, attribute: Attribute, truth: Recipe, limit: Limit) -> List<F64> {
  logarithms = Recipe { ..truth, start: truth.start.ln(), noise: 0.0 }
  var exact = List<Measurement>(), rng = random.new(1)
  for at in 0..batches {
    exact += logarithms.readings(attribute, :exponential, "{at}")
  }

  var lives = List<F64>()
  for _ in 0..trials {
    // An instrument shows 0 for anything less.
    readings = exact.map(row => Measurement {
      ..row,
      value: max(row.value + truth.noise * rng.normal(), 0.0),
    })

    found = assessment.assess(readings, attribute, limit, 25) catch refusal {
      expect refusal.reason is :slipped(rows) and rows.all(row => row.value < truth.start / 2.0)
      continue
    }

    lives.push(found.worst().cautious)
  }

  lives
}

test "far from the limit, the date is seldom too late for the worst of three batches" {
  set_time_limit(120s)

  // The last number is the share of the true life that a typical date has to reach. It's less for
  // batches that differ, since one this noisy seldom rules out a shape by itself.
  (faster, useful) = each((1.02, 0.5), (1.05, 0.5), (1.1, 0.5), (1.5, 0.42))
  good = Recipe { ..far_from_limit, rate: 0.01 / faster }
  lives = lives_with(3, good, far_from_limit)
  expect too_late(lives, true_life(far_from_limit)) <= about_one_in_twenty
  expect median(lives) > useful * true_life(far_from_limit)
}

test "the date is seldom too late for a batch that's clearly the worst" {
  set_time_limit(120s)
  (batches, good, bad, useful) = each(
    (10, Recipe { ..far_from_limit, rate: 0.008 }, far_from_limit, 0.34),
    (3, Recipe { ..near_limit, start: 5.5 }, near_limit, 0.5),
  )

  lives = lives_with(batches, good, bad)
  expect too_late(lives, true_life(bad)) <= about_one_in_twenty
  expect median(lives) > useful * true_life(bad)
}

// README.md lists this as a known shortfall. The counts are as measured, so that it can't grow
// unnoticed.
test "a difference that's too small to find leaves the date cautious only for the average batch" {
  set_time_limit(120s)
  (batches, good, bad, late_for_worst) = each(
    (10, Recipe { ..far_from_limit, rate: 0.01 / 1.1 }, far_from_limit, 40),
    (3, Recipe { ..near_limit, start: 5.64 }, near_limit, 103),
    (10, Recipe { ..near_limit, start: 5.64 }, near_limit, 220),
  )

  share = 1.0 / F64(batches)
  average = Recipe {
    start: good.start + share * (bad.start - good.start),
    rate: good.rate + share * (bad.rate - good.rate),
  }

  lives = lives_with(batches, good, bad)
  expect too_late(lives, true_life(average)) <= about_one_in_twenty
  expect too_late(lives, true_life(bad)) <= late_for_worst
}

test "the date is seldom too late for an exponential change with constant noise" {
  set_time_limit(120s)

  // The last number is the share of the true life that a typical date has to reach.
  (attribute, truth, limit, useful) = each(
    (Attribute.rancidity, Recipe { start: 0.5, rate: 0.0012, noise: 0.15 }, 4.0, 0.15),
    (Attribute.rancidity, Recipe { start: 0.5, rate: 0.0012, noise: 0.05 }, 4.0, 0.5),
    (
      Attribute.rancidity,
      Recipe { start: 0.5, rate: 0.0012, noise: 0.02, temperatures: [35, 40, 45] },
      4.0,
      0.5,
    ),
    (Attribute.rancidity, Recipe { start: 0.8, rate: 0.003, noise: 0.05 }, 4.0, 0.8),
    (Attribute.vitamin, Recipe { start: 100.0, rate: -0.0005, noise: 1.0 }, 75.0, 0.7),
    (Attribute.vitamin, Recipe { start: 100.0, rate: -0.002, noise: 3.0 }, 50.0, 0.6),
  )

  lives = exponential_lives(each(1, 3), attribute, truth, limit)

  // Only the noisiest rancidity is ever taken for a slip. The count is as measured.
  expect trials - lives.size <= if truth.noise == 0.15 { 4 } else { 0 }
  life = (limit / truth.start).ln() / truth.rate
  expect too_late(lives, life) <= about_one_in_twenty
  expect median(lives) > useful * life
}
