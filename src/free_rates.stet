// Fits one start, and a rate of its own for each oven:
//
//     staleness = start + the oven's rate * day
//
// That assumes nothing about heat, so it can show where the Arrhenius equation fails.

import math
import ./arrhenius { Sample }
import ./line
import ./significance { Scatter }
import ./trial { Celsius, Degrees }

// The fewest samples, counting the fresh ones, by which one oven is judged alone.
const min_samples_alone = 5

// Every variance here is a multiple of one sample's.
data Oven {
  temperature: Celsius,
  samples: List<Sample>,
  rate: F64,
  variance: F64,  // the rate's, if the start were known
  tilt: F64,      // how far the rate falls if the start is 1 higher
}

pub type FreeRates {
  fresh: List<Sample>,
  start: F64,
  start_variance: F64,
  ovens: List<Oven>,
  scatter: Scatter,
}

// Returns the slope of the best line through 0 on day 0.
fn slope(samples: [Sample], height: fn(Sample) -> F64) -> F64 {
  math.sum_of(samples, s => s.day * height(s)) / math.sum_of(samples, s => s.day * s.day)
}

// Returns none if the samples are too few to find the start and the scatter too.
pub fn fit(samples: [Sample]) -> FreeRates? {
  fresh = samples.filter(s => s.day == 0.0)
  stored = samples.filter(s => s.day > 0.0).group_by(s => s.temperature)
  freedom = samples.size - stored.size - 1
  if freedom <= 0 { return none }

  // A sample counts toward the start as far as its oven's rate can't make up for a change in that.
  var weight = F64(fresh.size), total = math.sum_of(fresh, s => s.staleness)
  for _, own in stored {
    if own.all(s => s.day == own[0].day) { continue }
    tilt = slope(own, _ => 1.0)
    weight += math.sum_of(own, s => (1.0 - tilt * s.day).powi(2))
    total += math.sum_of(own, s => (1.0 - tilt * s.day) * s.staleness)
  }

  if weight == 0.0 { return none }
  start = total / weight

  var ovens = List<Oven>(), squares = math.sum_of(fresh, s => (s.staleness - start).powi(2))
  for temperature, own in stored {
    rate = slope(own, s => s.staleness - start)
    variance = 1.0 / math.sum_of(own, s => s.day * s.day)
    ovens.push(Oven { temperature, samples: own, rate, variance, tilt: slope(own, _ => 1.0) })
    squares += math.sum_of(own, s => (s.staleness - start - rate * s.day).powi(2))
  }

  rounding = math.sum_of(samples, s => (s.staleness * line.resolution).powi(2))
  FreeRates {
    fresh,
    start,
    start_variance: 1.0 / weight,
    ovens: ovens.sorted_by(oven => oven.temperature),
    scatter: Scatter { squares: max(squares, rounding), freedom },
  }
}

// Returns how many standard errors are significant at `level`, times one sample's error.
fn FreeRates.margin(self, level: F64) -> F64 {
  (significance.tolerated_squares(@scatter, level) - @scatter.squares).sqrt()
}

// Returns whether one oven clearly stales the cereal, and a warmer one clearly does so less.
pub fn FreeRates.is_slowed_by_heat(self, level: F64) -> Bool {
  pairs = @ovens.size * (@ovens.size - 1) / 2
  if pairs == 0 { return false }

  // Each pair is another chance for noise to look like slowing.
  margin = @margin(level / F64(pairs))
  for at, cool in @ovens {
    if cool.rate <= margin * (cool.variance + cool.tilt.powi(2) * @start_variance).sqrt() {
      continue
    }

    for warm in @ovens[at + 1..] {
      variance = cool.variance + warm.variance + (cool.tilt - warm.tilt).powi(2) * @start_variance
      if cool.rate - warm.rate > margin * variance.sqrt() { return true }
    }
  }

  false
}

fn FreeRates.is_past_limit(self, oven: Oven, limit: F64, day: F64, level: F64) -> Bool {
  variance = day * day * oven.variance + (1.0 - oven.tilt * day).powi(2) * @start_variance
  @start + oven.rate * day - limit > @margin(level) * variance.sqrt()
}

// A hot oven's readings may scatter so widely that they hide what a cool one's plainly show.
fn FreeRates.is_past_limit_alone(self, oven: Oven, limit: F64, day: F64, level: F64) -> Bool {
  @fresh.size + oven.samples.size >= min_samples_alone
    and fit(@fresh + oven.samples) is some(alone)
    and alone.is_past_limit(alone.ovens[0], limit, day, level)
}

// Returns the warmest temperature, up to `warmest`, whose own rate clearly takes its boxes past
// `limit` within their life, whether it's judged with the other ovens or alone.
pub fn FreeRates.past_limit_at(
  self,
  limit: F64,
  life_at: fn(Celsius) -> F64,
  warmest: Degrees,
  level: F64,
) -> Celsius? {
  cool = @ovens.filter(oven => oven.temperature <= warmest)
  shared_level = level / F64(cool.size)
  cool.last_where(oven => {
    day = life_at(oven.temperature)
    @is_past_limit(oven, limit, day, shared_level)
      or @is_past_limit_alone(oven, limit, day, shared_level)
  })?.temperature
}
