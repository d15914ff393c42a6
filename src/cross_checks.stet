// The two checks that can show that the Arrhenius equation doesn't hold for a fit's samples: that
// heat slows their staling, and that boxes near the room's temperature reach the limit too soon.
//
// Both go by ovens. An oven is the boxes whose listed temperatures are within `oven_width` of its
// coolest. The rest of the program takes each temperature as it's listed.

import math
import ./arrhenius { Fit, Sample }
import ./line
import ./significance { Scatter }
import ./trial { Celsius, Degrees }

// This is strict, so that the noise in a stable attribute seldom costs a trial its date.
const refusal_level = 0.001

// Boxes that were kept up to this much warmer than the room can still refute a fit.
const near_room: Degrees = 5

// Boxes that share an oven may each be listed at a measured temperature, this far apart.
const oven_width: Degrees = 1

// The fewest samples, counting the fresh ones, by which one oven is judged alone.
const min_samples_alone = 5

// Returns whether the samples clearly stale more slowly in the heat, against what a fit assumes.
// The room could then be worse than any oven.
pub fn is_slowed_by_heat(fit: Fit) -> Bool {
  require fit.scatter.freedom > 0

  samples = by_oven(fit.samples)
  if free_rates(samples) is some(free) and free.is_slowed_by_heat(refusal_level) { return true }

  // A steady fall over all of the ovens may be clear, though no two of them are clearly apart. That
  // compares two fits, which have to be of the same samples. If `by_oven` moved none, as is usual,
  // the one that's given will do, and saves a search.
  unslowed = if samples == fit.samples {
    fit.scatter
  } else {
    arrhenius.fit(samples, fit.room).scatter
  }

  inverted = arrhenius.inverted_line(samples, fit.room)
  scatter = Scatter { squares: inverted.squares, freedom: unslowed.freedom }
  inverted.slope > 0.0 and unslowed.squares > significance.tolerated_squares(scatter, refusal_level)
}

// Returns the warmest oven, near the room's temperature or below it, whose boxes clearly reach
// `limit` too soon for a cautious life of `days` in the room. The fit can miss that, since the
// hottest oven weighs most in it.
pub fn refuted_at(fit: Fit, limit: F64, days: F64) -> Celsius? {
  require fit.scatter.freedom > 0
  claim if result is some(stored) { stored - fit.room <= 5 }

  // No box can reach the limit sooner than that. Boxes that start past it agree with such a life,
  // but the test below would take them to refute it.
  if days == 0.0 { return none }

  free = try free_rates(by_oven(fit.samples))
  free.past_limit_at(limit, stored => {
    // Warmer boxes do stale sooner, so they're held to the life at their own temperature.
    life = if stored <= fit.room {
      days
    } else {
      arrhenius.fit(fit.samples, stored).cautious_days(limit)
    }

    min(life, line.horizon)
  }, fit.room + near_room, refusal_level)
}

// Returns the samples with each stored one at its oven's temperature.
// An oven starts at the coolest temperature that's left, and is known by its warmest.
fn by_oven(samples: [Sample]) -> List<Sample> {
  temperatures = arrhenius.storage_temperatures(samples)
  var ovens = Map<Celsius, Celsius>(), first = 0
  while first < temperatures.size {
    end = temperatures.partition_point(listed => listed <= temperatures[first] + oven_width)
    for listed in temperatures[first..end] { ovens[listed] = temperatures[end - 1] }
    first = end
  }

  samples.map(s => if s.day > 0.0 { Sample { ..s, temperature: ovens[s.temperature] } } else { s })
}

// Every variance here is a multiple of one sample's.
data Oven {
  temperature: Celsius,
  samples: List<Sample>,
  rate: F64,
  variance: F64,  // the rate's, if the start were known
  tilt: F64,      // how far the rate falls if the start is 1 higher
}

// A fit of one start, and a rate of its own for each oven:
//
//     staleness = start + the oven's rate * day
//
// That assumes nothing about heat, so it can show where the Arrhenius equation fails.
type FreeRates {
  fresh: List<Sample>,
  start: F64,
  start_variance: F64,
  ovens: List<Oven>,
  scatter: Scatter,
}

// Returns the slope of the best line through 0 on day 0.
fn slope(samples: [Sample], height: fn(Sample) -> F64) -> F64 {
  math.sum_of(samples, s => s.day * height(s)) / math.sum_of(samples, s => s.day * s.day)
}

// Takes samples that are listed by oven. Returns none if they're too few to find the start and the
// scatter too.
fn free_rates(samples: [Sample]) -> FreeRates? {
  fresh = samples.filter(s => s.day == 0.0)
  stored = samples.filter(s => s.day > 0.0).group_by(s => s.temperature)
  freedom = samples.size - stored.size - 1
  if freedom <= 0 { return none }

  // A sample counts toward the start as far as its oven's rate can't make up for a change in that.
  var weight = F64(fresh.size), total = math.sum_of(fresh, s => s.staleness)
  for _, own in stored {
    if own.all(s => s.day == own[0].day) { continue }
    tilt = slope(own, _ => 1.0)
    weight += math.sum_of(own, s => (1.0 - tilt * s.day).powi(2))
    total += math.sum_of(own, s => (1.0 - tilt * s.day) * s.staleness)
  }

  if weight == 0.0 { return none }
  start = total / weight

  var ovens = List<Oven>(), squares = math.sum_of(fresh, s => (s.staleness - start).powi(2))
  for temperature, own in stored {
    rate = slope(own, s => s.staleness - start)
    variance = 1.0 / math.sum_of(own, s => s.day * s.day)
    ovens.push(Oven { temperature, samples: own, rate, variance, tilt: slope(own, _ => 1.0) })
    squares += math.sum_of(own, s => (s.staleness - start - rate * s.day).powi(2))
  }

  rounding = math.sum_of(samples, s => (s.staleness * line.resolution).powi(2))
  FreeRates {
    fresh,
    start,
    start_variance: 1.0 / weight,
    ovens: ovens.sorted_by(oven => oven.temperature),
    scatter: Scatter { squares: max(squares, rounding), freedom },
  }
}

// Returns how many standard errors are significant at `level`, times one sample's error.
fn FreeRates.margin(self, level: F64) -> F64 {
  (significance.tolerated_squares(@scatter, level) - @scatter.squares).sqrt()
}

// Returns whether one oven clearly stales the cereal, and a warmer one clearly does so less.
fn FreeRates.is_slowed_by_heat(self, level: F64) -> Bool {
  pairs = @ovens.size * (@ovens.size - 1) / 2
  if pairs == 0 { return false }

  // Each pair is another chance for noise to look like slowing.
  margin = @margin(level / F64(pairs))
  for at, cool in @ovens {
    if cool.rate <= margin * (cool.variance + cool.tilt.powi(2) * @start_variance).sqrt() {
      continue
    }

    for warm in @ovens[at + 1..] {
      variance = cool.variance + warm.variance + (cool.tilt - warm.tilt).powi(2) * @start_variance
      if cool.rate - warm.rate > margin * variance.sqrt() { return true }
    }
  }

  false
}

fn FreeRates.is_past_limit(self, oven: Oven, limit: F64, day: F64, level: F64) -> Bool {
  variance = day * day * oven.variance + (1.0 - oven.tilt * day).powi(2) * @start_variance
  @start + oven.rate * day - limit > @margin(level) * variance.sqrt()
}

// A hot oven's readings may scatter so widely that they hide what a cool one's plainly show.
fn FreeRates.is_past_limit_alone(self, oven: Oven, limit: F64, day: F64, level: F64) -> Bool {
  @fresh.size + oven.samples.size >= min_samples_alone
    and free_rates(@fresh + oven.samples) is some(alone)
    and alone.is_past_limit(alone.ovens[0], limit, day, level)
}

// Returns the warmest temperature, up to `warmest`, whose own rate clearly takes its boxes past
// `limit` within their life, whether it's judged with the other ovens or alone.
fn FreeRates.past_limit_at(
  self,
  limit: F64,
  life_at: fn(Celsius) -> F64,
  warmest: Degrees,
  level: F64,
) -> Celsius? {
  cool = @ovens.filter(oven => oven.temperature <= warmest)
  shared_level = level / F64(cool.size)
  cool.last_where(oven => {
    day = life_at(oven.temperature)
    @is_past_limit(oven, limit, day, shared_level)
      or @is_past_limit_alone(oven, limit, day, shared_level)
  })?.temperature
}
