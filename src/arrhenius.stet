// Fits staling at every temperature at once, with its rate tied to temperature by the Arrhenius
// equation:
//
//     staleness = start + room rate * acceleration(energy, temperature) * day
//
// For a given activation energy, each warm day is worth a known number of room days, and the rest
// is a straight line. So only the energy has to be searched for.

import math
import ./journey { Leg }
import ./line { Line, Point }
import ./search
import ./significance { Scatter }
import ./trial { Amount, Celsius }

const gas_constant = 0.008314462618  // kJ/(mol K)

// Activation energies are in kJ/mol, and reactions in food are well below this one. Holding a fit
// to it overstates the rate in a cooler room. That isn't always safe, since it skews the fitted
// start too, which can make the life too long.
pub const max_energy = 300.0

// The chance that the true shelf life is shorter than the cautious one.
const risk = 0.05

// A measurement on a scale where aging is a straight rise.
pub data Sample { temperature: Celsius, day: Amount, staleness: F64 }

pub spec fn is_stored_at(samples: [Sample], temperature: Celsius) -> Bool {
  any sample in samples { sample.day > 0.0 and sample.temperature == temperature }
}

// Returns the temperatures at which boxes were stored, in order. A box that was measured on day 0
// was never stored, so its temperature doesn't count.
pub fn storage_temperatures(samples: [Sample]) -> List<Celsius> {
  claim result.all_distinct(temperature => temperature)
  claim every temperature in result { is_stored_at(samples, temperature) }

  Set.of(samples.filter(sample => sample.day > 0.0).map(sample => sample.temperature))
    .keys()
    .sorted()
}

fn kelvins(temperature: Celsius) -> F64 { F64(temperature) + 273.15 }

// Returns how many days in the room age a box as much as one day at `temperature`.
pub fn acceleration(energy: F64, temperature: Celsius, room: Celsius) -> F64 {
  (energy / gas_constant * (1.0 / kelvins(room) - 1.0 / kelvins(temperature))).exp()
}

// A leg, with the days of age that each of its days adds beyond those of a day in the room.
data Spell { days: F64, excess: F64 }

// Returns a box's age on `day`, in days in the room. Only the excess is summed, so that a leg at
// the room's temperature changes nothing, even by rounding.
fn age_on(day: F64, spells: [Spell]) -> F64 {
  var age = day, left = day
  for spell in spells {
    if left <= 0.0 { break }
    age += spell.excess * min(left, spell.days)
    left -= spell.days
  }

  age
}

fn line_for(samples: [Sample], room: Celsius, energy: F64) -> Line {
  Line.fit(samples.map(sample => Point {
    x: sample.day * acceleration(energy, sample.temperature, room),
    y: sample.staleness,
  }))
}

// Returns how many of the start, the rate and the energy these samples are able to pin down.
fn parameter_count(samples: [Sample]) -> Int {
  stored = Set.of(samples.filter(s => s.day > 0.0).map(s => (s.temperature, s.day.bits())))
  conditions = stored.size + (if samples.any(s => s.day == 0.0) { 1 } else { 0 })
  min(conditions, min(storage_temperatures(samples).size + 1, 3))
}

pub type Fit {
  pub readonly samples: List<Sample>,
  pub readonly room: Celsius,
  pub readonly energy: F64,
  pub readonly line: Line,  // staleness against days in the room
  pub readonly scatter: Scatter,
}

// Assumes that heat doesn't slow staling. Otherwise an attribute that doesn't change in the heat
// could be changing at any speed in the room.
pub fn fit(samples: [Sample], room: Celsius) -> Fit {
  require samples.size > 0
  claim identical(result.samples, samples) and result.room == room
  claim identical(result.line, line_for(samples, room, result.energy))

  energy = search.lowest(0.0, max_energy, tried => line_for(samples, room, tried).squares)
  best = line_for(samples, room, energy)
  scatter = Scatter { squares: best.squares, freedom: samples.size - parameter_count(samples) }
  Fit { samples, room, energy, line: best, scatter }
}

// Returns the best line on the opposite assumption, that heat doesn't speed staling.
pub fn inverted_line(samples: [Sample], room: Celsius) -> Line {
  energy = search.lowest(-max_energy, 0.0, tried => line_for(samples, room, tried).squares)
  line_for(samples, room, energy)
}

// Returns the rise per day that the Arrhenius equation gives.
pub fn Fit.rate_at(self, temperature: Celsius) -> F64 {
  @line.slope * acceleration(@energy, temperature, @room)
}

pub fn Fit.staleness_at(self, temperature: Celsius, day: F64) -> F64 {
  @line.at(day * acceleration(@energy, temperature, @room))
}

// Returns the rise per day from the fitted start, by one storage temperature's samples alone.
pub fn Fit.measured_rate_at(self, temperature: Celsius) -> F64 {
  stored = @samples.filter(sample => sample.temperature == temperature)
  start = @line.at(0.0)
  math.sum_of(stored, s => s.day * (s.staleness - start)) / math.sum_of(stored, s => s.day * s.day)
}

// Returns the days in the room until the best fit reaches `limit`, or infinity if it never does.
pub fn Fit.likeliest_days(self, limit: F64) -> F64 { @line.first_reaches(limit, 0.0) }

// Returns the lower confidence bound on those days, by profile likelihood: the soonest that `limit`
// is reached by any start, rate and energy that fit the samples nearly as well as the best.
// A box travels any `legs` first, and their days count.
pub fn Fit.cautious_days(self, limit: F64, legs: [Leg] = []) -> F64 {
  require @scatter.freedom > 0
  claim @lasts(result, limit, legs)

  @soonest_within(@leeway(), limit, legs)
}

// Says that `days` is what `cautious_days` gives.
pub spec fn Fit.lasts(self, days: F64, limit: F64, legs: [Leg]) -> Bool {
  opaque
  @scatter.freedom > 0
    and @leeway() returns _
    and @soonest_within(@leeway(), limit, legs) returns _
    and identical(days, @soonest_within(@leeway(), limit, legs))
}

// Returns the cautious days with none of the legs, with the first, with the first two, and so on.
pub fn Fit.cautious_days_by_leg(self, limit: F64, legs: [Leg]) -> List<F64> {
  require @scatter.freedom > 0
  claim result.size == legs.size + 1
  claim every count, days in result { @lasts(days, limit, legs[..count]) }

  leeway = @leeway()
  List.filled_by(legs.size + 1, count => @soonest_within(leeway, limit, legs[..count]))
}

// The sum of squares that the confidence bound tolerates, and the energies that can stay within it.
data Leeway { tolerated: F64, low: F64, high: F64 }

fn Fit.leeway(self) -> Leeway {
  require @scatter.freedom > 0

  // Only one side of the interval is a risk.
  tolerated = significance.tolerated_squares(@scatter, 2.0 * risk)
  (low, high) = @plausible_energies(tolerated)
  Leeway { tolerated, low, high }
}

// Each journey needs its own search: a low energy is worst in the room, but a high one may be worst
// on a hot leg.
fn Fit.soonest_within(self, leeway: Leeway, limit: F64, legs: [Leg]) -> F64 {
  Leeway { tolerated, low, high } = leeway
  worst = search.lowest(low, high, energy => @soonest_days(energy, limit, tolerated, legs))
  min(@soonest_days(worst, limit, tolerated, legs), @soonest_days(@energy, limit, tolerated, legs))
}

// Returns the lowest and highest energies whose lines have a tolerated sum of squares.
fn Fit.plausible_energies(self, tolerated: F64) -> (F64, F64) {
  // They may lie in several stretches, or all between two steps of the grid.
  var low = @energy, high = @energy
  for energy in search.grid(0.0, max_energy) {
    if @is_plausible(energy, tolerated) {
      low = min(low, energy)
      high = max(high, energy)
    }
  }

  (
    search.edge(low, 0.0, energy => @is_plausible(energy, tolerated)),
    search.edge(high, max_energy, energy => @is_plausible(energy, tolerated)),
  )
}

fn Fit.is_plausible(self, energy: F64, tolerated: F64) -> Bool {
  line_for(@samples, @room, energy).squares <= tolerated
}

fn Fit.soonest_days(self, energy: F64, limit: F64, tolerated: F64, legs: [Leg]) -> F64 {
  tried = line_for(@samples, @room, energy)
  if tried.squares > tolerated { return F64.infinity() }
  spells = legs.map(leg => Spell {
    days: F64(leg.days),
    excess: acceleration(energy, leg.counted_at(@room), @room) - 1.0,
  })

  tried.first_day_at(limit, tolerated - tried.squares, day => age_on(day, spells))
}
