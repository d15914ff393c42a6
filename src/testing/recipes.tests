// Made-up storage trials whose true rates are known.

import random
import ../arrhenius { Sample }
import ../journey { Journey }
import ../max_oven { Selection }
import ../shape { Shape }
import ../trial { Amount, Attribute, Celsius, Measurement }

pub data Recipe {
  start: F64 = 1.0,
  rate: F64 = 0.01,  // per day at 25 °C
  energy: F64 = 80.0,
  hot_rate: F64 = 0.0,  // that of a second reaction, which adds to the first
  hot_energy: F64 = 0.0,
  noise: F64 = 0.0,
  seed: u64 = 1,
  temperatures: List<Celsius> = [35, 45, 55],
  days: List<Amount> = [0.0, 14.0, 28.0, 42.0, 56.0],
}

// One reaction makes this cereal rancid in the room, where it passes 4 on day 146. Another takes
// over in the heat.
pub const two_reactions = Recipe {
  rate: 0.02,
  energy: 20.0,
  hot_rate: 0.0005,
  hot_energy: 170.0,
  temperatures: [25, 35, 45, 55],
  days: [0.0, 30.0, 60.0, 90.0, 120.0, 150.0, 180.0],
}

fn speedup(energy: F64, temperature: Celsius) -> F64 {
  warm = F64(temperature) + 273.15
  (energy * 1000.0 * (warm - 298.15) / (8.314462618 * warm * 298.15)).exp()
}

pub fn Recipe.rate_at(self, temperature: Celsius) -> F64 {
  @rate * speedup(@energy, temperature) + @hot_rate * speedup(@hot_energy, temperature)
}

pub fn Recipe.samples(self) -> List<Sample> {
  var rng = random.new(@seed), samples = List<Sample>()
  for temperature in @temperatures {
    rate = @rate_at(temperature)
    for day in @days {
      samples.push(Sample {
        temperature,
        day,
        staleness: @start + rate * day + @noise * rng.normal(),
      })
    }
  }

  samples
}

// For an exponential change, the recipe's start, rate and noise are those of the value's logarithm.
pub fn Recipe.readings(
  self,
  attribute: Attribute,
  change: Shape = :straight,
  batch: Str = "A",
) -> List<Measurement> {
  @samples().map(sample => Measurement {
    line: 0,  // they come from no file
    batch,
    temperature: sample.temperature,
    day: sample.day,
    attribute,
    value: if change is :exponential { sample.staleness.exp() } else { sample.staleness },
  })
}

// The readings as a run without --max-oven takes them.
pub fn all_of(readings: [Measurement]) -> Selection { max_oven.select(readings, none) }

pub fn route(text: Str) -> Journey { Journey.read(text) else panic("a test's journey is valid") }
