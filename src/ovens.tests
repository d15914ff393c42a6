// Made-up storage trials whose true rates are known.

import random
import ./arrhenius { Sample }
import ./journey { Journey }
import ./shape { Shape }
import ./trial { Amount, Attribute, Celsius, Measurement }

pub data Recipe {
  start: F64 = 1.0,
  rate: F64 = 0.01,  // per day at 25 °C
  energy: F64 = 80.0,
  noise: F64 = 0.0,
  seed: u64 = 1,
  temperatures: List<Celsius> = [35, 45, 55],
  days: List<Amount> = [0.0, 14.0, 28.0, 42.0, 56.0],
}

pub fn Recipe.samples(self) -> List<Sample> {
  var rng = random.new(@seed), samples = List<Sample>()
  for temperature in @temperatures {
    warm = F64(temperature) + 273.15
    rate = @rate * (@energy * 1000.0 * (warm - 298.15) / (8.314462618 * warm * 298.15)).exp()
    for day in @days {
      samples.push(Sample {
        temperature,
        day,
        staleness: @start + rate * day + @noise * rng.normal(),
      })
    }
  }

  samples
}

// For an exponential change, the recipe's start, rate and noise are those of the value's logarithm.
pub fn Recipe.readings(
  self,
  attribute: Attribute,
  change: Shape = :straight,
  batch: Str = "A",
) -> List<Measurement> {
  @samples().map(sample => Measurement {
    line: 0,  // they come from no file
    batch,
    temperature: sample.temperature,
    day: sample.day,
    attribute,
    value: if change is :exponential { sample.staleness.exp() } else { sample.staleness },
  })
}

pub fn route(text: Str) -> Journey { Journey.read(text) else panic("a test's journey is valid") }
