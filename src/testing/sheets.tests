// Writes out a trial's readings, as someone at the plant would type them.

import ../trial { Amount, Attribute, Celsius, Degrees, Measurement }

fn reading(
  batch: Str,
  temperature: Celsius,
  day: Amount,
  attribute: Attribute,
  value: Amount,
) -> Measurement {
  Measurement { line: 0, batch, temperature, day, attribute, value }
}

// What one box measured. The defaults are a fresh box's.
pub data Values { crunch: Amount = 9.0, rancidity: Amount = 1.0, vitamin: Amount = 100.0 }

pub fn one_box(batch: Str, temperature: Celsius, day: Amount, values: Values) -> List<Measurement> {
  [
    reading(batch, temperature, day, :crunch, values.crunch),
    reading(batch, temperature, day, :rancidity, values.rancidity),
    reading(batch, temperature, day, :vitamin, values.vitamin),
  ]
}

// Returns a batch's fresh reading, and then each oven's, which were taken every `interval` days.
pub fn series(
  batch: Str,
  attribute: Attribute,
  fresh: Amount,
  interval: F64,
  ovens: [(Celsius, List<F64>)],
) -> List<Measurement> {
  var rows: List<Measurement> = [reading(batch, 25, 0.0, attribute, fresh)]
  for (temperature, values) in ovens {
    for at, value in values {
      rows.push(reading(batch, temperature, interval * F64(at + 1), attribute, value))
    }
  }

  rows
}

// Returns what an instrument with this many decimal places would show.
pub fn shown(value: F64, places: Int) -> F64 {
  value.to_fixed(places).to_float() else panic("a number reads back")
}

pub fn thermometer(celsius: F64) -> Celsius {
  Celsius(Degrees.from_float(celsius, :half_even) else panic("a test's temperature is in range"))
}

pub fn to_csv(rows: [Measurement]) -> Text {
  lines = rows.map(r => "{r.batch},{r.temperature},{r.day},{r.attribute.name},{r.value}\n")
  "batch,temperature,day,attribute,value\n" + lines.join("")
}
