import random
import ./arrhenius { Sample }
import ./assessment
import ./ovens { Recipe }
import ./report
import ./shape { Shape }
import ./trial { Attribute, Measurement }

const example: Str = embed "../examples/oat-flakes.csv"

// Types the rows into a file, and returns all that the plant is told about slips in one attribute.
fn warnings(rows: [Measurement], attribute: Attribute) -> List<Text> {
  lines = rows.map(r => "{r.batch},{r.temperature},{r.day},{r.attribute.name},{r.value}")
  typed = trial.read("batch,temperature,day,attribute,value\n" + lines.join("\n"))
  _ = assessment.assess(typed, attribute, 4.0, 25) catch refusal {
    reasons = report.explain(:refused([refusal]))
    return reasons.lines().filter(line => line.contains("slipped")).map(line => "{line}")
  }

  []
}

fn warning(rows: [Measurement], at: Int) -> Text {
  "No date: line {at + 2}: {rows[at].attribute.name} in batch {rows[at].batch} "
    + "looks like a slipped decimal point."
}

// Returns how far each height is from a fit of them all.
fn misses(rows: [Measurement], heights: [F64]) -> List<F64> {
  samples = List.filled_by(rows.size, at => {
    Sample { temperature: rows[at].temperature, day: rows[at].day, staleness: heights[at] }
  })

  fit = arrhenius.fit(samples, 25)
  samples.map(s => (s.staleness - fit.staleness_at(s.temperature, s.day)).abs())
}

// A slow model of the rule, which judges one row at a time. It shares only the fit with the code.
fn is_slip(rows: [Measurement], at: Int) -> Bool {
  row = rows[at]
  own = rows.filter(r => r.attribute == row.attribute and r.batch == row.batch)
  if own.size < 8 or row.value == 0.0 { return false }
  place = rows[..at].count(r => r.attribute == row.attribute and r.batch == row.batch)
  detected = rows.filter(r => r.attribute == row.attribute and r.value > 0.0)
  least = detected.map(r => r.value).min() else panic("this row is above 0")
  values = own.map(r => r.value)
  logarithms = values.map(value => if value == 0.0 { (least / 2.0).ln() } else { value.ln() })
  before = [misses(own, values), misses(own, logarithms)]
  if before.all(distances => distances.find_max_by(miss => miss) != place) { return false }

  [row.value * 10.0, row.value / 10.0].any(meant => {
    after = [
      misses(own, values[..place] + [meant] + values[place + 1..]),
      misses(own, logarithms[..place] + [meant.ln()] + logarithms[place + 1..]),
    ]

    shares =
      [0, 1].map(fit => after[fit].sum(miss => miss * miss) / before[fit].sum(miss => miss * miss))
    shares.all(share => share < 1.0) and shares.any(share => share < 0.1)
  })
}

fn expected_warnings(rows: [Measurement], attribute: Attribute) -> List<Text> {
  var expected = List<Text>()
  for at, row in rows {
    if row.attribute == attribute and is_slip(rows, at) { expected.push(warning(rows, at)) }
  }

  expected
}

test "a point that slips either way in the example is named, in all but eight cases" {
  set_time_limit(120s)
  var rows = trial.read(example)
  at = each(0..rows.size)
  factor = each(10.0, 0.1)
  rows[at].value *= factor

  // These make rancidity's curve straighter, so the rule misses them. Each shortens its 238 days.
  if factor == 0.1 and [3, 6, 42, 45, 81, 84, 87, 117].has(at + 2) {
    expect assessment.assess(rows, :rancidity, 4.0, 25).worst().cautious < 238.0
  } else {
    expect warnings(rows, rows[at].attribute) == [warning(rows, at)]
  }
}

test "just the readings that have slipped by the rule are named, in the file's order" (seed: u64) {
  set_time_limit(120s)
  var rng = random.new(seed), rows = List<Measurement>()
  for attribute in Attribute.all {
    change = Shape.all[rng.below(2)]
    rate = if attribute.rises_with_age { 0.002 } else { -0.002 }
    for batch in ["A", "B"] {
      recipe = Recipe { start: 4.0, rate, noise: 0.25 * rng.float(), seed: u64(rng.below(1000)) }
      var own = recipe.readings(attribute, change, batch)
      rng.shuffle(edit own)
      for at in 0..rng.below(3) {
        own[at].value *= [10.0, 0.1, 10.0, 0.1, 100.0, 4.0, 0.0][rng.below(7)]
      }

      rows.extend(own.first_items(7 + rng.below(9)))
    }
  }

  rng.shuffle(edit rows)
  for attribute in Attribute.all {
    expect warnings(rows, attribute) == expected_warnings(rows, attribute)
  }
}
