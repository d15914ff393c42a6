import random
import ./arrhenius { Sample }
import ./assessment
import ./testing/recipes { Recipe }
import ./report
import ./shape { Shape }
import ./testing/sheets
import ./trial { Attribute, Measurement }

const example: Str = embed "../examples/oat-flakes.csv"

// Types the rows into a file, and returns all that the plant is told about slips in one attribute.
fn warnings(rows: [Measurement], attribute: Attribute) -> List<Text> {
  typed = trial.read(sheets.to_csv(rows))
  _ = assessment.assess(typed, attribute, 4.0, 25) catch refusal {
    reasons = report.explain(:refused([refusal]))
    return reasons.lines().filter(line => line.contains("slipped")).map(line => "{line}")
  }

  []
}

fn warning(rows: [Measurement], at: Int) -> Text {
  "No date: line {at + 2}: {rows[at].attribute.name} in batch {rows[at].batch} "
    + "looks like a slipped decimal point."
}

// Returns how far each height is from a fit of them all.
fn misses(rows: [Measurement], heights: [F64]) -> List<F64> {
  samples = List.filled_by(rows.size, at => {
    Sample { temperature: rows[at].temperature, day: rows[at].day, staleness: heights[at] }
  })

  fit = arrhenius.fit(samples, 25)
  samples.map(s => (s.staleness - fit.staleness_at(s.temperature, s.day)).abs())
}

// A slow model of the rule, which judges one row at a time. It shares only the fit with the code.
fn is_slip(rows: [Measurement], at: Int) -> Bool {
  row = rows[at]
  own = rows.filter(r => r.attribute == row.attribute and r.batch == row.batch)
  if own.size < 8 or row.value == 0.0 { return false }
  place = rows[..at].count(r => r.attribute == row.attribute and r.batch == row.batch)
  detected = rows.filter(r => r.attribute == row.attribute and r.value > 0.0)
  least = detected.map(r => r.value).min() else panic("this row is above 0")
  values = own.map(r => r.value)
  logarithms = values.map(value => if value == 0.0 { (least / 2.0).ln() } else { value.ln() })
  before = [misses(own, values), misses(own, logarithms)]
  if before.all(distances => distances.find_max_by(miss => miss) != place) { return false }

  [row.value * 10.0, row.value / 10.0].any(meant => {
    after = [
      misses(own, values[..place] + [meant] + values[place + 1..]),
      misses(own, logarithms[..place] + [meant.ln()] + logarithms[place + 1..]),
    ]

    shares =
      [0, 1].map(fit => after[fit].sum(miss => miss * miss) / before[fit].sum(miss => miss * miss))
    shares.all(share => share < 1.0) and shares.any(share => share < 0.1)
  })
}

fn expected_warnings(rows: [Measurement], attribute: Attribute) -> List<Text> {
  var expected = List<Text>()
  for at, row in rows {
    if row.attribute == attribute and is_slip(rows, at) { expected.push(warning(rows, at)) }
  }

  expected
}

test "a point that slips either way in the example is named, in all but eight cases" {
  set_time_limit(120s)
  var rows = trial.read(example)
  at = each(0..rows.size)
  factor = each(10.0, 0.1)
  rows[at].value *= factor

  // These make rancidity's curve straighter, so the rule misses them. Each shortens its 238 days,
  // but for the first, which leaves the worst batch's life as it was.
  if factor == 0.1 and [3, 6, 42, 45, 81, 84, 87, 117].has(at + 2) {
    days = assessment.assess(rows, :rancidity, 4.0, 25).worst().cautious
    expect if at + 2 == 3 { days.is_near(238.3154, 1e-4) } else { days < 238.0 }
  } else {
    expect warnings(rows, rows[at].attribute) == [warning(rows, at)]
  }
}

test "just the readings that have slipped by the rule are named, in the file's order" (seed: u64) {
  set_time_limit(120s)
  var rng = random.new(seed), rows = List<Measurement>()
  for attribute in Attribute.all {
    change = Shape.all[rng.below(2)]
    rate = if attribute.rises_with_age { 0.002 } else { -0.002 }
    for batch in ["A", "B"] {
      recipe = Recipe { start: 4.0, rate, noise: 0.25 * rng.float(), seed: u64(rng.below(1000)) }
      var own = recipe.readings(attribute, change, batch)
      rng.shuffle(edit own)
      for at in 0..rng.below(3) {
        own[at].value *= [10.0, 0.1, 10.0, 0.1, 100.0, 4.0, 0.0][rng.below(7)]
      }

      rows.extend(own.first_items(7 + rng.below(9)))
    }
  }

  rng.shuffle(edit rows)
  for attribute in Attribute.all {
    expect warnings(rows, attribute) == expected_warnings(rows, attribute)
  }
}

fn slipped_values(rows: [Measurement]) -> List<F64> {
  find(rows, :rancidity, 25).map(row => row.value)
}

test "a batch needs eight readings of its own, counting day 0" {
  count = each(7, 8)
  var own = Recipe { noise: 0.01 }.readings(:rancidity)
  own[0].value = 10.0
  others = Recipe {}.readings(:rancidity, batch: "B") + Recipe {}.readings(:crunch)
  expect slipped_values(own.first_items(count) + others).size == count - 7
}

test "of two readings that are as far from the fit, the first is the suspect" {
  // The pair has an oven to itself, so both fits pass midway between them.
  cool = Recipe { noise: 0.01, temperatures: [35], seed: u64(each(1..20)) }.readings(:rancidity)
  (first, second) = each((5.0, 50.0), (50.0, 5.0))
  pair = [first, second].map(value => Measurement { ..cool[4], temperature: 55, value })
  expect slipped_values(cool + cool + pair) == [first]
}

test "what a 0 counts as stays fixed while the least reading is tried" {
  var rows = Recipe { noise: 0.01 }.readings(:rancidity)
  rows[5].value = 0.1
  expect slipped_values(rows) == [0.1]

  // If this 0 rose from 0.05 to 0.5 along with it, the exponential fit would improve tenfold.
  rows[0].value = 0.0
  expect slipped_values(rows) == []
}

test "a reading may be tried below what a 0 counts as" {
  // The fresh value is 1, and the least of the others is over 8.
  steep = Recipe { start: 0.0, rate: 0.15, energy: 0.0, days: [14.0, 21.0, 28.0, 35.0] }
  stored = steep.readings(:rancidity, :exponential)
  expect slipped_values([Measurement { ..stored[0], day: 0.0, value: 10.0 }] + stored) == [10.0]
}

test "a 0 hasn't slipped, and nor has any reading of an exact or steady trial" {
  var rows = Recipe { start: each(0.0, 1.0, 9.0), rate: each(0.0, 0.01) }.readings(
    :rancidity,
    each(Shape.all),
  )
  expect slipped_values(rows) == []
  rows[7].value = 0.0
  expect not slipped_values(rows).has(0.0)
}

test "readings at either end of the range are tried like any others" {
  (usual, odd) = each((1e29, 1e30), (1e-29, 1e-30), (1e30, 1.01e29), (1e-30, 9.9e-30))
  var rows = Recipe { start: usual, rate: 0.0 }.readings(:rancidity)
  rows[1].value = odd
  expect slipped_values(rows) == [odd]
}
