import random
import ./testing/recipes { Recipe }

fn models(readings: [Measurement]) -> List<Model> {
  plausible_models(sort_into_batches(readings, readings[0].attribute), 25)
}

fn shapes(readings: [Measurement]) -> List<Shape> {
  models(readings).map(model => model.scale.shape)
}

test "a clear change gets its own shape, rising or falling, in any unit" {
  change = each(Shape.all)
  unit = each(1e-6, 1.0, 1e6)
  rising = Recipe { rate: 0.002, noise: 0.03 }.readings(:rancidity, change)
  falling = Recipe { start: 3.0, rate: -0.002, noise: 0.03 }.readings(:vitamin, change)
  readings = each(rising, falling).map(row => Measurement { ..row, value: row.value * unit })
  expect shapes(readings) == [change]
}

test "a slight change leaves both shapes open" {
  slight = Recipe { start: 100.0, rate: -0.005, noise: 1.0 }
  expect shapes(slight.readings(:vitamin)) == [:straight, :exponential]
}

test "noise that doesn't grow with the value doesn't rule out exponential growth" {
  exact = Recipe { start: -0.7, rate: 0.0012 }.readings(:rancidity, :exponential)
  var rng = random.new(1), ruled_out = 0
  for _ in 0..200 {
    // An instrument shows 0 for anything less.
    readings =
      exact.map(row => Measurement { ..row, value: max(row.value + 0.15 * rng.normal(), 0.0) })
    if shapes(readings) == [:straight] { ruled_out += 1 }
  }

  expect ruled_out <= 10
}

test "batches that start far apart don't hide the shape" {
  low = Recipe { rate: 0.001, noise: 0.01 }
  high = Recipe { ..low, start: 9.0, seed: 2 }
  expect shapes(low.readings(:rancidity) + high.readings(:rancidity, batch: "B")) == [:straight]
}

test "a reading of zero doesn't rule out exponential growth" {
  var readings = Recipe { start: -2.0, rate: 0.004, noise: 0.03 }.readings(:rancidity, :exponential)
  readings[0].value = 0.0
  expect shapes(readings) == [:exponential]
}

test "a reading of zero counts as half of that attribute's least reading, in any batch" {
  growth = Recipe { start: -2.0, rate: 0.004, noise: 0.03 }
  var readings = growth.readings(:rancidity, :exponential)
    + growth.readings(:rancidity, :exponential, "B")
    + Recipe { start: 0.001 }.readings(:crunch)
  readings[0].value = 0.0
  readings[15].value = 0.1
  [model] = models(readings) else panic("the shape is clear")
  expect model.comparison.batch_fits[0].samples[0].staleness == 0.05.ln()

  both = sort_into_batches(readings, :rancidity)
  [own] = plausible_models(both.of_batch(both.batches[0]), 25) else panic("so is the first batch's")
  expect own.comparison.batch_fits == model.comparison.batch_fits[..1]
}

test "a shape is ruled out from p = 0.05, by a printed table of Student's t" {
  model = models(Recipe { noise: 0.1 }.readings(:rancidity))[0]

  // The rival is the same model with more scatter. There are 12 degrees of freedom, so t is 2.179.
  t = each(2.17, 2.19)
  var rival = copy model
  rival.comparison.scatter.squares *= 1.0 + t * t / 12.0
  expect model.rules_out(rival) == (t > 2.179)
}

expect shapes(Recipe { start: 0.0 }.readings(:rancidity)) == [:straight]
expect shapes(Recipe { start: 0.0, rate: 0.0 }.readings(:rancidity)) == [:straight]

test "staleness rises as crunch and vitamin fall and as rancidity rises" (scale: Scale) {
  expect (scale.staleness(3.0) > scale.staleness(2.0)) == (scale.attribute is :rancidity)
  expect scale.value(scale.staleness(3.0)).is_near(3.0, 1e-12)
}
