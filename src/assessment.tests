import ./testing/recipes { Recipe }
import ./trial { Amount }

// Rancidity reaches 4 after 300 days in the room.
const usual = Recipe { noise: 0.05 }

fn assessed(readings: [Measurement], limit: Limit = 4.0) -> Assessment {
  assess(readings, :rancidity, limit, 25)
}

fn batch(name: Str, recipe: Recipe) -> List<Measurement> {
  recipe.readings(:rancidity, batch: name)
}

test "the worst batch decides, however many good ones there are" {
  good = ["A", "B", "C", "D"].flat_map(name => batch(name, usual))
  bad = batch("E", Recipe { ..usual, rate: 0.015 })
  found = assessed(each(good + bad, bad + good))
  expect found.finding is :different(_) and found.lives.size == 5
  expect found.worst().group.batch == "E"
  expect found.worst().cautious == assessed(bad).worst().cautious
  expect 190.0 < found.worst().cautious < 200.0
}

test "a batch that's only just clearly worse isn't hidden by a hundred good ones" {
  good = List.filled_by(each(1, 3, 10, 30, 100), at => batch("{at}", usual)).flat_map(rows => rows)

  // It's six standard errors out, in its start or in its rate.
  bad = batch("bad", each(Recipe { ..usual, start: 1.08 }, Recipe { ..usual, rate: 0.0102 }))
  found = assessed(each(good + bad, bad + good))
  expect found.finding is :different(_)
  expect found.worst().cautious <= assessed(bad).worst().cautious
}

test "a bad batch isn't hidden by having had the hottest oven to itself" {
  cool = Recipe { noise: 0.025, temperatures: [30, 35, 40], days: [0.0, 14.0, 28.0] }
  good = List.filled_by(30, at => batch("{at}", Recipe { ..cool, rate: 0.0087 }))
  bad = batch("bad", Recipe { ..cool, temperatures: [35, 40, 55], days: [0.0, 7.0, 14.0] })
  found = assessed(good.flat_map(rows => rows) + bad)
  expect found.worst().cautious <= 300.0
  expect found.finding is :different(_)
}

test "an exact tie names the first batch in the file" {
  (first, second) = each(("A", "B"), ("B", "A"))
  bad = Recipe { ..usual, rate: 0.015 }
  readings = batch("good", usual) + batch(first, bad) + batch(second, bad)
  expect assessed(readings).worst().group.batch == first

  // A row for any attribute gives a batch its place.
  expect assessed(usual.readings(:crunch, batch: second) + readings).worst().group.batch == second
}

test "names that differ only in case are different batches" {
  found = assessed(batch("Lot", usual) + batch("lot", Recipe { ..usual, rate: 0.015 }))
  expect found.lives.filter_map(life => life.group.batch) == ["Lot", "lot"]
  expect found.worst().group.batch == "lot"
}

test "a batch with no readings of an attribute plays no part in it" {
  readings = each(
    batch("A", usual),
    batch("A", usual) + batch("B", Recipe { ..usual, seed: 3 }),
    batch("A", usual) + batch("B", Recipe { ..usual, rate: 0.015 }),
  )

  other = Recipe { start: 9.0, temperatures: [35] }.readings(:crunch, batch: "C")
  expect assessed(each(other + readings, readings + other)) == assessed(readings)
}

test "pooling like batches tightens the bound" {
  pooled = assessed(batch("A", usual) + batch("B", usual))
  expect pooled.finding is :alike(_)
  expect pooled.worst().cautious > assessed(batch("A", usual)).worst().cautious
}

test "two temperatures aren't enough, with a third on day 0 or for another attribute" {
  two = batch("A", Recipe { ..usual, temperatures: [35, 45] })
  fresh = batch("A", Recipe { ..usual, temperatures: [20], days: [0.0] })
  expect assessed(two + fresh + usual.readings(:crunch)) fails Refusal {
    attribute: :rancidity,
    batch: none,
    reason: :too_few_temperatures(2),
  }

  expect assessed([]) fails Refusal { reason: :too_few_temperatures(0), .. }
}

test "a second batch needs three temperatures of its own only if it differs" {
  thin = Recipe { ..usual, temperatures: [35, 45] }
  expect assessed(batch("A", usual) + batch("B", thin)).finding is :alike(_)
  expect assessed(batch("A", usual) + batch("B", Recipe { ..thin, rate: 0.02 })) fails Refusal {
    batch: some("B"),
    reason: :too_few_temperatures(2),
    ..,
  }
}

test "however like batches share the ovens, they get a life just if one of them was in three" {
  set_time_limit(120s)
  plans: List<List<Celsius>> = [[], [35], [55], [35, 45], [45, 55], [35, 45, 55]]
  chosen = [plans[each(0..6)], plans[each(0..6)], plans[each(0..6)]]
  var readings = List<Measurement>()
  for at, temperatures in chosen {
    // Neither day 0 nor another attribute's ovens count.
    readings += batch("{at}", Recipe { temperatures })
      + batch("{at}", Recipe { temperatures: [25], days: [0.0] })
      + Recipe {}.readings(:crunch, batch: "{at}")
  }

  if chosen.any(temperatures => temperatures.size == 3) {
    expect 299.0 < assessed(readings).worst().cautious <= 300.0
  } else {
    expect assessed(readings) fails Refusal { batch: none, .. }
  }
}

test "the refusal is the first that applies" {
  var readings = batch("A", Recipe { ..usual, rate: 0.1, energy: -10.0 })
  expect assessed(readings) fails Refusal { reason: :slowed_by_heat, .. }

  readings[2].value *= 10.0
  expect assessed(readings) fails Refusal { reason: :slipped([_]), .. }

  for edit row in readings {
    if row.temperature == 55 { row.batch = "B" }
  }

  expect slips.find(readings, :rancidity, 25).size == 1
  expect assessed(readings) fails Refusal { reason: :no_batch_at_three_temperatures, .. }

  readings.retain(row => row.batch == "A")
  expect assessed(readings) fails Refusal { reason: :too_few_temperatures(2), .. }
}

test "three measurements fit exactly, so they can't show how far to trust them" {
  expect assessed(batch("A", Recipe { ..usual, days: [28.0] })) fails Refusal {
    reason: :too_few_measurements,
    ..,
  }
}

test "a fourth measurement is enough" {
  fresh = batch("A", Recipe { temperatures: [25], days: [0.0] })
  found = assessed(fresh + batch("A", Recipe { days: [28.0] }))
  expect 299.0 < found.worst().cautious <= 300.0
}

test "when both shapes fit, the one that reaches the limit sooner is used" {
  slight = Recipe { start: 100.0, rate: 0.005, noise: 1.0 }
  rising = assessed(batch("A", slight), 150.0).worst()
  expect rising.scale.shape == :exponential and not rising.is_shape_clear
  falling = assess(Recipe { ..slight, rate: -0.005 }.readings(:vitamin), :vitamin, 50.0, 25).worst()
  expect falling.scale.shape == :straight and not falling.is_shape_clear
}

test "each batch that isn't pooled has the life, in the shapes, that it would get alone" {
  straight = batch("A", Recipe { noise: 0.01 })
  growing =
    Recipe { rate: 0.0002, start: 0.0, noise: 0.002 }.readings(:rancidity, :exponential, "B")
  unclear = batch("C", Recipe { start: 3.8, rate: 0.0001, noise: 0.05 })
  blank = batch("D", Recipe { start: 0.0, rate: 0.0 })
  batches = [straight, growing, unclear, blank]
  found = assessed(batches.flat_map(rows => rows))
  expect found.finding is :different(_)
  expect found.lives.map(life => (life.group, life.cautious))
    == batches.flat_map(rows => assessed(rows).lives).map(life => (life.group, life.cautious))
  expect found.lives.map(life => (life.scale.shape, life.is_shape_clear))
    == [(:straight, true), (:exponential, true), (:exponential, false), (:straight, true)]
}

test "a batch with its own shapes is still refused in the file's order" {
  // Only the second has a straight fit.
  thin = Recipe { noise: 0.01, temperatures: [35, 55] }
  readings = Recipe { ..thin, rate: 0.0005, start: 0.0 }.readings(:rancidity, :exponential, "A")
    + batch("B", thin)
    + batch("C", Recipe { noise: 0.01, rate: 0.02 })
  expect assessed(readings) fails Refusal { batch: some("A"), reason: :too_few_temperatures(2), .. }
}

test "an exponential loss reaches half its start after its half-life" {
  readings = Recipe { start: 100.0.ln(), rate: -0.002 }.readings(:vitamin, :exponential)
  expect assess(readings, :vitamin, 50.0, 25).worst().cautious.is_near(2.0.ln() / 0.002, 1e-3)
}

test "a cereal that starts past its limit has no life" {
  expect assessed(batch("A", usual), 0.5).worst().cautious == 0.0
}

test "with shape and pooling to choose too, the life is seldom too long" {
  set_time_limit(120s)
  change = each(shape.Shape.all)
  rate = each(-0.002, -0.0002, 0.0002, 0.002)
  attribute = if rate > 0.0 { Attribute.rancidity } else { Attribute.vitamin }
  end = 3.0 + 1000.0 * rate
  limit = if change is :exponential { end.exp() } else { end }
  var lives = List<F64>()
  for run in 0..200 {
    readings = [0, 1].flat_map(at => {
      Recipe { start: 3.0, rate, noise: 0.03, seed: u64(2 * run + at) }.readings(
        attribute,
        change,
        "{at}",
      )
    })

    lives.push(assess(readings, attribute, limit, 25).worst().cautious)
  }

  // One in twenty would be 10, with a standard deviation of 3.1.
  expect lives.count(days => days > 1000.0) <= 17

  // Nor is it uselessly short. Even the hottest oven takes 52 days to reach the limit.
  expect lives.all(days => days > 52.0)

  // A slow change fixes the energy only to about 16 kJ/mol, which over 30 degrees should cost a
  // factor of 2.7. A change that's ten times as fast should cost a factor of 1.1.
  expect lives.sum() / 200.0 > if rate.abs() < 0.001 { 330.0 } else { 850.0 }
}

test "any readings are assessed or refused" (
  rows: [(Bool, Celsius, Amount, Amount); 9],
  attribute: Attribute,
  limit: Limit,
  room: Celsius,
) {
  readings = rows.map(((is_first, temperature, day, value)) => {
    Measurement { line: 0, batch: "{is_first}", temperature, day, attribute, value }
  })

  found = assess(readings, attribute, limit, room) catch _ { return }
  expect found.lives.all(life => life.cautious <= life.likeliest)
}
