import random
import ./testing/recipes { Recipe, all_of }

expect three_figures(-0.00123456) == "-0.00123"
expect three_figures(12345.6) == "12346"
expect day_count(199.99) == "199"
expect rate(0.0, Scale { attribute: :crunch, shape: :straight }) == "0"
expect rate(0.002, Scale { attribute: :vitamin, shape: :exponential }) == "-0.200%"

test "a lone batch, an unclear shape and a limit that isn't reached are each pointed out" {
  name = "A\u{1b}[2J"
  measurements = Recipe { start: 9.0, rate: 0.0005, noise: 0.1 }.readings(:crunch, batch: name)
    + Recipe {}.readings(:rancidity, batch: name)
    + Recipe { start: 100.0, rate: -0.01 }.readings(:vitamin, batch: name)
  limits = shelf_life.Limits { crunch: 6.0, rancidity: 1.015, vitamin: 74.995 }
  text = describe(shelf_life.estimate(all_of(measurements), limits, 25), 25)
  expect text.lines().first_items(8) == [
    "Shelf life at 25 °C: 1 day",
    "Limited by: rancidity in batch A\u{fffd}[2J",
    "",
    "Days to each limit, with 95% confidence",
    "attribute  limit                   days  change                              batches",
    "crunch     at least 6       not reached  straight (both fit; this is safer)  only one",
    "rancidity  at most 1.015              1  straight                            only one",
    "vitamin    at least 74.995         2500  straight                            only one",
  ]
  expect not text.contains("\u{1b}")
}

test "batches that aren't pooled are said to differ, or to be too thin to compare" {
  rows = Recipe { noise: 0.1 }.readings(:rancidity)
    + Recipe { noise: 0.1, start: 2.0 }.readings(:rancidity, batch: "B")
  found = assessment.assess(rows, :rancidity, 4.0, 25)
  expect batch_finding(found) == "differ (p < 0.001)"
  expect batch_finding(Assessment { ..found, finding: :different(0.1234) }) == "differ (p = 0.123)"
  expect batch_finding(Assessment { ..found, finding: :untested }) == "too little data to compare"
}

expect explain(:refused([Refusal { attribute: :crunch, reason: :too_few_measurements }]))
  == "No date: crunch needs at least 4 measurements."

expect explain(:no_limit_reached)
  == "No date: nothing reaches its limit in 100 years, so check the limits and the measurements."

test "a long life is written in plain digits" {
  measurements = Attribute.all.flat_map(attribute => Recipe {}.readings(attribute))
  limits = shelf_life.Limits { crunch: 0.5, rancidity: 13.345, vitamin: 0.5 }
  text = describe(shelf_life.estimate(all_of(measurements), limits, 25), 25)
  expect text.starts_with("Shelf life at 25 °C: 1234 days\n")
}

type Assay = skipped | only_fresh | stored_once | full

test "a date names just the batches with no reading after day 0, in order" (
  assays: [[Assay; 3]; 3],
  seed: u64,
) {
  var rng = random.new(seed), rows = List<Measurement>()
  names = ["A", "a", "10"]
  var unmeasured = List<(Attribute, Text)>()
  for attribute in Attribute.all {
    complete = rng.below(3)
    for at, name in names {
      assay = if at == complete { Assay.full } else { assays[Int(attribute)][at] }
      if assay is :skipped | :only_fresh { unmeasured.push((attribute, name)) }
      recipe = match assay {
        :skipped => Recipe { days: [] }
        :only_fresh => Recipe { days: [0.0] }
        :stored_once => Recipe { temperatures: [35], days: [0.5] }
        :full => Recipe {}
      }

      rows += recipe.readings(attribute, batch: name)
    }
  }

  rng.shuffle(edit rows)
  var expected = ""
  for attribute in Attribute.all {
    for at, row in rows {
      is_first = rows[..at].all(earlier => earlier.batch != row.batch)
      if is_first and unmeasured.has((attribute, row.batch)) {
        expected.add("Not covered: {attribute.name} in batch {row.batch}\n")
      }
    }
  }

  limits = shelf_life.Limits { crunch: 0.5, rancidity: 4.0, vitamin: 0.5 }
  text = describe(shelf_life.estimate(all_of(rows), limits, 25), 25)
  expect text.lines()[2..].join("\n").cut_text("\nDays to each limit").0 == expected
}

// A batch's name can't add a line of its own.
expect gap_lines([Gap { attribute: :vitamin, batch: "A\nB" }])
  == "Not covered: vitamin in batch A\u{fffd}B\n"
